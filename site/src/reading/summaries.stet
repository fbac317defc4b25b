// Tells the averages in a list of numbers from those that their own words call something else, as
// in "the median was 3.47", "the mean and variance were 3.48 and 1.11" or "1.11 SD".
import ./cursor { Cursor }
import ./lists
import ./vocabulary/summary_words

pub const mean_names: List<Text> = ["mean", "means", "average", "averages", "averaged"]
pub const links: List<Text> = ["averaged", "is", "of", "was", "were"]

// Before one of these, a name only says which is meant, as in "the median split".
const described: List<Text> = [
  "condition", "conditions", "group", "groups", "scale", "split", "subscale",
]

// Skips the name of a summary that isn't an average, or stays put if there isn't one.
pub fn skip_other(edit cursor: Cursor) -> Bool {
  var after = copy cursor
  if not summary_words.skip_name(edit after) or after.sees_word(described) { return false }
  cursor.at = after.at
  true
}

// Whether each of a list's numbers is an average. The cursor is at the first, and `items` has the
// positions of all. `has_symbol` is true of "M = 3.48", which needs no other words.
pub fn are_averages(cursor: Cursor, items: [Size], has_symbol: Bool) -> List<Bool> {
  names = if has_symbol { List<Name>() } else { names_before(cursor) }
  List.filled_by(items.size, index => {
    // The first has been called an average already, even in "a mean of 0.52 SD".
    is_renamed = index > 0 and is_named_after(Cursor { ..cursor, at: items[index] + 1 })
    not is_renamed and name_of(index, names, cursor, items) is not some(:other)
  })
}

// Whether all that the words before the cursor name is some other summary.
pub fn follows_other(cursor: Cursor) -> Bool { names_before(cursor) is [:other] }

type Name = mean | means | other

// Several names take the numbers in turn, unless those are set out in some other way.
fn name_of(index: Int, names: [Name], cursor: Cursor, items: [Size]) -> Name? {
  (first, last) = (try names.first(), try names.last())
  is_singular = not cursor.sees_word(["were"], ahead: -1)
  if is_singular and last != :other { return last }

  // "The mean and SD were 3.48 (1.11) and 4.15 (1.20)".
  has_spread = cursor.peek(ahead: 1) is :mark('±')
    or (cursor.peek(ahead: 1) is :open and cursor.peek(ahead: 2).is_decimal())

  // "Means and SDs were 3.48 and 4.15, and 1.11 and 1.20".
  var end = Cursor { ..cursor, at: items[items.size - 1] + 1 }
  has_second_list = names.has(:means) and lists.skip_joiner(edit end) and end.sees_decimal()
  if has_spread or has_second_list { return first }

  // "The mean of 12 items and its SD was 1.20".
  if items.size == 1 and is_singular { return last }
  names[index % names.size]
}

// A number's own words go back no more tokens than this.
const max_words = 24

const clause_words: List<Text> = ["but", "so", "than", "that", "whereas", "while"]

// What's been read of a clause. `has_phrase` is true once a preposition has followed its last name.
data Clause {
  names: List<Name> = [],
  name_end: Size? = none,
  has_verb: Bool = false,
  is_joined: Bool = false,
  has_phrase: Bool = false,
}

// The summaries that are named in the clause before a number. Other brackets are passed over.
fn names_before(number: Cursor) -> List<Name> {
  var cursor = Cursor { tokens: number.tokens[..number.at], at: max(0, number.at - max_words) }
  var clause = Clause {}, outer = List<Clause>()
  while not cursor.is_done() {
    if clause.read_name(edit cursor) { continue }
    is_last = cursor.at == number.at - 1
    match cursor.peek() {
      :open => outer.push(replace(edit clause, Clause {}))
      :close => clause = outer.pop() else Clause {}
      :mark(',')
        if clause.name_end == cursor.at and begins_name(Cursor { ..cursor, at: cursor.at + 1 }) =>
          clause.is_joined = true
      :relation(_) | :mark(',' | ';' | ':') if not is_last => clause = Clause {}
      :number(_) if cursor.peek().is_decimal() => clause = Clause {}
      :word("and") | :mark('&') => if clause.has_verb {
        clause = Clause {}
      } else {
        clause.is_joined = true
      }
      :word("averaged" | "is" | "was" | "were") => clause.has_verb = true
      :word(word) if clause_words.has(word) => clause = Clause {}
      :word(word) if word == "of" or lists.prepositions.has(word) => clause.has_phrase = true
      else => {}
    }

    cursor.at += 1
  }

  // "Those with a low median scored 3.48" doesn't say that 3.48 is a median.
  is_linked = clause.name_end == number.at
    or number.sees_word(links, ahead: -1)
    or number.peek(ahead: -1) is :relation(_) | :mark(',' | ':')
  if is_linked { clause.names } else { [] }
}

fn begins_name(take cursor: Cursor) -> Bool {
  _ = cursor.skip_word(["and"])
  cursor.sees_word(mean_names) or skip_other(edit cursor)
}

// Reads a name if there's one at the cursor, and keeps it unless it only describes another.
fn Clause.read_name(edit self, edit cursor: Cursor) -> Bool {
  start = copy cursor
  name: Name = if skip_other(edit cursor) {
    :other
  } else if cursor.skip_word(["averages", "means"]) {
    :means
  } else if cursor.skip_word(mean_names) {
    :mean
  } else {
    return false
  }

  if start.sees_word(["averaged"]) { @has_verb = true }
  if @only_describes(name, start, cursor) { return true }
  if not @is_joined { _ = @names.pop() }
  @names.push(name)
  @name_end = cursor.at
  @is_joined = false
  @has_phrase = false
  true
}

// As many tokens as the "of the two group" of "standard error of the two group means".
const max_modifiers = 4

// Whether the name between the cursors is like the second in "standard error of the mean", "mean ±
// SD" or "mean for items with a high variance", or the only one in "those above the median".
fn Clause.only_describes(self, name: Name, start: Cursor, end: Cursor) -> Bool {
  back = if start.sees_word(["a", "the"], ahead: -1) { -2 } else { -1 }
  if name != :other {
    link = Cursor { ..start, at: @name_end else return false }
    is_near = link.at == start.at + back
      or (start.at - link.at <= max_modifiers and not end.sees_word(["of"]))
    return @names.last() is some(:other) and link.sees_word(["around", "for", "of"]) and is_near
  }

  if end.sees_word(["of"]) and end.at == end.tokens.size - 1 { return false }
  start.peek(ahead: -1) is :mark('-' | '±' | '/')
    or start.sees_word(["above", "at", "below", "by", "for", "in", "on"], ahead: back)
    or start.sees_word(["analyses", "analysis", "rating", "ratings"], ahead: back - 1)
      and start.sees_word(["of"], ahead: back)
    or (@has_phrase and not @is_joined and @names.last() is some(:mean | :means))
}

// Whether the words at the cursor name the number before them, as in "1.11 SD", and not the next.
pub fn is_named_after(take cursor: Cursor) -> Bool {
  if cursor.skip(:open) { return skip_other(edit cursor) and cursor.peek() is :close }
  if cursor.begins_row() or not skip_other(edit cursor) { return false }
  _ = cursor.skip(:open)
  cursor.peek() is not :number(_) | :relation(_) | :mark(':' | '±') and not cursor.sees_word(links)
}
