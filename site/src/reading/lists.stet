// Follows a list of numbers, such as "3.47, 4.12, and 5.01" or "3.47 (1.20) for cats and 4.12
// (1.10) for dogs". It ends where the sentence turns to something else, as in "3.47, and 12 dropped
// out".
import ./cursor { Cursor }
import ./vocabulary/summary_words

const conjunctions: List<Text> = ["and", "or", "versus", "vs"]

// These begin the words that say which group a number is for.
pub const prepositions: List<Text> = [
  "after", "among", "at", "before", "during", "for", "in", "on", "under", "when", "with", "without",
]

// A bracket that's still open after this many tokens is taken to have lost its other half.
const max_aside = 100

// `serial` is a comma or a semicolon and then a conjunction, as in ", and".
type Joiner = comma | semicolon | conjunction | serial

// A number and its details, which are whatever comes before the next joiner.
type Item {
  is_decimal: Bool,
  is_percentage: Bool,
  // Whether brackets or a "±" come straight after the number.
  has_aside: Bool,
  // As in "3.47, SD = 1.20", where the next number may be another standard deviation.
  has_loose_sd: Bool,
  first_word: Text? = none,
  // As in "3.47 at Time 1", where the next number may be another time.
  ends_in_number: Bool = false,
}

// With the cursor at a list's first number, returns the position of each later one.
pub fn later_items(take cursor: Cursor) -> List<Size> {
  var positions = List<Size>(), last_joiner: Joiner? = none
  var last = read_item(edit cursor) else return positions
  while read_joiner(edit cursor) is some(joiner) {
    at = cursor.at
    item = read_item(edit cursor) else break
    belongs = match (last_joiner, joiner) {
      (_, _) if last.has_loose_sd => item.has_loose_sd
      // After "3.47, 4.12" there's more to come, and after "3.47 and 4.12" the list is complete.
      (some(:comma | :semicolon), :conjunction | :serial) => true
      (some(:comma | :semicolon), _) if item.is_decimal => true
      (some(:conjunction | :serial), :semicolon | :serial) if last.is_bare() => false
      else => item.goes_with(last, joiner)
    }

    if not belongs { break }
    positions.push(at)
    last = item
    last_joiner = joiner
  }

  positions
}

// Whether the number at the cursor may be a later item of some list.
pub fn may_be_midway(take cursor: Cursor) -> Bool {
  earlier = cursor.tokens[..cursor.at]
  if earlier.find_last_where(token => token.kind.is_decimal()) is none { return false }
  cursor.at -= 1
  read_joiner(edit cursor) is not none
}

fn Item.is_bare(self) -> Bool { not @has_aside and @first_word is none }

// Whether the two read as items of one list.
fn Item.goes_with(self, last: Item, joiner: Joiner) -> Bool {
  if @is_decimal and last.is_bare() and joiner is :comma | :conjunction { return true }
  if @is_percentage and not last.is_percentage { return @is_decimal and @first_word is none }
  word = @first_word else return not last.ends_in_number
  word == last.first_word or (@is_decimal and (@has_aside or prepositions.has(word)))
}

pub fn skip_joiner(edit cursor: Cursor) -> Bool { read_joiner(edit cursor) is not none }

fn read_joiner(edit cursor: Cursor) -> Joiner? {
  is_comma = cursor.peek() is :mark(',')
  has_separator = cursor.skip_separator()
  has_conjunction = cursor.skip_word(conjunctions) or cursor.skip(:mark('&'))
  match (has_separator, has_conjunction) {
    (true, true) => :serial
    (true, false) => if is_comma { :comma } else { :semicolon }
    (false, true) => :conjunction
    (false, false) => none
  }
}

fn read_item(edit cursor: Cursor) -> Item? {
  is_decimal = cursor.sees_decimal()
  if cursor.peek() is not :number(_) { return none }
  is_readable = cursor.read_number() is not none

  // "1–7" and "1 = low" describe a scale.
  if not is_decimal and (not is_readable or cursor.peek() is :relation(_)) { return none }

  is_percentage = cursor.skip(:mark('%'))
  has_aside = skip_aside(edit cursor)
  var item = Item { is_decimal, is_percentage, has_aside, has_loose_sd: skip_loose_sd(edit cursor) }
  loop {
    if skip_aside(edit cursor) or cursor.skip_word(["respectively"]) { continue }
    match cursor.peek() {
      :word(word) if not conjunctions.has(word) => {
        if item.first_word is none { item.first_word = word }
        if summary_words.sees_list_end(cursor) { return item }
      }
      :number(text) if not text.has('.') => {}
      :mark('-' | '/' | '%' | '\'' | '’') => {}
      else => return item
    }

    item.ends_in_number = cursor.peek() is :number(_)
    cursor.at += 1
  }
}

fn skip_loose_sd(edit cursor: Cursor) -> Bool {
  start = cursor.at
  if cursor.skip(:mark(','))
      and cursor.skip_word(summary_words.deviations)
      and cursor.read_reported() is not none {
    return true
  }

  cursor.at = start
  false
}

// Skips "± 1.20", or a pair of brackets and all that's in them.
pub fn skip_aside(edit cursor: Cursor) -> Bool {
  if cursor.skip(:mark('±')) or cursor.skip(:mark('+')) {
    _ = cursor.read_digits()
    return true
  }

  if cursor.peek() is not :open { return false }
  var depth = 0
  for ahead in 0..max_aside {
    if cursor.peek(ahead: ahead) is :open { depth += 1 }
    if cursor.peek(ahead: ahead) is :close { depth -= 1 }
    if depth == 0 {
      cursor.at += ahead + 1
      return true
    }
  }

  false
}
