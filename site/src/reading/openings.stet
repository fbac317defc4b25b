// Recognizes how an average, or a list of them, begins: "M = 3.47", "a mean rating of 3.47" or
// "3.47 (SD = 1.2)".
import ./cursor { Cursor }
import ./lists
import ./summaries { links, mean_names }
import ./vocabulary/summary_words { is_not_mean, spreads }

// No more words and marks than this may come between "mean" and its number.
const max_description = 16

// A list that begins with a whole number has to come to a decimal one within this many tokens.
const max_lead = 100

// What comes before the first number. A `symbol` such as "M =" settles what the number is. After
// anything else, its clause may yet call it something else, as in "standard error of the mean =".
pub type Opening = bare_number | symbol | words

// Moves to where the first number is due. If this returns none, the cursor may be left anywhere.
pub fn read(edit cursor: Cursor) -> Opening? {
  if sees_bare_number(cursor) { return :bare_number }

  // "Mean =" has the shape of a symbol too.
  start = cursor.at
  is_word = cursor.sees_word(mean_names)
  if skip_symbol(edit cursor) {
    return if is_word { :words } else { :symbol }
  }

  cursor.at = start
  if skip_phrase(edit cursor) { :words } else { none }
}

fn sees_bare_number(cursor: Cursor) -> Bool {
  sees_number_with_spread(cursor) or sees_list_with_spread(cursor) or sees_other_list(cursor)
}

// A whole number is likelier to be a count, except at the head of a list, as in "were 4 and 4.12".
fn sees_value(cursor: Cursor) -> Bool {
  if cursor.sees_decimal() { return true }
  if not cursor.sees_word(["were"], ahead: -1) { return false }
  near = Cursor { ..cursor, tokens: cursor.tokens[..min(cursor.at + max_lead, cursor.tokens.size)] }
  lists.later_items(near).any(at => Cursor { ..cursor, at }.sees_decimal())
}

pub fn sees_number_with_spread(cursor: Cursor) -> Bool {
  if not cursor.sees_decimal() or cursor.peek(ahead: -1) is :relation(_) { return false }
  cursor.peek(ahead: 1) is :mark('±')
    or (cursor.peek(ahead: 1) is :open and cursor.sees_word(summary_words.deviations, ahead: 2))
}

// In "ratings were 3.47 and 4.12 (SD = 1.20)", only a later item shows that these are averages.
fn sees_list_with_spread(cursor: Cursor) -> Bool {
  if not sees_value(cursor) or lists.may_be_midway(cursor) { return false }
  is_in_range = cursor.peek(ahead: -1) is :mark('-' | '±')
    or cursor.peek(ahead: 1) is :mark('-')
    or cursor.sees_word(["between", "to"], ahead: -1)
  is_named = [-1, -2].any(
    ahead => cursor.peek(ahead: ahead) is :word(word)
      and (names_other(word) or summary_words.list_ends.has(word))
  )
  if is_in_range or is_named { return false }
  lists.later_items(cursor).any(at => sees_number_with_spread(Cursor { ..cursor, at }))
}

// In "medians were 3.47 and 4.12 (SD = 1.20)", the later item would look like an average by itself.
fn sees_other_list(cursor: Cursor) -> Bool {
  cursor.sees_decimal()
    and cursor.sees_word(["was", "were"], ahead: -1)
    and summaries.follows_other(cursor)
}

// A single letter is the symbol of some other statistic.
fn names_other(word: Str) -> Bool {
  is_not_mean(word) or (word.char_count() == 1 and word != "a")
}

// Skips "M =". Pasting flattens a subscript, which gives "M1 =", "Mcontrol =" or "M control =".
fn skip_symbol(edit cursor: Cursor) -> Bool {
  :word(word) = cursor.peek() else return false
  is_capital = cursor.is_capital()
  is_plain = (is_capital and word is "m" | "ms") or word == "x̄"
  if not (is_plain or word.starts_with("m")) or is_not_mean(word) { return false }

  // "Ms" are means, but "MS" is a mean square.
  if word == "ms" and cursor.has_inner_capital() { return false }
  cursor.at += 1
  if cursor.is_touching() { _ = cursor.read_digits() }
  if is_plain and cursor.peek() is :word(label) and not is_not_mean(label) { cursor.at += 1 }

  skip_spread_label(edit cursor)
  if not cursor.skip(:relation(:equal)) { return false }
  has_spread = cursor.sees_word(spreads, ahead: 2) or cursor.sees_word(spreads, ahead: 3)
  is_plain or has_spread or (is_capital and cursor.sees_decimal())
}

// Skips the "(SD)" of "mean (SD) = 3.47 (1.20)", or a "± SD".
fn skip_spread_label(edit cursor: Cursor) {
  start = cursor.at
  is_bracketed = cursor.skip(:open)
  is_marked = cursor.skip(:mark('±')) or is_bracketed
  if not (is_marked and cursor.skip_word(spreads) and (not is_bracketed or cursor.skip(:close))) {
    cursor.at = start
  }
}

// Skips words such as "mean =" or "average rating was".
fn skip_phrase(edit cursor: Cursor) -> Bool {
  if not cursor.skip_word(mean_names) { return false }
  skip_spread_label(edit cursor)
  if cursor.skip(:relation(:equal)) { return true }
  if cursor.skip(:mark(',')) or cursor.sees_decimal() { return cursor.sees_decimal() }

  for skipped in 0..max_description {
    if not skip_description(edit cursor) { break }
    skip_spread_label(edit cursor)
    if (skipped == 0 or cursor.sees_word(links, ahead: -1)) and sees_value(cursor) { return true }
  }

  (cursor.skip(:relation(:equal)) or cursor.skip(:mark(':'))) and cursor.sees_decimal()
}

// Skips one piece of what an average is of, as in "children’s self-esteem in Study 1 (n = 28)".
fn skip_description(edit cursor: Cursor) -> Bool {
  // A second name is let through, as in "the mean and its SD were".
  back = if cursor.sees_word(["its", "the", "their"], ahead: -1) { -2 } else { -1 }
  if cursor.sees_word(["and"], ahead: back) and summaries.skip_other(edit cursor) { return true }

  is_piece = match cursor.peek() {
    :word("s") if cursor.peek(ahead: -1) is :mark('\'' | '’') => true
    :word(word) => not names_other(word)
    :number(_) => not cursor.sees_decimal() and not is_stated(cursor)
    :mark('-' | '\'' | '’') => true
    :open => return skip_remark(edit cursor)
    else => false
  }

  if is_piece { cursor.at += 1 }
  is_piece
}

// Whether a whole number is the average itself, unlike that of "the mean of 28 ratings".
fn is_stated(cursor: Cursor) -> Bool {
  is_count = cursor.sees_word(["of"], ahead: -1)
    and cursor.peek(ahead: 1) is :word(word)
    and word is not "and" | "with"
  cursor.sees_word(links, ahead: -1) and not is_count
}

// Skips "(out of 7)" or "(n = 28)", but no brackets that could hold a result or be part of one.
fn skip_remark(edit cursor: Cursor) -> Bool {
  if cursor.is_touching() { return false }
  for ahead in 1..max_description {
    match cursor.peek(ahead: ahead) {
      :close => {
        cursor.at += ahead + 1
        return true
      }
      :relation(_) if cursor.sees_word(["n"], ahead: ahead - 1) => {}
      :relation(_) | :open => return false
      else => if cursor.peek(ahead: ahead).is_decimal() { return false }
    }
  }

  false
}
