// Finds the p-value that belongs to a statistic. Pairing the wrong two would flag a sound test, so
// this gives up at the first word that isn't part of an effect size or the like.
import ../rules/printed { Reported }
import ./cursor { Cursor }
import ./lists
import ./openings
import ./vocabulary/correction_words
import ./vocabulary/effect_words
import ./vocabulary/tail_words

const p_names: List<Text> = ["p", "ps"] + correction_words.p_names

// Which other figures may share a statistic's p-value, and so stand before it.
pub data Sharing {
  // A change in R² shares its p-value with the change in F, and with no other statistic.
  change: Bool = false,
  // A coefficient, b or β, shares one with a test of that coefficient alone.
  coefficient: Bool = true,
  // After a chi-square, w is an effect size. Elsewhere it's Wilcoxon's statistic.
  w: Bool = true,
}

// No more tokens than this may come between a statistic and its p-value.
const max_distance = 40

// The "p" of "η2p = .12" is a subscript, and a PDF may put a space before it.
fn follows_square(cursor: Cursor) -> Bool {
  cursor.peek(ahead: -1) is :number("2")
    and cursor.sees_word(["η", "ω", "eta", "n"], ahead: -2)
    and cursor.peek(ahead: 1) is :relation(_)
}

// Skips "p", "ps", "p-value" or "padj", if a relation comes next.
pub fn skip_name(edit cursor: Cursor) -> Bool {
  start = cursor.at
  if follows_square(cursor) or not cursor.skip_word(p_names) { return false }
  _ = cursor.skip_suffix(["value", "values"])
  if cursor.peek() is :relation(_) { return true }
  cursor.at = start
  false
}

// Skips "Bonferroni-adjusted p", if a relation comes next.
fn skip_bonferroni_name(edit cursor: Cursor) -> Bool {
  start = cursor.at
  if correction_words.skip_p_prefix(edit cursor) and skip_name(edit cursor) { return true }
  cursor.at = start
  false
}

// Skips the start of "p = .018", or of one in words, such as "p-value of .018". If this returns
// false, the cursor may be left anywhere.
pub fn skip_name_or_phrase(edit cursor: Cursor) -> Bool {
  if skip_name(edit cursor) { return true }
  if not cursor.skip_word(["p"]) { return false }
  _ = cursor.skip_suffix(["value"])
  cursor.skip_word(["is", "of", "was"]) and cursor.peek() is :number(_) | :relation(_)
}

// Moves to the relation of the p-value that follows a statistic, or stays put if there isn't one.
pub fn seek(edit cursor: Cursor, sharing: Sharing = Sharing {}) -> Bool {
  start = cursor.at
  var depth = 0
  while not cursor.is_done() and cursor.at < start + max_distance and depth >= 0 {
    if tail_words.read(edit cursor) is not none { continue }
    if skip_bonferroni_name(edit cursor) { return true }
    if starts_something_else(cursor, start, depth > 0, sharing) { break }
    if not may_be_subscript(cursor) and skip_name(edit cursor) { return true }
    if cursor.peek() is :open { depth += 1 }
    if cursor.peek() is :close { depth -= 1 }
    cursor.at += 1
  }

  cursor.at = start
  false
}

// After a statistic, a "p" that follows any square is taken for an effect size's, since pasting may
// have changed the letter, as in "g2p = .12".
fn may_be_subscript(cursor: Cursor) -> Bool {
  cursor.peek(ahead: -1) is :mark('_') | :word("squared")
    or (cursor.peek(ahead: -1) is :number("2") and cursor.peek(ahead: -2) is :word(_) | :mark(_))
}

// The statistic ends just before `start`.
fn starts_something_else(
  cursor: Cursor,
  start: Size,
  is_in_brackets: Bool,
  sharing: Sharing,
) -> Bool {
  last = cursor.peek(ahead: -1)
  is_new_clause = last is :mark(';') | :word("and" | "with")
  match cursor.peek() {
    // Only half of ".01 < p < .05" would be checked.
    :word(word) if p_names.has(word) => last is :relation(_)
    :word(word) if effect_words.changes.has(word) => not sharing.change
    :word("b" | "β") => is_new_clause or not sharing.coefficient
    :word("w") => is_new_clause or not sharing.w
    // R² is an effect size, but a correlation has a p-value of its own.
    :word("r") => cursor.peek(ahead: 1) is not :number("2")
    :word(word) => not effect_words.before_p.has(word)
    :number(_) if openings.sees_number_with_spread(cursor) => true
    // This is a second statistic, as in "t(28) = 2.20 to 3.10".
    :number(_) if cursor.at == start + 1 and last is :mark('&' | ';') | :word("to") =>
      cursor.peek(ahead: 1) is not :mark('%')
    // This ends the interval in "CI −0.50, −0.05", unless it's a second statistic.
    :number(_) if cursor.sees_signed() and cursor.peek(ahead: -1) is :mark(',') =>
      cursor.at == start + 1
    :number(_) =>
      not is_in_brackets and cursor.follows_joiner() and cursor.peek(ahead: 1) is not :mark('%')
    // This is a table's key, as in "* p < .05".
    :mark('*' | '†' | '‡') => cursor.tokens[cursor.at].gap == :line and last is not :mark(',' | ';')
    :mark('.') => true
    else => false
  }
}

// Reads the "= .036" of a p-value. In "p = .036 and .004" it isn't clear which is whose.
pub fn read(edit cursor: Cursor) -> Reported? {
  reported = try cursor.read_reported()

  // "p < 05" has lost its point, and would let in any p-value.
  text = reported.number.text
  if not (text.has('.') or text.has('e') or text is "0" | "1") { return none }

  if cursor.peek() is :mark('%') or sees_second_value(cursor) { none } else { reported }
}

fn sees_second_value(take cursor: Cursor) -> Bool {
  if not (lists.skip_joiner(edit cursor) or cursor.skip_word(["to"])) { return false }
  match cursor.peek() {
    :number(text) => (text.has('.') or text.starts_with("0")) and not cursor.sees_signed()
    :relation(_) | :word("p") => true
    else => false
  }
}
