// The last resort, for what has the shape of a result but isn't in a form that the page reads. It's
// listed as unchecked, so that nobody takes it to have passed.
import ./cursor { Cursor }
import ./degrees
import ./finding { Subject }
import ./p_values
import ./vocabulary/correction_words

// If this returns none, the cursor may be left anywhere.
pub fn read(edit cursor: Cursor) -> Subject? {
  start = cursor.at
  if skip_test(edit cursor) { return :unreadable(:unknown_form) }
  cursor.at = start
  if skip_p_value(edit cursor) { :unreadable(:unknown_form) } else { none }
}

// No more tokens than this come after the first of a name.
const max_subscript = 5

// Skips "G²(2) = 5.1", "Finteraction(1, 28) < 1", "χ²₁ = 4.10" or "F2, 57 = 3.16".
fn skip_test(edit cursor: Cursor) -> Bool {
  :word(name) = cursor.peek() else return false
  cursor.at += 1
  start = cursor.at
  while cursor.at < start + max_subscript and sees_subscript(cursor) { cursor.at += 1 }

  ends_in_digits = cursor.at > start and cursor.peek(ahead: -1) is :number(_)
  has_df = if cursor.peek() is :open {
    cursor.is_touching() and degrees.read_bracketed(edit cursor) is some([_, ..])
  } else if ends_in_digits and name is "f" | "t" | "χ" and cursor.skip(:mark(',')) {
    cursor.read_digits() is not none
  } else {
    ends_in_digits and name == "χ"
  }

  if not has_df or cursor.peek() is not :relation(_) { return false }
  _ = cursor.read_reported()
  if p_values.seek(edit cursor) { _ = cursor.read_reported() }
  true
}

// A t or an F begins a test of its own, which can be checked.
fn sees_subscript(cursor: Cursor) -> Bool {
  cursor.is_touching()
    and cursor.peek() is :word(_) | :number(_) | :mark('_' | '^' | '′' | '*')
    and not cursor.sees_word(["f", "t"])
}

// Pasting flattens these into the "p" before them.
const p_subscripts: List<Text> = [
  "", "exact", "int", "interaction", "one", "s", "trend", "two", "unc", "uncorr",
] + correction_words.p_subscripts

// Skips "p ≈ .04", "pFDR = .11", "p (adjusted) = .11" or "P for trend = .03".
fn skip_p_value(edit cursor: Cursor) -> Bool {
  :word(name) = cursor.peek() else return false
  subscript = name.strip_prefix("p") else return false
  if not (subscript.starts_with("_") or p_subscripts.has(subscript)) { return false }
  cursor.at += 1

  start = cursor.at
  var depth = 0
  while cursor.at < start + max_subscript {
    match cursor.peek() {
      // A single letter is the symbol of some other statistic.
      :word(word) if word.size > 1 or word == "s" => {}
      :mark('-' | '\'' | '’' | '*') => {}
      :open => depth += 1
      :close => depth -= 1
      else => break
    }

    cursor.at += 1
  }

  // A plain "p =" that hasn't been read by now is an effect size's subscript.
  is_plain = name == "p" and cursor.at == start and cursor.peek() is :relation(_)
  if is_plain or depth != 0 or cursor.peek() is not :relation(_) | :mark('≈' | '~' | '∼' | ':') {
    return false
  }

  cursor.at += 1
  if not cursor.sees_decimal() { return false }
  _ = cursor.read_number()
  true
}
