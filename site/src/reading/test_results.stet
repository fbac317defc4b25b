// Reads a result such as "t(28) = 2.20, p = .036".
import ../rules/printed { Reported }
import ../rules/verdict { Test }
import ./cursor { Cursor }
import ./degrees { Family }
import ./finding { Subject }
import ./p_values { Sharing }

// Reads a t, F or chi-square test. If this returns none, the cursor may be left anywhere.
pub fn read_test(edit cursor: Cursor) -> Subject? {
  is_plural = cursor.sees_word(["ts", "fs", "δfs"])
  is_change = sees_change_in_f(cursor)
  is_lookalike = sees_lookalike(cursor)
  (family, leading_df) = try read_heading(edit cursor)
  statistic = cursor.read_reported()
  df = if leading_df is none { degrees.read_trailing(edit cursor) } else { leading_df }
  found_design = if df is some(texts) { degrees.design(family, texts) } else { none }
  has_p = p_values.seek(edit cursor, sharing: Sharing {
    change: is_change,
    coefficient: found_design?.has_direction() else true,
    w: family == :chi_square,
  })

  is_several = is_plural or (has_p and cursor.sees_word(["ps", "values"], ahead: -1))
  p: Reported? = if has_p { p_values.read(edit cursor) } else { none }

  if is_lookalike { return :unreadable(:other_test) }
  if is_several { return :unreadable(:several_tests) }
  if has_p and p is none { return :unreadable(:unclear_number) }
  value = statistic else return :unreadable(:unclear_number)
  if df is none { return :unreadable(:no_df) }
  design = found_design else return :unreadable(:unclear_df)
  is_negative =
    value.number.digits < 0 or (value.number.digits == 0 and value.relation is :below | :at_most)
  if family != :t and is_negative { return :unreadable(:negative) }
  :test(Test { design, statistic: value, p })
}

// A method is looked for this many tokens before its statistic.
const method_reach = 60

// A squared t or F has another distribution, and so have Wilcoxon's T and Hotelling's.
fn sees_lookalike(cursor: Cursor) -> Bool {
  is_squared = cursor.tokens.get(cursor.at + 1)?.is_square else false
  if is_squared { return cursor.sees_word(["f", "t"]) }
  cursor.is_capital()
    and cursor.sees_word(["t"])
    and cursor.tokens[max(0, cursor.at - method_reach)..cursor.at].any(
      token => token.kind is :word("hotelling" | "wilcoxon")
    )
}

// Reads a test's name, and any degrees of freedom that come before its statistic.
fn read_heading(edit cursor: Cursor) -> (Family, List<Text>?)? {
  is_capital = cursor.is_capital()
  family = try read_family(edit cursor)
  subscript = if cursor.is_touching() { cursor.read_digits() } else { none }
  if degrees.read_bracketed(edit cursor) is some(df) { return (family, df) }
  if cursor.peek() is not :relation(_) { return none }

  digits = subscript else return (family, none)

  // "T1 = 3.2" is a time point and "F1 = .87" is a score, but "t28" and "F2,57" are tests.
  is_test = if family == :f { digits.has(',') } else { not is_capital and digits.size >= 2 }
  if is_test { (family, [digits]) } else { none }
}

fn read_family(edit cursor: Cursor) -> Family? {
  if follows_apostrophe(cursor) { return none }
  if cursor.skip_word(["t", "ts"]) { return :t }
  if skip_change_in_f(edit cursor) or cursor.skip_word(["f", "fs"]) { return :f }
  if not cursor.skip_word(["χ", "δχ", "x", "chi", "chisq"]) { return none }

  is_abbreviated = cursor.sees_word(["chisq"], ahead: -1)
    or (cursor.sees_word(["χ"], ahead: -1) and cursor.peek() is :open)
  _ = cursor.skip(:mark('^'))
  is_squared = cursor.skip(:number("2")) or cursor.skip_suffix(["square", "squared"])
  if is_abbreviated or is_squared { :chi_square } else { none }
}

// The "t" of "don't (12)" isn't a test, but one that follows an opening quotation mark may be.
fn follows_apostrophe(cursor: Cursor) -> Bool {
  cursor.is_touching()
    and cursor.peek(ahead: -1) is :mark('\'' | '’')
    and cursor.peek(ahead: -2) is :word(_)
    and cursor.tokens[cursor.at - 1].gap == :touching
}

fn sees_change_in_f(take cursor: Cursor) -> Bool { skip_change_in_f(edit cursor) }

// Skips the name of a regression's change in F, or stays put if there isn't one.
fn skip_change_in_f(edit cursor: Cursor) -> Bool {
  if cursor.skip_word(["δf", "δfs", "fδ", "fchange", "f_change"]) { return true }

  // The increment sign looks like a delta, but isn't a letter.
  start = cursor.at
  has_delta = cursor.skip_word(["δ"]) or cursor.skip(:mark('∆'))
  if cursor.skip_word(["f"]) and (cursor.skip_suffix(["change"]) or has_delta) { return true }
  cursor.at = start
  false
}

const other_statistics: List<Text> = [
  "b", "beta", "h", "or", "q", "r", "rho", "rs", "tau", "u", "w", "z", "β", "ρ", "τ",
]

// Reads a result of a kind that the page doesn't recompute, such as "r = .31, p = .02".
pub fn read_other_test(edit cursor: Cursor) -> Subject? {
  if not cursor.skip_word(other_statistics) { return none }
  has_df = degrees.read_bracketed(edit cursor) is not none
  if cursor.peek() is not :relation(_) { return none }
  _ = cursor.read_reported()
  if p_values.seek(edit cursor) { _ = cursor.read_reported() } else if not has_df { return none }

  :unreadable(:other_test)
}

pub fn read_lone_p(edit cursor: Cursor) -> Subject? {
  if not p_values.skip_name_or_phrase(edit cursor) { return none }
  _ = cursor.read_reported()
  :unreadable(:lone_p)
}
