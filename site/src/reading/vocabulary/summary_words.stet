// The words for summaries that aren't averages, such as "median" and "SD". A new one goes in
// `rows`, in the row that has the uses that it should have.
import ../cursor { Cursor }
import ./uses { words_with }

type Use =
  // It says what a number is, so "The median was 3.47 (SD = 1.20)" has no average. "Mode" doesn't,
  // so that sentence has one if "mode" is put in its place.
  | name
  // It's neither an M with a subscript nor what a mean is of, so "Mdn = 3.50" and "a mean
  // difference of 0.45" aren't averages. "The mean reliability rating was 3.48" is one.
  | not_mean
  // A list of averages ends at it, as in "3.47 with variances, 1.10 and 1.20".
  | list_end
  // It may stand between an average and its own sample size, as in "M = 3.47, IQR = 2, n = 20".
  | figure
  // It may follow an average's name, as in "M (SE) = 3.47", and its unit is the average's too, as
  // in "M = 45.51, SE = 3.20%".
  | spread
  // It's enough to show that a number is an average. "3.47 (SD = 1.20)" is one, and "3.47 (SE =
  // 1.20)" isn't.
  | deviation

const rows: List<(Text, List<Use>)> = [
  ("sd", [:name, :not_mean, :list_end, :figure, :spread, :deviation]),
  ("se", [:name, :not_mean, :list_end, :figure, :spread]),
  ("sem", [:name, :list_end, :figure, :spread]),
  ("median medians", [:name, :not_mean, :list_end, :figure]),
  ("mdn", [:name, :not_mean, :figure]),
  ("mdns", [:name, :not_mean]),
  ("sds sems variance variances", [:name, :list_end, :figure]),
  ("alpha", [:name, :figure]),
  ("alphas reliabilities reliability", [:name]),
  ("max min mode", [:not_mean, :figure]),
  ("difference differences mad mae maximum md mdiff minimum square", [:not_mean]),
  ("ci deviation deviations range ses", [:list_end, :figure]),
  ("confidence cronbach error interval iqr kurtosis skew skewness standard var", [:figure]),
]

const names = words_with(Use.name, rows)
const not_means = words_with(Use.not_mean, rows)
pub const list_ends = words_with(Use.list_end, rows)
pub const figures = words_with(Use.figure, rows)
pub const spreads = words_with(Use.spread, rows)
pub const deviations = words_with(Use.deviation, rows)

// With "MS" before them, these are mean squares.
const square_subscripts: List<Text> = [
  "b", "between", "e", "effect", "error", "model", "r", "regression", "res", "residual",
  "treatment", "w", "within",
]

pub fn is_not_mean(word: Str) -> Bool {
  not_means.has(word)
    or (word.strip_prefix("ms") is some(rest) and square_subscripts.has(rest.trim_prefix("_")))
}

// Skips a name of one word or two. If this returns false, the cursor may be left anywhere.
pub fn skip_name(edit cursor: Cursor) -> Bool {
  cursor.at += 1
  match cursor.peek(ahead: -1) {
    :word("standard") => cursor.skip_suffix(["deviation", "deviations", "error", "errors"])
    :word("mean") => cursor.skip_suffix(["square", "squared", "squares"])
    :word("reliability") if cursor.sees_word(["rating", "ratings"]) => false
    :word(word) => names.has(word)
    else => false
  }
}

// "Error" ends a list only after "standard".
pub fn sees_list_end(cursor: Cursor) -> Bool {
  :word(word) = cursor.peek() else return false
  list_ends.has(word) or (word == "standard" and cursor.sees_word(["error", "errors"], ahead: 1))
}
