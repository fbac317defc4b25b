// The words for corrections, and the spellings of ε and of a corrected p-value. A new one goes in
// `rows`, in the row that has the uses that it should have. If it needs the word after it, it goes
// in one of the two tables below that.
import ../cursor { Cursor }
import ./uses { words_with }

pub type Kind =
  // It may have changed any p-value in its sentence.
  | adjustment
  // It's the name of one p-value, such as "pbonf", and says nothing of any other.
  | corrected_p
  // It estimates a t's degrees of freedom, or an F's second, as Welch's method does.
  | estimated_error_df
  // It's an adjustment that also estimates both of an F's degrees of freedom.
  | sphericity

type Use =
  // It names a correction, whatever follows it. It's looked up without accents or ligatures, and
  // with any form of epsilon as "ε".
  | names(Kind)
  // It says that there was a correction, but not which, so it's quoted only if no method is named.
  | vague
  // It's quoted with the word after it, as in "Greenhouse–Geisser".
  | first_half
  // It's a p-value that's paired with its test, as "p" is.
  | p_name
  // After "p" it makes a p-value that's at least listed, if only as unchecked, as in "pFDR = .11".
  | p_subscript
  // Its value is filled in for Sphericity. It's looked up as it was printed. So "epsilonGG = .70"
  // and "𝜀 = .70" excuse a test as "εGG = .70" does, but fill in nothing.
  | epsilon
  // It may stand between an F test and its own ε, as in "p = .035 (Greenhouse–Geisser ε = .70)".
  | before_epsilon

const rows: List<(Text, List<Use>)> = [
  ("bonferroni fdr fwe holm tukey", [:names(:adjustment), :p_subscript]),
  ("dunnett familywise hochberg howell hsd keuls scheffe sidak", [:names(:adjustment)]),
  ("bootstrap bootstrapped bootstrapping carlo permutation permutations", [:names(:adjustment)]),
  ("benjamini games monte newman", [:first_half]),
  ("kenward satterthwaite welch", [:names(:estimated_error_df)]),
  ("corrected", [:names(:adjustment), :vague, :p_subscript]),
  ("correcting correction corrections", [:names(:adjustment), :vague]),
  ("adjustment adjustments multiplicity", [:names(:adjustment), :vague]),
  ("adjusted", [:vague, :p_subscript]),
  ("adjust adjusting multiple", [:vague]),

  // Sphericity and its ε.
  ("feldt geisser", [:names(:sphericity), :before_epsilon]),
  ("greenhouse huynh", [:first_half, :before_epsilon]),
  ("gg hf", [:p_subscript, :before_epsilon]),
  ("ε epsilon", [:vague, :epsilon]),
  ("ϵ", [:epsilon]),
  ("εgg ε_gg εhf ε_hf", [:names(:adjustment), :epsilon]),
  ("epsilongg epsilon_gg epsilonhf epsilon_hf", [:names(:adjustment)]),

  // Corrected p-values. "padj" excuses its whole sentence, and the others only themselves.
  ("padj p_adj", [:names(:adjustment), :vague, :p_name]),
  ("pcorr p_corr", [:names(:corrected_p), :vague, :p_name]),
  ("pbonf p_bonf pholm p_holm ptukey p_tukey", [:names(:corrected_p), :p_name]),
  ("adj bonf boot corr perm", [:p_subscript]),
]

// The names of two words, both of which are quoted.
pub table is_two_word_name(word: Str, next: Str) -> Bool {
  "gg" or "hf" or "sphericity" | "adjusted"  => true
  "multiple"                   | "comparison" or "comparisons" or "testing" or "tests" => true
  "false"                      | "discovery" => true
  "family"                     | "wise"      => true
  _                            | _           => false
}

// With another word after them, these are something else, such as "adjusted means" or "ε²".
table kind_before(word: Str, next: Str) -> Kind? {
  "adjusted"       | "p" or ""                 => :adjustment
  "ε" or "epsilon" | "" or "gg" or "hf"        => :adjustment
  "unequal"        | "variance" or "variances" => :estimated_error_df
  _                | _                         => none
}

const kinds: List<(Text, Kind)> =
  Kind.all.flat_map(kind => words_with(Use.names(kind), rows).map(word => (word, kind)))

const kind_by_name = Map.of(kinds, entry => entry)

// `next` is the word or the number that follows, or is empty if something else does.
pub fn kind_of(word: Str, next: Str) -> Kind? {
  if kind_by_name.get(word) is some(kind) { return kind }
  if is_two_word_name(word, next) { :adjustment } else { kind_before(word, next) }
}

pub const corrected_ps = words_with(Use.names(:corrected_p), rows)
pub const vague = words_with(Use.vague, rows)
pub const first_halves = words_with(Use.first_half, rows)
pub const p_names = words_with(Use.p_name, rows)
pub const p_subscripts = words_with(Use.p_subscript, rows)
pub const epsilons = words_with(Use.epsilon, rows)
pub const before_epsilon = words_with(Use.before_epsilon, rows)

// Skips the words of "Bonferroni-adjusted p" that come before its "p". No other method's name may
// stand between a statistic and its p-value. If this returns false, the cursor may be left
// anywhere.
pub fn skip_p_prefix(edit cursor: Cursor) -> Bool {
  cursor.skip_word(["bonferroni"]) and cursor.skip_suffix(["adjusted", "corrected"])
}

// "Adjusted for" is a correction only if it goes on to one of these.
pub const adjusted_for: List<Text> = [
  "comparisons", "contrasts", "hypotheses", "nonsphericity", "sphericity", "testing", "tests",
]

// These begin "three comparisons" and the like, and don't begin the name of a covariate.
pub const counting_words: List<Text> = [
  "all", "both", "eight", "eighteen", "eleven", "fifteen", "five", "four", "fourteen", "multiple",
  "nine", "nineteen", "non", "number", "pairwise", "planned", "post", "seven", "seventeen",
  "several", "six", "sixteen", "ten", "the", "these", "thirteen", "thirty", "three", "twelve",
  "twenty", "two", "violated", "violation", "violations",
]
