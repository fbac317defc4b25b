// Draws a study's true values, writes them up as an author would, and checks the sentence. The
// p-values come from the model in areas.tests, and none of the rounding is the program's.
import sim
import ./answers { Notes }
import ./choices { Choice, Method, TailCount }
import ./identities { results_in }
import ./review { Status, status_of }
import ./rules/areas { true_p }
import ./rules/distributions { Distribution }

type Family = t | f | chi_square
type Places = Int where 0 <= it <= 3

// How far a true value is from the printed one, in thousandths of the last digit. The ends are
// ties.
type Slip = Int where -500 <= it <= 500

// A number as it's printed, and as it truly is.
data Figure { text: Text, value: F64 }

fn rounded(units: Int, places: Places, slip: Slip) -> Figure {
  scale = F64(Int(10).pow(places))
  Figure {
    text: (F64(units) / scale).to_fixed(places),
    value: (F64(units) + F64(slip) / 1000.0) / scale,
  }
}

// `whole` is a count, `decimal` is an estimate, and `named` is an estimate that's printed as a
// whole number, in a passage that names its method.
type DfStyle = whole | decimal | named
data DrawnDf { whole: u8, hundredths: u8, slip: Slip }
data Study { family: Family, style: DfStyle, first: DrawnDf, second: DrawnDf }

fn DrawnDf.figure(self, style: DfStyle) -> Figure {
  whole = Int(@whole) + 1
  figure = match style {
    :whole => rounded(whole, 0, 0)
    :decimal if @hundredths % 2 == 0 => rounded(10 * whole + @hundredths % 10, 1, @slip)
    :decimal => rounded(100 * whole + @hundredths % 100, 2, @slip)
    :named => rounded(whole, 0, @slip)
  }

  Figure { ..figure, value: max(1.0, figure.value) }
}

// No method that the page knows estimates a chi-square's degrees of freedom.
fn Study.dfs(self) -> (Figure, Figure) {
  style = if @family == :chi_square and @style == :named { DfStyle.whole } else { @style }
  (@first.figure(style), @second.figure(style))
}

fn Study.p_value(self, size: F64) -> F64 {
  (first, second) = @dfs()
  distribution: Distribution = match @family {
    :t => :t(first.value)
    :f => :f(first.value, second.value)
    :chi_square => :chi_square(first.value)
  }

  true_p(distribution, size.abs())
}

// Returns the status of the sentence that gives this statistic and p-value, such as "= 2.2".
fn Study.status(self, statistic: Str, p: Str, remark: Str = "", choice: Choice? = none) -> Status {
  (first, second) = @dfs()
  (heading, method) = match @family {
    :t => ("t({first.text})", "We used Welch’s test. ")
    :f => ("F({first.text}, {second.text})", "We applied the Greenhouse–Geisser method. ")
    :chi_square => ("χ²({first.text})", "")
  }

  opening = if @style == :named { method } else { "" }
  passage = "{opening}It rose, {heading} {statistic}, p {p}. {remark}"
  [result] = results_in(passage) else panic("there isn't one result in: {passage}")
  var notes = Notes {}
  if choice is some(given) { notes.choices[result.identity] = given }
  status_of(result, notes)
}

// A size from 0 to 8 or so, which only a t may have with a minus sign.
type Thousandths = Int where 0 <= it <= 8_000
data DrawnStatistic { thousandths: Thousandths, places: Places, slip: Slip, is_negative: Bool }

fn Study.statistic(self, drawn: DrawnStatistic) -> Figure {
  // A chi-square is of the order of its degrees of freedom.
  scale = if @family == :chi_square { Int(@first.whole) / 4 + 2 } else { 1 }
  size =
    rounded(scale * drawn.thousandths / Int(10).pow(3 - drawn.places), drawn.places, drawn.slip)
  sign = if @family == :t and drawn.is_negative { "−" } else { "" }
  Figure { text: "{sign}{size.text}", value: size.value.abs() }
}

// Writes p to this many significant digits, as in "3.62e-2".
fn scientific(p: F64, digits: Int) -> Text {
  power = max(p, 1e-300).log10().floor().to_int_clamped(-300, 0)
  "{(p / F64(10).pow(F64(power))).to_fixed(digits - 1)}e{power}"
}

const levels: List<(Text, F64)> = [
  (".0001", 0.0001), (".001", 0.001), ("0.01", 0.01), (".05", 0.05), (".10", 0.1), (".5", 0.5),
  (".99", 0.99),
]

// Some ways to round p, and the nearest threshold on each side of it.
fn ways_to_print(p: F64) -> List<Text> {
  var ways: List<Text> = [
    "= {p.to_fixed(2 + Sim.below(3)).trim_prefix(sim.one_of(["0", ""]))}",
    "= {scientific(p, 1 + Sim.below(6))}",
  ]
  if levels.first_where(level => p < level.1) is some((text, _)) {
    ways.push("{sim.one_of(["<", "≤", "<=", "= <"])} {text}")
  }

  if levels.last_where(level => p > level.1) is some((text, _)) {
    ways.push("{sim.one_of([">", "≥", ">=", "= >"])} {text}")
  }

  ways
}

test "an honest test passes, however its three numbers are printed" (
  study: Study,
  drawn: DrawnStatistic,
) {
  statistic = study.statistic(drawn)
  for p in ways_to_print(study.p_value(statistic.value)) {
    expect study.status("= {statistic.text}", p) == :consistent
  }
}

const size_limits: List<(Text, F64)> = [
  ("0.01", 0.01), ("0.5", 0.5), ("1", 1.0), ("1.96", 1.96), ("4.00", 4.0), ("12", 12.0),
]

test "an honest threshold on the statistic passes, such as “F < 1”" (
  study: Study,
  drawn: DrawnStatistic,
) {
  size = study.statistic(drawn).value
  is_negative = study.family == :t and drawn.is_negative
  (smaller, larger) = if is_negative { ("> −", "≤ −") } else { ("< ", "≥ ") }
  ways = ways_to_print(study.p_value(size))
  for (limit, value) in size_limits {
    statistic = "{if size < value { smaller } else { larger }}{limit}"
    expect study.status(statistic, sim.one_of(ways)) == :consistent
  }
}

test "a threshold that's true of a t to the letter is never flagged" (
  study: Study,
  drawn: DrawnStatistic,
) {
  t_study = Study { ..study, family: :t }
  size = t_study.statistic(drawn).value
  signed = if drawn.is_negative { -size } else { size }
  ways = ways_to_print(t_study.p_value(size))
  for (limit, value) in size_limits {
    for (sign, threshold) in [("", value), ("−", -value)] {
      statistic = "{if signed < threshold { "<" } else { "≥" }} {sign}{limit}"
      expect t_study.status(statistic, sim.one_of(ways)) != :flagged
    }
  }
}

test "an F or a chi-square passes only with a threshold that some such statistic meets" (
  study: Study,
) {
  if study.family == :t { return }
  for statistic in ["< 0", "≤ 0.00", "< −1", "= −0.01"] {
    expect study.status(statistic, "= .01") == :unchecked
  }
}

test "an honest one-tailed test passes, whichever way its effect went" (
  study: Study,
  drawn: DrawnStatistic,
  is_as_predicted: Bool,
) {
  // An F or a chi-square has a direction only if it compares two things.
  directed = if study.family == :t {
    study
  } else {
    Study { ..study, style: :whole, first: DrawnDf { ..study.first, whole: 0 } }
  }

  statistic = directed.statistic(drawn)
  both = directed.p_value(statistic.value)
  (printed, remark) = ("= {statistic.text}", "Planned tests were one-tailed.")
  for p in ways_to_print(if is_as_predicted { both / 2.0 } else { 1.0 - both / 2.0 }) {
    expect directed.status(printed, "{p} (one-tailed)") == :consistent
    expect directed.status(printed, p, remark: remark) == :consistent
  }

  expect directed.status(printed, sim.one_of(ways_to_print(both)), remark: remark) == :consistent
}

// The least and the greatest p-value of a statistic from `least` to `most`, over the study's
// rounding. An F's may lie between the ends of its degrees of freedom, so their middles are tried.
fn Study.p_range(self, least: F64, most: F64) -> (F64, F64) {
  slips: List<Slip> = if @style == :whole { [0] } else { [-500, 0, 500] }
  var low = 1.0, high = 0.0
  for first in slips {
    for second in if @family == :f { slips[..] } else { slips[..1] } {
      other = Study {
        ..self,
        first: DrawnDf { ..@first, slip: first },
        second: DrawnDf { ..@second, slip: second },
      }

      low = min(low, other.p_value(most))
      high = max(high, other.p_value(least))
    }
  }

  (low, high)
}

// How far past the true range a p-value has to be for a flag. The page's bounds for an F with
// rounded degrees of freedom are a little wide, and more so when those are rounded to whole
// numbers.
table allowance(family: Family, style: DfStyle) -> F64 {
  :f | :named   => 1.5
  :f | :decimal => 1.05
  _  | _        => 1.00001
}

// The statistic as it's printed, and the least and the greatest p-value that it stands for.
fn Study.reach(self, drawn: DrawnStatistic) -> (Text, F64, F64) {
  least = max(
    0.0,
    @statistic(DrawnStatistic { ..drawn, slip: 0 }).value - 0.5 / F64(Int(10).pow(drawn.places)),
  )
  most = @statistic(DrawnStatistic { ..drawn, slip: 500 })
  (low, high) = @p_range(least, most.value)
  ("= {most.text}", low, high)
}

test "a p-value or a threshold that's just out of reach is flagged" (
  study: Study,
  drawn: DrawnStatistic,
) {
  (printed, low, high) = study.reach(drawn)
  factor = allowance(study.family, study.style)
  (too_low, too_high) = (scientific(low / factor, 8), scientific(high * factor, 8))
  for p in ["= {too_low}", "< {too_low}", "= {too_high}", "> {too_high}"] {
    expect study.status(printed, p) == :flagged
  }
}

test "a threshold on the statistic isn't rounded, and a p-value from its far side doesn't pass" (
  study: Study,
) {
  (limit, value) = sim.one_of(size_limits)
  (low, high) = study.p_range(value, value)
  factor = allowance(study.family, study.style)

  // A negative t would be below the threshold too.
  expect study.status("< {limit}", "= {scientific(low / factor, 8)}")
    == if study.family == :t { :unchecked } else { :flagged }
  expect study.status("> {limit}", "= {scientific(high * factor, 8)}") == :flagged
}

type FewComparisons = Int where 1 <= it <= 60

// The least and the greatest that a method could make of p. Šidák's is built up a comparison at a
// time, as the chance that any one of them comes up.
fn adjusted(p: F64, method: Method, count: FewComparisons) -> (F64, F64) {
  var sum = 0.0, chance = 0.0
  for _ in 0..count {
    sum = min(1.0, sum + p)
    chance += (1.0 - chance) * p
  }

  match method {
    :bonferroni => (sum, sum)
    :sidak => (chance, chance)
    :up_to_bonferroni => (p, sum)
    else => (p, p)
  }
}

const checked_methods: List<Method> = [:unadjusted, :bonferroni, :sidak, :up_to_bonferroni]

test "an honestly adjusted test passes under its own answer, whatever the passage says of tails" (
  study: Study,
  drawn: DrawnStatistic,
  count: FewComparisons,
) {
  statistic = study.statistic(drawn)
  both = study.p_value(statistic.value)
  readings: List<(TailCount, F64)> = [(:two, both), (:one, both / 2.0), (:one, 1.0 - both / 2.0)]
  (tails, unadjusted) = if study.family == :t { sim.one_of(readings) } else { readings[0] }
  for method in checked_methods {
    (least, most) = adjusted(unadjusted, method, count)
    p = sim.one_of(ways_to_print(sim.one_of([least, (least + most) / 2.0, most])))
    label = sim.one_of(["", " (one-tailed)", ", two-tailed"])
    choice = Choice { method, comparisons: "{count}", tails }
    expect study.status("= {statistic.text}", "{p}{label}", choice: choice) == :consistent
  }
}

test "a p-value that's just out of an adjustment's reach is flagged, even beside its name" (
  study: Study,
  drawn: DrawnStatistic,
  count: FewComparisons,
) {
  (printed, low, high) = study.reach(drawn)
  factor = allowance(study.family, study.style)
  for method in checked_methods {
    (least, most) = (adjusted(low, method, count).0, adjusted(high, method, count).1)
    for p in [least / factor, most * factor] {
      choice = Choice { method, comparisons: "{count}" }
      expect study.status(printed, "= {scientific(p, 8)} (Holm)", choice: choice) == :flagged
    }
  }
}

type Levels = Int where 2 <= it <= 9
type EpsilonPlaces = Int where 1 <= it <= 3

test "an honest sphericity correction passes, however ε is rounded" (
  effect: Levels,
  error: u8,
  drawn: DrawnStatistic,
  along: u8,
  places: EpsilonPlaces,
) {
  first = DrawnDf { whole: u8(effect - 1), hundredths: 0, slip: 0 }
  second = DrawnDf { ..first, whole: error }
  study = Study { family: :f, style: :named, first, second }
  statistic = study.statistic(drawn)
  least = 1.0 / F64(effect)
  epsilon = least + (1.0 - least) * F64(along) / 255.0

  // The model needs at least one degree of freedom. sphericity.tests has references below that.
  if epsilon * (F64(error) + 1.0) < 1.0 { return }
  p = true_p(:f(epsilon * F64(effect), epsilon * (F64(error) + 1.0)), statistic.value)
  choice = Choice { method: :sphericity, epsilon: epsilon.to_fixed(places) }
  for printed in ways_to_print(p) {
    expect study.status("= {statistic.text}", printed, choice: choice) == :consistent
  }
}
