// What the user says of how a test's p-value was obtained, and the test that's then checked.
import json { Json }
import ./reading/numbers
import ./rules/comparisons { Comparisons }
import ./rules/significance { Design }
import ./rules/sphericity { Sphericity, Uncorrected }
import ./rules/verdict { Origin, Test }

pub table Method   | label: Str {
  as_stated        | "As the passage says"
  unadjusted       | "Not adjusted"
  bonferroni       | "Bonferroni"
  sidak            | "Šidák"
  up_to_bonferroni | "Holm, Benjamini–Hochberg, Tukey or Dunnett"
  sphericity       | "Sphericity"
  another_way      | "Another way, such as an exact test"
}

pub fn methods_for(design: Design) -> List<Method> {
  Method.all.filter(method => method != :sphericity or Uncorrected.of(design) is not none)
}

pub table TailCount | label: Str {
  as_stated         | "As the passage says"
  one               | "One tail"
  two               | "Two tails"
}

// The numbers are kept as they were typed. A blank m isn't the same as an impossible one, and the
// digits of ε give its rounding.
pub data Choice {
  method: Method = :as_stated,
  comparisons: Text = "",
  epsilon: Text = "",
  tails: TailCount = :as_stated,
}

pub Choice is Json

pub fn Choice.applied_to(self, reported: Test) -> Test {
  // The default changes nothing, and no answer changes what was printed.
  claim if @method == :as_stated and @tails == :as_stated { result == reported }
  claim result.statistic == reported.statistic and result.p == reported.p

  // The answer outranks the passage.
  claim if @method != :as_stated { result.origin == @origin(reported.design) }
  claim result.may_be_adjusted == (reported.may_be_adjusted and @method == :as_stated)
  claim result.sidedness == match (reported.design, @tails) {
    (:t(_), :one) => :one
    (:t(_), :two) => :two
    else => reported.sidedness
  }

  claim if @method == :sphericity and Uncorrected.of(reported.design) is some(counts) {
    result.design == counts.design()
  } else {
    result.design == reported.design
  }

  var answered = copy reported
  if @tails != :as_stated and reported.design is :t(_) {
    answered.sidedness = if @tails == :one { :one } else { :two }
    answered.has_chosen_tails = true
  }

  if @method != :as_stated {
    answered.origin = @origin(reported.design)
    answered.may_be_adjusted = false
  }

  if @method == :sphericity and Uncorrected.of(reported.design) is some(counts) {
    answered.design = counts.design()
  }

  answered
}

fn Choice.origin(self, design: Design) -> Origin {
  // A test waits exactly when a number that its method needs is missing or impossible.
  claim (result is :incomplete(_)) == match @method {
    :bonferroni | :sidak => @count() is none
    :up_to_bonferroni => @count() is none and not @comparisons.is_blank()
    :sphericity => @correction(design) is none
    :as_stated | :unadjusted | :another_way => false
  }

  claim if result is :comparisons(adjustment) { adjustment.count() == @count() }
  claim if result is :sphericity(correction) {
    Uncorrected.of(design) == correction.counts and not correction.epsilons().is_empty()
  }

  match (@method, @count()) {
    (:as_stated, _) => :unstated
    (:unadjusted, _) => :unadjusted
    (:bonferroni, some(count)) => :comparisons(:bonferroni(count))
    (:sidak, some(count)) => :comparisons(:sidak(count))
    (:bonferroni | :sidak, none) => :incomplete(:count)
    (:up_to_bonferroni, none) if not @comparisons.is_blank() => :incomplete(:count_or_blank)
    (:up_to_bonferroni, count) => :comparisons(:up_to_bonferroni(count))
    (:sphericity, _) => if @correction(design) is some(found) {
      :sphericity(found)
    } else {
      :incomplete(:epsilon)
    }
    (:another_way, _) => :another_way
  }
}

fn Choice.count(self) -> Comparisons? {
  number = try numbers.parse(@comparisons.trim())
  if number.exponent == 0 { Comparisons.of(number.digits) } else { none }
}

fn Choice.correction(self, design: Design) -> Sphericity? {
  typed = Sphericity {
    counts: try Uncorrected.of(design),
    epsilon: try numbers.parse(@epsilon.trim()),
  }

  if typed.epsilons().is_empty() { none } else { typed }
}
