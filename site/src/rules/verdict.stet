// Decides whether a reported test is flagged.
import ./bounds { Fraction, is_float_for }
import ./comparisons { Adjustment }
import ./printed { Reported }
import ./range { Range }
import ./significance { Design, Recomputed, Tails, first_agreeing }
import ./sphericity { Sphericity }

// What the passage says about a test's tails. It's `either` if the passage mentions one-tailed
// tests without saying that this is one.
pub type Sidedness = two | one | either

// The number that an answer needs, and that's missing or impossible.
pub type Need = count | count_or_blank | epsilon

// How the user says that a test's p-value was obtained.
pub type Origin =
  | unstated
  | unadjusted
  | comparisons(Adjustment)
  | sphericity(Sphericity)
  | another_way
  | incomplete(Need)

pub data Test {
  design: Design,
  statistic: Reported,
  p: Reported?,
  sidedness: Sidedness = :two,
  // A p-value that was adjusted, as by Bonferroni's method, no longer follows from its statistic.
  may_be_adjusted: Bool = false,
  origin: Origin = :unstated,
  has_chosen_tails: Bool = false,
  // These are only suggested to the user, and have no part in the verdict.
  named_corrections: List<Text> = [],
  printed_epsilon: Text? = none,
}

// "t < 1, p = .01" `depends_on_sign`: it can't be true of t's size, but can of a negative t.
pub type Verdict =
  | agrees(Recomputed)
  | disagrees
  | no_p_value
  | adjusted
  | depends_on_sign
  | another_way
  | needs(Need)

// Whether the user's answer leaves a range to compare the printed p-value with.
pub fn Test.can_be_compared(self) -> Bool { @origin is not :another_way | :incomplete(_) }

pub fn Test.is_adjusted(self) -> Bool { @origin is :comparisons(_) | :sphericity(_) }

pub fn Test.before_adjusting(self, tails: Tails) -> Range {
  tails.share_of(@design.p_values(@statistic.sizes()))
}

pub fn Test.recomputed(self, tails: Tails) -> Recomputed {
  p = match @origin {
    :comparisons(adjustment) => adjustment.applied_to(@before_adjusting(tails))
    :sphericity(correction) => tails.share_of(correction.p_values(@statistic.sizes()))
    else => @before_adjusting(tails)
  }

  Recomputed { tails, p }
}

// Whether the authors may have counted the tails in this way, going by what the passage says.
pub spec fn Test.may_count(self, tails: Tails) -> Bool {
  match (@design, tails) {
    (:t(_), :usual) => @sidedness != :one
    (_, :usual) => true
    (:t(_), _) => @sidedness != :two
    (:f(df, _) | :chi_square(df), _) => @sidedness != :two and df.number.value() == 1.0
  }
}

// The ways of counting the tails that the passage allows, with the likeliest first.
pub fn Test.allowed_tails(self) -> List<Tails> {
  claim every tails: Tails { result.has(tails) == @may_count(tails) }
  claim result.size > 0 and result[0] == if @may_count(:usual) { :usual } else { :predicted }

  if @sidedness == :two or not @design.has_direction() { return [:usual] }

  // "One-tailed" is also said of the usual F or chi-square test, which counts one tail of its
  // curve.
  if @sidedness == :one and @design is :t(_) { return [:predicted, :opposite] }
  [:usual, :predicted, :opposite]
}

pub fn Test.readings(self) -> List<Recomputed> { @allowed_tails().map(tails => @recomputed(tails)) }

pub fn Test.verdict(self) -> Verdict {
  // A test is flagged only if no p-value fits both its statistic and what was printed.
  claim if result is :disagrees {
    @p is some(printed) and every reading in @readings() {
      every p: F64 { not (reading.p.has(p) and printed.probabilities().has(p)) }
    }
  }

  claim (result is :agrees(_))
    == (@can_be_compared()
      and @p is some(printed)
      and @readings().any(reading => reading.p.overlaps(printed.probabilities())))

  // So it passes exactly when the numbers agree on a way of counting tails that the passage allows.
  claim (result is :agrees(_))
    == (@can_be_compared() and @p is some(printed) and any tails: Tails {
      @may_count(tails) and @recomputed(tails).p.overlaps(printed.probabilities())
    })

  claim (result is :no_p_value) == (@p is none)
  claim (result is :another_way) == (@p is not none and @origin is :another_way)
  claim (result is :needs(_)) == (@p is not none and @origin is :incomplete(_))
  claim if @may_be_adjusted { result is not :disagrees } else { result is not :adjusted }
  claim if result is :depends_on_sign { @design is :t(_) and @statistic.is_read_as_size() }

  reported = @p else return :no_p_value
  if @origin is :another_way { return :another_way }
  if @origin is :incomplete(need) { return :needs(need) }
  if first_agreeing(@readings(), reported.probabilities()) is some(found) { return :agrees(found) }
  if @may_be_adjusted { return :adjusted }
  has_other_sign = @design is :t(_) and @statistic.is_read_as_size()
  if has_other_sign and not reported.probabilities().is_empty() {
    :depends_on_sign
  } else {
    :disagrees
  }
}

// Whether the authors could have come to `final_p` in the way that the user says. That a true Šidák
// or sphericity value is in the recomputed range is only tested, so it's taken on trust here.
pub spec fn Test.may_obtain(self, tails: Tails, usual_p: F64, final_p: F64) -> Bool {
  claim if result and 0.0 <= usual_p <= 1.0 { 0.0 <= final_p <= 1.0 }

  counted = tails.p_value(usual_p)
  match @origin {
    :unstated | :unadjusted => identical(final_p, counted)
    :comparisons(:sidak(_)) | :sphericity(_) =>
      0.0 <= final_p <= 1.0 and @recomputed(tails).p.has(final_p)
    :comparisons(adjustment) => adjustment.may_give(counted, final_p)
    :another_way | :incomplete(_) => false
  }
}

// A test passes if its statistic and its p-value are printed truthfully, whether rounded or as
// thresholds, where "t < 1" is about size. Each true value is given both exactly and as a float.
pub proof fn an_honest_test_passes(
  reported: Test,
  statistic: Fraction,
  size: F64,
  usual_p: F64,
  tails: Tails,
  final_p: F64,
  p: Fraction,
) {
  require reported.statistic.is_true_of_statistic(statistic)
  require is_float_for(size, statistic.size(), reported.statistic.number.exponent)

  // That the distributions give the right p-values is only tested.
  require 0.0 <= usual_p <= 1.0
  require if reported.statistic.sizes().has(size) {
    reported.design.p_values(reported.statistic.sizes()).has(usual_p)
  }

  require reported.may_count(tails)
  require reported.may_obtain(tails, usual_p, final_p)
  require reported.p is some(printed)
    and printed.number.is_probability(p)
    and printed.is_true_of(p)
    and is_float_for(final_p, p, printed.number.exponent)

  claim if reported.verdict() returns verdict { verdict is :agrees(_) }

  prove reported.statistic.sizes().has(size)
  prove reported.before_adjusting(tails).has(tails.p_value(usual_p))
  prove reported.recomputed(tails).p.has(final_p)

  // The true p-value is in the printed range too, so the two ranges overlap.
  prove if reported.p is some(printed) { printed.probabilities().has(final_p) }
}

// And it isn't flagged if they're true only to the letter, as "t < 1" is of a t of −3.
pub proof fn a_true_test_is_never_flagged(
  reported: Test,
  statistic: Fraction,
  size: F64,
  usual_p: F64,
  tails: Tails,
  final_p: F64,
  p: Fraction,
) {
  require reported.statistic.is_true_of(statistic)
  require is_float_for(size, statistic.size(), reported.statistic.number.exponent)

  // Only a t can be negative.
  require reported.design is :t(_) or (statistic.top >= 0 and reported.statistic.number.digits >= 0)

  require 0.0 <= usual_p <= 1.0
  require if reported.statistic.sizes().has(size) {
    reported.design.p_values(reported.statistic.sizes()).has(usual_p)
  }

  require reported.may_count(tails)
  require reported.may_obtain(tails, usual_p, final_p)
  require reported.p is some(printed)
    and printed.number.is_probability(p)
    and printed.is_true_of(p)
    and is_float_for(final_p, p, printed.number.exponent)

  claim if reported.verdict() returns verdict { verdict is not :disagrees }

  if reported.statistic.is_true_of_statistic(statistic) {
    an_honest_test_passes(reported, statistic, size, usual_p, tails, final_p, p)
  }

  prove if reported.p is some(printed) { printed.probabilities().has(final_p) }
}

// The reading to show: the one that agrees, or else the likeliest.
pub fn Test.best_reading(self) -> Recomputed {
  if @verdict() is :agrees(reading) { reading } else { @recomputed(@allowed_tails()[0]) }
}

// Whether an undeclared one-tailed test would account for the printed p-value.
pub fn Test.would_agree_one_tailed(self) -> Bool {
  reported = @p else return false
  @design.has_direction() and @recomputed(:predicted).p.overlaps(reported.probabilities())
}

// Whether the printed p-value is the one from before adjusting.
pub fn Test.would_agree_unadjusted(self) -> Bool {
  Test { ..self, origin: :unadjusted }.verdict() is :agrees(_)
}

const usual_threshold = 0.05

// Whether the printed and recomputed p-values lie wholly on opposite sides of .05.
pub fn Test.crosses_threshold(self) -> Bool {
  reported = @p else return false
  (printed, recomputed) = (reported.probabilities(), @best_reading().p)
  not printed.is_empty()
    and (are_either_side(printed, recomputed) or are_either_side(recomputed, printed))
}

fn are_either_side(lower: Range, upper: Range) -> Bool {
  lower.high <= usual_threshold <= upper.low
}
