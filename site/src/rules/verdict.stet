// Decides whether a reported test is flagged.
import ./printed { Reported }
import ./range { Range }
import ./significance { Design, Recomputed, Tails, first_agreeing }

// What the passage says about a test's tails. It's `either` if the passage mentions one-tailed
// tests without saying that this is one.
pub type Sidedness = two | one | either

pub data Test {
  design: Design,
  statistic: Reported,
  p: Reported?,
  sidedness: Sidedness = :two,
  // A p-value that was adjusted, as by Bonferroni's method, no longer follows from its statistic.
  may_be_adjusted: Bool = false,
}

pub type Verdict = agrees(Recomputed) | disagrees | no_p_value | adjusted

pub fn Test.recomputed(self, tails: Tails) -> Recomputed {
  Recomputed { tails, p: tails.share_of(@design.p_values(@statistic.sizes())) }
}

// The ways of counting the tails that the passage allows, with the likeliest first.
pub fn Test.allowed_tails(self) -> List<Tails> {
  if @sidedness == :two or not @design.has_direction() { return [:usual] }

  // "One-tailed" is also said of the usual F or chi-square test, which counts one tail of its
  // curve.
  if @sidedness == :one and @design is :t(_) { return [:predicted, :opposite] }
  [:usual, :predicted, :opposite]
}

pub fn Test.readings(self) -> List<Recomputed> { @allowed_tails().map(tails => @recomputed(tails)) }

pub fn Test.verdict(self) -> Verdict {
  // A test is flagged only if no p-value fits both its statistic and what was printed.
  claim if result is :disagrees {
    @p is some(printed) and every reading in @readings() {
      every p: F64 { not (reading.p.has(p) and printed.probabilities().has(p)) }
    }
  }

  claim (result is :agrees(_))
    == (@p is some(printed)
      and @readings().any(reading => reading.p.overlaps(printed.probabilities())))
  claim (result is :no_p_value) == (@p is none)
  claim if @may_be_adjusted { result is not :disagrees } else { result is not :adjusted }

  reported = @p else return :no_p_value
  if first_agreeing(@readings(), reported.probabilities()) is some(found) { return :agrees(found) }
  if @may_be_adjusted { :adjusted } else { :disagrees }
}

// The reading to show: the one that agrees, or else the likeliest.
pub fn Test.best_reading(self) -> Recomputed {
  if @verdict() is :agrees(reading) { reading } else { @recomputed(@allowed_tails()[0]) }
}

// Whether an undeclared one-tailed test would account for the printed p-value.
pub fn Test.would_agree_one_tailed(self) -> Bool {
  reported = @p else return false
  @design.has_direction() and @recomputed(:predicted).p.overlaps(reported.probabilities())
}

const usual_threshold = 0.05

// Whether the printed and recomputed p-values lie wholly on opposite sides of .05.
pub fn Test.crosses_threshold(self) -> Bool {
  reported = @p else return false
  (printed, recomputed) = (reported.probabilities(), @best_reading().p)
  not printed.is_empty()
    and (are_either_side(printed, recomputed) or are_either_side(recomputed, printed))
}

fn are_either_side(lower: Range, upper: Range) -> Bool {
  lower.high <= usual_threshold <= upper.low
}
