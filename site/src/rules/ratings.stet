// Decides whether an average is flagged, given what the user has said about its ratings.
import json { Json }
import ./averages { Count, Items, Mean, SampleSize, fitting_totals, rounds_to }

pub type Ratings = unanswered | whole | not_whole

// `items` is how many ratings were averaged to give each person's score. `is_said_of_all` marks a
// Yes that was given for all the averages at once, and not in this one's own working.
// `has_typed_size` tells a size that the user typed from a suggestion that was kept.
pub data Answer {
  ratings: Ratings = :unanswered,
  sample_size: SampleSize? = none,
  items: Items?,
  is_said_of_all: Bool = false,
  has_typed_size: Bool = false,
}

// Saved answers have the sample size under this name.
pub Answer is Json { sample_size as "people" }

pub fn Answer.count(self) -> Count? { (try @sample_size) * (try @items) }

// Replaces whatever was said of the ratings, here or for all the averages, and keeps the numbers.
pub fn Answer.say(edit self, ratings: Ratings) {
  claim self == Answer { ..old self, ratings, is_said_of_all: false }

  @ratings = ratings
  @is_said_of_all = false
}

// Takes a sample size that the user has typed, which is none while it's blank or impossible.
pub fn Answer.type_size(edit self, sample_size: SampleSize?) {
  claim self == Answer { ..old self, sample_size, has_typed_size: true }

  @sample_size = sample_size
  @has_typed_size = true
}

pub type Verdict = unconfirmed | not_whole | needs_size | possible | impossible

pub fn verdict(mean: Mean, answer: Answer) -> Verdict {
  // An average is checked when, and only when, whole numbers are confirmed and the size is known.
  claim (result is :possible | :impossible)
    == (answer.ratings == :whole and answer.sample_size is not none and answer.items is not none)

  // It's then possible if any whole total gives it, and is otherwise flagged.
  claim if answer.ratings == :whole
      and answer.sample_size is some(sample_size)
      and answer.items is some(items) {
    (result == :impossible) == every total: Int { not rounds_to(total, sample_size * items, mean) }
  }

  if answer.ratings == :unanswered { return :unconfirmed }
  if answer.ratings == :not_whole { return :not_whole }
  count = answer.count() else return :needs_size
  totals = fitting_totals(mean, count)
  if totals.is_empty() { return :impossible }
  prove rounds_to(totals.first, count, mean)
  :possible
}
