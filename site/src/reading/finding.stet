// What the reader finds in a passage.
import ../rules/averages { Mean, SampleSize }
import ../rules/verdict { Test }
import ./tokens { Span }

// Why something that looks like a result can't be checked.
pub type Obstacle =
  | no_df
  | unclear_df
  | unclear_number
  | negative
  | several_tests
  | other_test
  | lone_p
  | unknown_form
  | percentage
  | too_many_digits

// A sample size that the passage states, and the words that state it.
pub data StatedSize { sample_size: SampleSize, span: Span }

// The sample size that's offered for an average. A guess is none if no size is stated in or before
// its sentence.
pub type Suggestion =
  // It's printed with the average.
  | own(StatedSize)
  // The average has no size of its own, and the passage states one at most.
  | guess(StatedSize?)
  // It has none of its own, and the passage states several different ones.
  | guess_among_several(StatedSize?)

pub fn Suggestion.stated(self) -> StatedSize? {
  match self {
    :own(stated) => stated
    :guess(stated) | :guess_among_several(stated) => stated
  }
}

pub data Average {
  mean: Mean,
  text: Text,
  suggestion: Suggestion = :guess(none),
  // It's an age, or has a unit of measurement.
  is_measurement: Bool = false,
}

pub fn Average.suggested_size(self) -> SampleSize? { @suggestion.stated()?.sample_size }

pub type Subject = test(Test) | average(Average) | unreadable(Obstacle)

pub data Found { span: Span, sentence: Span, subject: Subject }
