// What the reader finds in a passage.
import ../rules/averages { Mean, SampleSize }
import ../rules/verdict { Test }
import ./tokens { Span }

// Why something that looks like a result can't be checked.
pub type Obstacle =
  | no_df
  | unclear_df
  | unclear_number
  | negative
  | summary
  | other_test
  | lone_p
  | unknown_form
  | percentage
  | too_many_digits

// A sample size that the passage states, and the words that state it.
pub data StatedSize { sample_size: SampleSize, span: Span }

pub data Average {
  mean: Mean,
  text: Text,
  // The size that's printed with the average, or else the reader's guess.
  sample: StatedSize? = none,
  // It has no size of its own, and the passage states several different ones.
  has_rival_sizes: Bool = false,
  // It's an age, or has a unit of measurement.
  is_measurement: Bool = false,
}

pub type Subject = test(Test) | average(Average) | unreadable(Obstacle)

pub data Found { span: Span, sentence: Span, subject: Subject }
