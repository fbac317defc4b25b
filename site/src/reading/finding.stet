// What the reader finds in a passage.
import ../rules/verdict { Test }
import ./tokens { Span }

// Why something that looks like a result can't be checked.
pub type Obstacle = no_df | unclear_df | unclear_number | negative | summary | other_test | lone_p

pub type Subject = test(Test) | unreadable(Obstacle)

pub data Found { span: Span, subject: Subject }
