import ./printed { Relation, printed }
import ./significance { Df }

fn df(count: Int) -> Df { Df { number: printed(count, 0), is_rounded: false } }

// t(28) = 2.20 allows p from .03584 to .03662.
fn t_test(relation: Relation, thousandths: Int) -> Test {
  Test {
    design: :t(df(28)),
    statistic: Reported { relation: :equal, number: printed(220, -2) },
    p: Reported { relation, number: printed(thousandths, -3) },
  }
}

test "a p-value that only the statistic's rounding can explain isn't flagged" {
  expect t_test(:equal, each(36, 37)).verdict() is :agrees(_)
  expect t_test(:equal, each(35, 38)).verdict() is :disagrees
}

test "a threshold agrees if any of the range is on its side" {
  expect t_test(each(Relation.below, Relation.above), 36).verdict() is :agrees(_)
  expect t_test(:below, 35).verdict() is :disagrees
  expect t_test(:above, 37).verdict() is :disagrees
}

test "half of the p-value agrees only where the passage allows one tail" {
  halved = t_test(:equal, 18)
  expect halved.verdict() is :disagrees and halved.would_agree_one_tailed()
  expect Test { ..halved, sidedness: each(Sidedness.one, Sidedness.either) }.best_reading().tails
    == :predicted
  expect Test { ..t_test(:equal, 982), sidedness: :one }.best_reading().tails == :opposite
  expect Test { ..t_test(:equal, 36), sidedness: :one }.verdict() is :disagrees
  expect Test { ..t_test(:equal, 36), sidedness: :either }.verdict() is :agrees(_)
}

test "a comparison of three groups has no one-tailed reading" {
  expect Test { ..t_test(:equal, 18), design: :f(df(2), df(28)), sidedness: :one }.allowed_tails()
    == [Tails.usual]
}

test "a difference that crosses .05 is told apart from one that doesn't" {
  expect t_test(:above, 50).crosses_threshold() and t_test(:equal, 63).crosses_threshold()
  expect not t_test(:equal, each(3, 50)).crosses_threshold()
}

fn tripled(thousandths: Int) -> Test {
  Test { ..t_test(:equal, thousandths), origin: :comparisons(:bonferroni(3)) }
}

// Three times the range is .1075 to .1099.
test "an adjusted test is compared with its adjusted range" {
  expect tripled(each(108, 110)).verdict() is :agrees(_)
  expect tripled(each(36, 107, 111)).verdict() is :disagrees
  expect tripled(36).would_agree_unadjusted() and not tripled(35).would_agree_unadjusted()
}

// Adjusting first would make the opposite tail .946.
test "tails are counted before adjusting" {
  expect Test { ..tripled(each(54, 1000)), sidedness: :one }.verdict() is :agrees(_)
  expect Test { ..tripled(each(18, 946)), sidedness: :one }.verdict() is :disagrees
}

test "what's said of .05 and of one tail goes by the adjusted range" {
  expect tripled(36).crosses_threshold() and not tripled(63).crosses_threshold()
  expect tripled(54).would_agree_one_tailed() and not tripled(18).would_agree_one_tailed()
}
