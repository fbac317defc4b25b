import ./passage { find_results }

fn tests_in(passage: Str) -> List<Test> {
  find_results(passage)
    .filter_map(found => if found.subject is :test(reported) { some(reported) } else { none })
}

fn sides(passage: Str) -> List<Sidedness> { tests_in(passage).map(reported => reported.sidedness) }

const halved = "t(28) = 2.20, p = .018"

test "a one-tailed label belongs to its own test" {
  expect sides("It rose, {halved} (one-tailed). It fell, {halved}.") == [Sidedness.one, :two]
  expect sides("It rose, t(28) = 2.20, one-sided p = .018.") == [Sidedness.one]
  expect sides("It rose, {halved}, and fell, {halved}, 1-tailed.") == [Sidedness.either, :one]
}

test "a general remark lets any test be one-tailed" {
  expect sides("It rose, {halved}. Planned tests were one-tailed.") == [Sidedness.either]
  expect sides("It rose in one group, {halved}, two-tailed and non-directional.") == [Sidedness.two]
}

test "a p-value that may be adjusted is left unchecked, and not flagged" {
  expect tests_in("t(28) = 2.20, p = .11 (Holm).")[0].verdict() is :adjusted
  expect tests_in("t(28) = 2.20, padj = .11.")[0].verdict() is :adjusted
  expect tests_in("In Stockholm, t(28) = 2.20, p = .11, uncorrected.")[0].verdict() is :disagrees
}

// With 5.4 degrees of freedom p is .0273, and with exactly 5 it's .0301.
test "whole degrees of freedom are exact, unless the passage says that they were estimated" {
  expect tests_in("t(5) = 3.00, p = .027.")[0].verdict() is :disagrees
  expect tests_in("We used Welch’s test. It rose, t(5) = 3.00, p = .027.")[0].verdict()
    is :agrees(_)
  expect tests_in("We used Welch’s test. It rose, t(5) = 3.00, p = .020.")[0].verdict()
    is :disagrees
}
