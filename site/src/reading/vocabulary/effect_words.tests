import ../../helpers { statuses_in }
import ../../review { Status }

test "no word for an effect size is in two rows" {
  words = rows.flat_map(row => row.0.words().list())
  expect Set.of(words).size == words.size
}

test "a “dav” is a test's effect size after its p-value, but parts the two if it's before" {
  expect statuses_in("Recall rose, t(28) = 2.20, d = 0.40, p = .036.") == [Status.consistent]
  expect statuses_in("Recall rose, t(28) = 2.20, dav = 0.40, p = .036.")
    == [Status.unchecked, :unchecked]
  expect statuses_in("Recall rose, t(28) = 2.20, p = .036, dav = 0.40, one-tailed.")
    == [Status.flagged]
}
