import ./helpers { answering, statuses_in }
import ./identities { results_in }
import ./review { Status }
import ./wording/queries

fn status(
  passage: Str,
  method: Method,
  m: Str = "",
  epsilon: Str = "",
  tails: TailCount = :as_stated,
) -> Status {
  statuses_in(passage, notes: answering(passage, Choice {
    method,
    comparisons: m,
    epsilon,
    tails,
  }))[0]
}

test "each method for comparisons has its own range" {
  passage = "It rose, t(39) = 1.20, p = .556."
  expect status(passage, each(Method.sidak, Method.up_to_bonferroni), m: "3") == :consistent
  expect status(passage, each(Method.bonferroni, Method.unadjusted), m: "3") == :flagged
  expect status("It rose, t(100) = 12.00, p = 1.3e-20.", :sidak, m: "3") == :consistent
}

test "an answer outranks a correction in the test's own sentence" {
  passage = "It rose, t(28) = 1.20, p = .001, Bonferroni corrected."
  expect status(passage, :as_stated) == :unchecked
  expect status(passage, each(Method.up_to_bonferroni, Method.unadjusted)) == :flagged
  expect status(passage, :another_way) == :unchecked
}

test "a p-value that was obtained in another way is unchecked, even if it would agree" {
  expect status("t(28) = 2.20, p = .036", :another_way) == :unchecked
}

test "m has to be a whole number from 1 up, and only Holm’s group can do without it" {
  passage = "t(28) = 2.20, p = 1.00"
  method = each(Method.bonferroni, Method.sidak, Method.up_to_bonferroni)
  for m in ["0", "2.5", "-3", "2,5", "many", "3 4"] {
    expect (m, status(passage, method, m: m)) == (m, Status.waiting)
  }

  for m in [" 500 ", "1,000", "5000000000"] { expect status(passage, method, m: m) == :consistent }
  expect status(passage, method, m: "1") == :flagged
  expect status(passage, method, m: " ")
    == if method == :up_to_bonferroni { :consistent } else { :waiting }
}

const liking =
  "Greenhouse–Geisser corrections were used. Liking varied, F(2, 78) = 4.10, p = .035, ε = .70."

test "a sphericity correction needs a possible ε" {
  expect status(liking, :as_stated) == :unchecked
  expect status(liking, :sphericity, epsilon: ".70") == :consistent
  expect status(liking, :sphericity, epsilon: ".90") == :flagged
  expect status(liking, :sphericity, epsilon: each("", ".40", "1.20", "−.70", "0,70")) == :waiting
}

// With ε = .65, p is .038.
test "ε is as exact as its digits" {
  expect status(liking.replace(".035", ".038"), :sphericity, epsilon: ".7") == :consistent
  expect status(liking.replace(".035", ".038"), :sphericity, epsilon: ".70") == :flagged
}

test "chosen tails outrank the passage, and are only for a t test" {
  directional = "It rose, t(28) = 2.20, p = .054 (directional)."
  expect status(directional, :as_stated) == :flagged
  expect status(directional, :bonferroni, m: "3", tails: :one) == :consistent

  halved = each(
    "One-tailed tests were used for H1. It rose, t(28) = 2.20, p = .018.",
    "It rose, t(28) = 2.20, p = .018 (one-tailed).",
  )
  expect status(halved, :as_stated) == :consistent
  expect status(halved, :as_stated, tails: :two) == :flagged
  expect status("t(28) = 2.20, p = .018, two-tailed", :as_stated, tails: :one) == :consistent
  expect status("F(1, 28) = 4.84, p = .018", :as_stated, tails: :one) == :flagged
}

test "a threshold that a negative t would meet isn't flagged under any answer" {
  expect status("t(28) < 1, p = .02", each(Method.unadjusted, Method.bonferroni), m: "3")
    == :unchecked
}

test "a “pholm” is checked once its method is given" {
  passage = "It rose, t(28) = 2.20, pholm = .072."
  expect statuses_in(passage) == [Status.unchecked]
  expect status(passage, :up_to_bonferroni, m: "3") == :consistent
  expect statuses_in("It rose, t(28) = 2.20, p = .036, pbonf = .109.")
    == [Status.consistent, :unchecked]
}

test "a test that's waiting has no query, and one obtained another way has one only on request" {
  passage = "t(28) = 2.20, p = .003"
  (method, count) = each((Method.bonferroni, 0), (Method.another_way, 1))
  var notes = answering(passage, Choice { method })
  expect queries.wanted(results_in(passage), notes, passage).is_empty()
  notes.is_queried[results_in(passage)[0].identity] = true
  expect queries.wanted(results_in(passage), notes, passage).size == count
}
