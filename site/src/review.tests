import ./helpers { confirming_first, statuses_in }
import ./identities { results_in }
import ./rules/distributions { Distribution }

test "an impossible average waits until it's confirmed" {
  cats = "Cats scored well (M = 5.19, n = 28)."
  expect statuses_in(cats) == [Status.waiting]
  expect statuses_in(cats, notes: confirming_first(cats)) == [Status.flagged]
}

// Both are true of t = −2.47, whose one-tailed p-value is .99 if a rise was predicted.
test "a threshold that a negative t would meet isn't flagged" {
  passage = each("t(28) < 1.70, p = .99 (one-tailed)", "t(28) < 1, p = .02")
  expect statuses_in(passage) == [Status.unchecked]
}

test "an F that's said to be below zero isn't passed" {
  expect statuses_in("F(1, 28) < 0.00, p = .01") == [Status.unchecked]
}

const fragments: List<Text> = [
  "t", "F", "χ²", "M", "n", "p", "r", "df", "SD", "mean of", "and", "one-tailed", "Welch", "(", ")",
  ",", ";", ". ", " ", "\n", "=", "<", "−", "±", "0", "1", "28", "2.20", ".05", "1e99", "9999999",
  "t(28) = ", "F(1.5, 40) = ", ", p = ", "M = ", "n = ", " people",
]

test "any jumble of fragments gives results that are in order and have a status" (picks: List<u8>) {
  passage = picks.map(pick => fragments[pick % fragments.size]).join("")
  var end = 0
  for result in results_in(passage) {
    expect end <= result.span.start < result.span.end <= result.sentence.end <= passage.size
    expect result.subject is :test(_) or status_of(result, Notes {}) is :waiting | :unchecked
    end = result.span.end
  }
}

type SmallDf = Int where 1 <= it <= 500
type Thousandths = Int where 0 <= it <= 9_000
type FewPlaces = Int where 1 <= it <= 4

test "an honest test passes however it's rounded, and a p-value that's far off doesn't" (
  a: SmallDf,
  b: SmallDf,
  thousandths: Thousandths,
  places: FewPlaces,
  p_places: FewPlaces,
) {
  size = F64(thousandths) / 1000.0
  designs: List<(Text, Distribution)> = [
    ("t({a})", :t(F64(a))),
    ("F({a}, {b})", :f(F64(a), F64(b))),
    ("χ²({a})", :chi_square(F64(a))),
  ]
  for (heading, distribution) in designs {
    p = distribution.p_value(size)
    honest = "{heading} = {size.to_fixed(places)}, p = {p.to_fixed(p_places)}"
    mistaken = "{heading} = {size.to_fixed(4)}, p = {(p + 0.02).to_fixed(3)}"
    expect statuses_in("{honest}; {mistaken}") == [Status.consistent, :flagged]
  }
}
