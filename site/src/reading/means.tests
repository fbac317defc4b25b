import ./passage { find_results }

// Each average that's found, with the sample size that's suggested for it.
fn averages_in(passage: Str) -> List<Text> {
  find_results(passage).map(found => match found.subject {
    :average(average) =>
      "{average.text}{average.sample.map(sample => " of {sample.people}") else ""}"
    :unreadable(obstacle) => "{obstacle.name}"
    :test(_) => "test"
  })
}

test "an average is read in each of its usual forms" {
  passage = each(
    "(M = 3.47, SD = 1.20)",
    "M1=3.47",
    "x̄ = 3.47",
    "M (SD) = 3.47 (1.20)",
    "The mean (SD) score was 3.47 (1.20)",
    "mean score 3.47",
    "Mage = 3.47 years, SD = 1",
    "Mcontrol = 3.47, SD = 1.20",
    "M control = 3.47",
    "(mean = 3.47)",
    "(mean 3.47)",
    "The mean rating in the first group was 3.47.",
    "Ratings averaged 3.47.",
    "It was rated 3.47 (SD = 1.20).",
    "It was 3.47 ± 1.20.",
  )
  expect averages_in(passage) == ["3.47"]
}

test "the sign and the places are kept" {
  :average(average) = find_results("M = −0.50")[0].subject else panic("not an average")
  expect average.mean == Mean { units: -50, places: 2 }
}

test "other summaries aren't taken for averages" {
  passage = each(
    "Mdn = 3.5, SD = 1.2",
    "MSE = 3.47",
    "a mean difference of 0.45",
    "the mean of 12 items",
    "months = 3.5",
  )
  expect averages_in(passage).is_empty()
}

expect averages_in("Ms = 3.47 vs. 4.12") == ["3.47", "4.12"]
expect averages_in("The means were 3.47 and 4.12.") == ["3.47", "4.12"]

test "a list of averages ends where their standard deviations begin" {
  expect averages_in("Ms = 3.47, 4.12, 4.53, and 5.01, SDs = 1.10, 1.20, 1.25, and 1.30")
    == ["3.47", "4.12", "4.53", "5.01"]
}

expect averages_in("M = 3,47; M = 45.2%; M = 3.1415926")
  == ["unclear_number", "percentage", "too_many_digits"]

test "each average is offered the size of its own group" {
  passage = each(
    "Cats (M = 3.4, SD = 1.1, n = 20) beat dogs (M = 2.9, SD = 1.2, n = 22).",
    "Cats beat dogs (n = 20, M = 3.4; n = 22, M = 2.9).",
    "Cats beat dogs, M = 3.4, n = 20 and M = 2.9, n = 22.",
    "The 20 adults (M = 3.4) beat the 22 children (M = 2.9).",
    "Of all (N = 42), cats had a mean of 3.4 (n = 20), and dogs a mean of 2.9 (n = 22).",
    "We had 20 participants. They liked it (M = 3.4). Others didn’t (M = 2.9), N = 22.",
  )
  expect averages_in(passage) == ["3.4 of 20", "2.9 of 22"]
}

expect averages_in("M = 3.4, n = 0, n = 2.5") == ["3.4"]
