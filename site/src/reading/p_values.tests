// A statistic has to get its own p-value or none, however the things around it are joined on. In
// these sentences its own is always .036.
import ../helpers { statuses_in }
import ./passage { find_results }

const statistics: List<Text> = [
  "t(28) = 2.20", "F(1, 28) = 4.84", "F(2, 57) = 3.53", "χ²(2) = 6.65",
]

const joiners: List<Text> = [", ", "; ", " and ", ", and ", " & ", " or ", " vs. ", " to "]

// The p-value that's given to the last test.
fn paired_in(passage: Str) -> Text? {
  last = try find_results(passage).last_where(found => found.subject is :test(_))
  :test(reported) = last.subject else panic("it's a test")
  reported.p?.number.text
}

// Those in which the test is given some other number.
fn mispaired(passages: [Text]) -> List<Text> {
  passages.filter(passage => paired_in(passage) is some(p) and p != ".036")
}

test "an effect size doesn't part a statistic from its p-value, however its subscript is pasted" {
  statistic = statistics[each(0..statistics.size)]
  for letter in ["η", "ω", "ε", "g", "n", "eta", "partial η", "\u{f068}"] {
    for ending in ["2p", "²p", "² p", "2\np", "^2p", "²_p", "^2_p", " squared p"] {
      for p in [", p = .036", "; p = .036", " (p = .036)"] {
        passage = "{statistic}, {letter}{ending} = .15{p}"
        expect (passage, paired_in(passage) else "none") == (passage, ".036")
      }
    }
  }
}

test "a statistic isn't given the p-value of another one that follows it" {
  statistic = statistics[each(0..statistics.size)]
  for other in ["3.10", "−3.10", "12", "z = 3.10", "r = .31"] {
    expect mispaired(joiners.map(joiner => "{statistic}{joiner}{other}, p = .004")) == []
  }

  for other in ["b = .31", "β = .31", "W = 120"] {
    new_clauses = ["; ", " and ", ", and ", ", R² = .24, with "]
    expect mispaired(new_clauses.map(joiner => "{statistic}{joiner}{other}, p = .004")) == []
  }
}

test "a coefficient shares its p-value only with a test of one thing" {
  for name in ["b", "β"] {
    expect statistics.map(statistic => paired_in("{statistic}, {name} = .31, p = .036") is not none)
      == [true, true, false, false]
  }

  expect statistics.map(statistic => paired_in("{statistic}, w = .31, p = .036") is not none)
    == [false, false, false, true]
}

test "the last of two statistics isn't given the first of their p-values" {
  statistic = statistics[each(0..statistics.size)]
  for own in [".036", "0.036", "p = .036", "< .05"] {
    expect mispaired(joiners.map(joiner => "t(30) = 3.10 and {statistic}, p = .004{joiner}{own}"))
      == []
  }
}

test "a table's key isn't a p-value, and nor is half of an interval, but a starred one is" {
  statistic = statistics[each(0..statistics.size)]
  others = ["\n* p < .05", "\n**p < .01", "*\n† p < .10", " (.01 < p < .05)"]
  expect mispaired(others.map(other => "{statistic}{other}")) == []
  for own in [", *p = .036", ",\n*p = .036", "*, p = .036"] {
    expect paired_in("{statistic}{own}") == ".036"
  }
}

test "an average after a statistic is listed, and an effect size's error isn't one" {
  statistic = statistics[each(0..statistics.size)]
  for joiner in joiners + [" (", " [", ": ", ", d = 0.81 ("] {
    results = find_results("{statistic}{joiner}3.47 ± 1.20, p = .036")
    expect (joiner, results.count(found => found.subject is :average(_))) == (joiner, 1)
  }

  expect paired_in("{statistic}, d = 0.81 ± 0.20, p = .036") == ".036"
}

test "a sound test isn't flagged for a number that belongs to something else" {
  passage = each(
    "F(1, 28) = 4.84, η²_p = .15 (p = .036).",
    "F(2, 57) = 9.16, R² = .24, β = .31, p = .012.",
    "F(2, 57) = 1.16\n* p < .05, ** p < .01",
    "t(28) = 2.20 to 3.10, p = .004",
    "t(28) = 2.20 vs. t(30) = 3.10, p = .036 vs. .004",
  )
  expect not statuses_in(passage).has(:flagged)
}

test "an average between a statistic and its p-value is listed" {
  expect statuses_in("t(28) = 2.20 (3.47 ± 1.20), p = .036").has(:waiting)
}
