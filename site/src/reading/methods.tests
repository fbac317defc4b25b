import ../helpers { tests_in }

// With 5.4 degrees of freedom p is .0273, and with exactly 5 it's .0301.
test "whole degrees of freedom are exact, unless the passage says that they were estimated" {
  expect tests_in("t(5) = 3.00, p = .027.")[0].verdict() is :disagrees
  expect tests_in("We used Welch’s test. It rose, t(5) = 3.00, p = .027.")[0].verdict()
    is :agrees(_)
  expect tests_in("We used Welch’s test. It rose, t(5) = 3.00, p = .020.")[0].verdict()
    is :disagrees
}

fn rounded_dfs(passage: Str) -> List<Bool> {
  tests_in(passage).flat_map(reported => match reported.design {
    :t(df) | :chi_square(df) => [df.is_rounded]
    :f(effect, error) => [effect.is_rounded, error.is_rounded]
  })
}

test "each method rounds just the degrees of freedom that it estimates, wherever it's named" {
  results = "It rose, t(5) = 3, F(2, 9) = 3, χ²(2) = 3."
  expect rounded_dfs(results) == [false, false, false, false]
  for name in ["Welch", "Satterthwaite", "Kenward–Roger", "unequal variance", "unequal variances"] {
    expect rounded_dfs("{results} See {name}.") == [true, false, true, false]
  }

  for name in ["Greenhouse–Geisser", "Huynh-Feldt"] {
    expect rounded_dfs("See {name}. {results}") == [false, true, true, false]
  }
}
