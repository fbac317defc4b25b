import ./passage { find_results }

fn quoted(words: Str) -> List<Text> {
  :test(reported) =
    find_results("It rose, t(28) = 2.20, p = .11. {words}")[0].subject else panic("not a test")
  reported.named_corrections
}

test "a correction is quoted whole, and as it was printed" {
  name = each(
    "Bonferroni",
    "TUKEY",
    "Šidák",
    "FDR",
    "Greenhouse–Geisser",
    "Huynh Feldt",
    "Benjamini-Hochberg",
    "Games–Howell",
    "Monte Carlo",
    "false discovery",
    "family-wise",
    "multiple comparisons",
    "pholm",
    "corrected",
  )
  expect quoted("We used {name} here.") == [name] and quoted(name) == [name]
}

test "each method is quoted once, and a vague word only if there's no method" {
  expect quoted("Corrected by Bonferroni, by Tukey’s method, or by a BONFERRONI correction.")
    == ["Bonferroni", "Tukey"]
  expect quoted("We corrected for multiple\ntests.") == ["corrected", "multiple tests"]
  expect quoted("Welch’s one-tailed test of adjusted means was uncorrected.").is_empty()
}

test "a name that was broken, or is spelled in two ways, is quoted whole and once" {
  expect quoted("We used Bonfer-\nroni tests, and Bonferroni again.") == ["Bonferroni"]
  expect quoted("We used Šídák, or Sidak, as adjusted for three tests.") == ["Šídák"]
  expect quoted("They were GG-adjusted, with ϵ = .70.") == ["GG-adjusted"]
}
