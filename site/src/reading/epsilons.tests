import ./passage { find_results }

// The ε of each test, where TEST stands for an F test.
fn found_in(form: Str) -> List<Text> {
  find_results(form.replace("TEST", "F(2, 78) = 4.10, p = .035"))
    .filter_map(found => if found.subject is :test(reported) {
      some(reported.printed_epsilon else "")
    } else {
      none
    })
}

test "a sentence's only F test gets its only ε" {
  form = each(
    "TEST, ε = .70.",
    "F(2, 78) = 4.10, ε = .70, p = .035",
    "TEST, corrected by the usual method (epsilon = .70).",
    "Mauchly’s W = .57, p = .01, so we corrected them (εGG = .70), TEST.",
  )
  expect found_in(form) == [".70"]
  expect found_in("Mauchly’s χ²(2) = 9.1, p = .01, ε = .70, so TEST.") == ["", ".70"]
}

test "each of several tests gets its own ε" {
  own = each(
    "TEST, ε = E",
    "(TEST; ε = E)",
    "TEST, η²p = .10 (Greenhouse–Geisser ε = E)",
    "F(2, 78) = 4.10, ε = E, p = .035",
  )
  (first, second) = (own.replace("= E", "= .70"), own.replace("= E", "= 0.8"))
  expect found_in("A varied, {first}, and so did B, {second}.") == [".70", "0.8"]
  expect found_in("A varied, TEST, and so did B, {second}.") == ["", "0.8"]
  expect found_in("A varied, {first}, and so did B, TEST.") == [".70", ""]
}

test "no test gets an ε that may be another's, or that's something else" {
  form = each(
    "A varied, TEST, and with ε = .80, so did B, TEST.",
    "A varied, TEST, as did B (ε = .80), TEST.",
    "ε = .70, TEST; ε = .80, TEST.",
    "A varied, TEST, as did B, F(2, 7B) = 3.1, p = .07, ε = .80.",
    "We found ε = .70. A varied, TEST.",
    "TEST, ε² = .10",
    "TEST, ε < .75",
    "TEST, ε = 0,70",
  )
  expect found_in(form).join("") == ""
}
