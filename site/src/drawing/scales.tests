import ../choices { Choice, Method }
import ../reading/passage { find_results }
import ../wording/working { test_steps }
import ./curve { curve_for }

test "extreme results can be explained and drawn" {
  for heading in ["t(1)", "t(10000000)", "F(1.1, 1e7)", "χ2(1)", "χ2(9999999.5)"] {
    for statistic in ["= 0", "= 1e99", "= 1e-9999", "< 1", "> 38.5", "= 2.2000000000000001"] {
      for p in [
        "= 0",
        "= 1",
        "≥ 1",
        "≤ 0",
        "> 0",
        "< 1e99",
        "= 1e-9999",
        "= 3e-290",
        "= .99999999999999999",
      ] {
        :test(reported) =
          find_results("{heading} {statistic}, p {p}")[0].subject else panic("not a test")
        expect test_steps(reported).all(step => not step.value.contains("NaN"))
        if curve_for(reported) is some(drawn) {
          expect drawn.outline.all(point => point.y.is_finite())
        }

        if comparison(reported) is some(drawn) {
          expect drawn.recomputed.width >= 0.0
            and drawn.printed.width >= 0.0
            and not drawn.ticks.is_empty()
        }
      }
    }
  }
}

test "extreme results can be explained and drawn under any adjustment" {
  choice = each(
    Choice { method: :bonferroni, comparisons: "100000000000000000" },
    Choice { method: :sidak, comparisons: "1000", tails: :one },
    Choice { method: :up_to_bonferroni },
    Choice { method: :sphericity, epsilon: "1" },
    Choice { method: :sphericity, epsilon: "0" },
    Choice { tails: :one },
  )
  for heading in ["t(1)", "F(2, 1)", "F(10000000, 10000000)"] {
    for statistic in ["= 0", "= 1e99", "< 1", "= 1.0001"] {
      for p in ["= 0", "≥ 1", "= 3e-290", "= .99999999999999999"] {
        :test(read) =
          find_results("{heading} {statistic}, p {p}")[0].subject else panic("not a test")
        reported = choice.applied_to(read)
        expect test_steps(reported).all(step => not step.value.contains("NaN"))
        if comparison(reported) is some(drawn) {
          expect drawn.recomputed.width >= 0.0 and not drawn.ticks.is_empty()
        }
      }
    }
  }
}

test "the drawing uses the adjusted range, and there's none without one" {
  :test(read) = find_results("t(28) = 2.20, p = .036")[0].subject else panic("not a test")
  drawn = comparison(Choice { method: :bonferroni, comparisons: "3" }.applied_to(read))
    else panic("it has a range")
  expect drawn.recomputed.left > 75.0 and drawn.printed.left < 25.0
  expect comparison(Choice { method: each(Method.bonferroni, Method.another_way) }.applied_to(read))
    is none
}
