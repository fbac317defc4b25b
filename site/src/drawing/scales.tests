import ../reading/passage { find_results }
import ../wording/working { test_steps }
import ./curve { curve_for }

test "extreme results can be explained and drawn" {
  for heading in ["t(1)", "t(10000000)", "F(1.1, 1e7)", "χ2(1)", "χ2(9999999.5)"] {
    for statistic in ["= 0", "= 1e99", "= 1e-9999", "< 1", "> 38.5", "= 2.2000000000000001"] {
      for p in [
        "= 0",
        "= 1",
        "≥ 1",
        "≤ 0",
        "> 0",
        "< 1e99",
        "= 1e-9999",
        "= 3e-290",
        "= .99999999999999999",
      ] {
        :test(reported) =
          find_results("{heading} {statistic}, p {p}")[0].subject else panic("not a test")
        expect test_steps(reported).all(step => not step.value.contains("NaN"))
        if curve_for(reported) is some(drawn) {
          expect drawn.outline.all(point => point.y.is_finite())
        }

        if comparison(reported) is some(drawn) {
          expect drawn.recomputed.width >= 0.0
            and drawn.printed.width >= 0.0
            and not drawn.ticks.is_empty()
        }
      }
    }
  }
}
