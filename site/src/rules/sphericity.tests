import ./areas { true_p }
import ./distributions { Distribution }
import ./printed { printed }

fn corrected(effect: Int, error: Int, epsilon: Printed) -> Sphericity {
  Sphericity {
    counts: Uncorrected { effect: printed(effect, 0), error: printed(error, 0) },
    epsilon,
  }
}

test "ε stands for its rounding, from 1 over the first degrees of freedom up to 1" {
  expect corrected(2, 78, printed(70, -2)).epsilons() == Range { low: 0.695, high: 0.705 }
  expect corrected(2, 78, printed(50, -2)).epsilons() == Range { low: 0.5, high: 0.505 }
  expect corrected(2, 78, printed(100, -2)).epsilons() == Range { low: 0.995, high: 1.0 }
  expect corrected(3, 78, printed(33, -2)).epsilons() == Range { low: 1.0 / 3.0, high: 0.335 }
  expect corrected(40, 80, printed(2, -2)).epsilons() == Range.only(0.025)
  expect corrected(2, 78, printed(each(-70, 0, 49, 101), -2)).epsilons().is_empty()
}

// The true ends come from mpmath. In the last three, the error's degrees of freedom fall below 1.
test "the range holds the true ends, and little more" {
  (sphericity, size, low, high) = each(
    (corrected(2, 78, printed(70, -2)), 4.1, 0.034392352, 0.035258145),
    (corrected(2, 78, printed(50, -2)), 4.1, 0.04920063, 0.049900931),
    (corrected(4, 2, printed(25, -2)), 9.0, 0.36351713, 0.36735756),
    (corrected(100, 1, printed(1, -2)), 9.0, 0.94665723, 0.95992259),
    (corrected(10_000_000, 1, printed(1, -7)), 9.0, 0.99999859, 0.99999901),
  )
  p = sphericity.p_values(Range { low: size - 0.005, high: size + 0.005 })
  expect 0.999 < p.low / low <= 1.0 and 1.0 <= p.high / high < 1.001
}

type Levels = Int where 2 <= it <= 12
type Subjects = Int where 1 <= it <= 40
type Thousandths = Int where 0 <= it <= 1_000
type FewPlaces = Int where 1 <= it <= 3

test "the true p-value is in the range however ε was rounded, and the range is within 5%" (
  effect: Levels,
  subjects: Subjects,
  place_in_range: Thousandths,
  places: FewPlaces,
  size_hundredths: Thousandths,
) {
  (first, second, size) = (F64(effect), F64(effect * subjects), F64(size_hundredths) / 100.0)
  epsilon = 1.0 / first + (1.0 - 1.0 / first) * F64(place_in_range) / 1000.0
  scale = F64(Int(10).pow(places))
  units = (epsilon * scale).round()
  rounded = printed(units.to_int() else panic("ε is small"), -places)
  p = corrected(effect, effect * subjects, rounded).p_values(Range.only(size))

  ends = [max(1.0 / first, (units - 0.5) / scale), epsilon, min(1.0, (units + 0.5) / scale)]
  true_ones = ends.map(at => true_p(Distribution.f(at * first, at * second), size))
  expect true_ones.all(value => p.has(value))
  expect true_ones.any(value => value < 1.05 * p.low)
    and true_ones.any(value => p.high < 1.05 * value)
}
