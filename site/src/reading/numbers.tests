import unicode
import ../helpers { statuses_in }
import ../review { Status }
import ./passage { find_results }

fn parts(text: Str) -> (Int, Int)? {
  parse(text).map(number => (Int(number.digits), Int(number.exponent)))
}

expect parts("2.20") == (220, -2)
expect parts("-.036") == (-36, -3)
expect parts("1,234.5") == (12345, -1)
expect parts("1.20e-05") == (120, -7)

test "a doubtful or enormous number is refused" {
  expect parse(
    each(
      "2,20",
      "0,036",
      "1.2.3",
      ".03,12",
      "1234,567",
      "1e100",
      "1e-99999",
      "123456789012345678901",
    )
  ) is none
}

type Millionths = Int where -5_000_000_000 <= it <= 5_000_000_000
type FewPlaces = Int where 0 <= it <= 5

test "a number stands for the value that it was rounded from, and for none over a unit from that" (
  millionths: Millionths,
  places: FewPlaces,
) {
  (value, unit) = (F64(millionths) / 1e6, F64.from_decimal(1, -places))
  plain = value.to_fixed(places)
  for text in [plain, plain.with_commas(), "{(value / unit).to_fixed(0)}e-{places}"] {
    number = parse(text) else panic("{text} wasn't read")
    expect number.rounding().has(value)
    expect not number.rounding().has(value + 1.01 * unit)
    expect not number.rounding().has(value - 1.01 * unit)
  }
}

test "a number that pasting has damaged is neither flagged nor passed" {
  passage = each(
    "t(28) = 2.20, p = 3.6 · 10−2",
    "t(28) = 2.20, p = 3.6 E-02",
    "χ2(1) = 1’234.5, p < .001",
    "t(28) ¼ 2:70, p ¼ 0:92",
    "t(28) = 0.50, p < 05",
  )
  expect statuses_in(passage) == [Status.unchecked]
}

// Every ASCII, Latin-1, punctuation or mathematical character that isn't a letter, a digit or one
// with a meaning of its own beside a number.
fn stray_marks() -> List<Char> {
  var marks = List<Char>()
  for (first, last) in [(0x21, 0xff), (0x2b9, 0x2ff), (0x2000, 0x206f), (0x2200, 0x22ff)] {
    for code in first..=last {
      c = Char.of(u32(code)) else panic("these are all characters")
      if not unicode.is_letter(c) and not c.is_digit() and not ",;()[]<=>≤≥≦≧¼±".chars.has(c) {
        marks.push(c)
      }
    }
  }

  marks
}

// The values that the page would check, in the passage's order.
fn values_in(passage: Str) -> List<F64> {
  find_results(passage).flat_map(found => match found.subject {
    :test(reported) => [reported.statistic.number.value(), reported.p?.number.value() else 0.0]
    :average(average) => [F64.from_decimal(average.mean.units, -average.mean.places)]
    :unreadable(_) => List<F64>()
  })
}

test "whatever stands for a point or a times sign, a number is read in full or not at all" {
  (form, values) = each(
    ("t(28) = 2#70, p = .012", [2.7, 0.012][..]),
    ("t(28) = 2.70, p = 0#012", [2.7, 0.012][..]),
    ("t(28) = 2.70, p = #012", [2.7, 0.012][..]),
    ("t(28) = 2.70, p = 1.2#10−2", [2.7, 0.012][..]),
    ("t(28) = 2.70, p = 1.2 # 10⁻²", [2.7, 0.012][..]),
    ("t(28) = 2.70, p = 1.2 # 10^-2", [2.7, 0.012][..]),
    ("t(28) = 2.70, p = 1.2 # 10 −2", [2.7, 0.012][..]),
    ("M = 3#47", [3.47][..]),
  )
  passages = stray_marks().map(mark => form.replace("#", "{mark}"))
  expect passages.filter(passage => values_in(passage) is [_, ..] and values_in(passage) != values)
    == []
}

test "a decimal comma before three digits isn't taken to mark thousands" {
  passage =
    each("t(28) = 2,201, p = .036", "F(1,450, 40,600) = 5.20, p = .017", "M = 3,471, n = 28")
  expect statuses_in(passage) == [Status.unchecked]
}

type Whole = Int where 0 <= it <= 1_200
type SomePlaces = Int where 1 <= it <= 5

test "a number with a decimal comma is listed and isn't checked, whatever its places" (
  whole: Whole,
  fraction: u16,
  places: SomePlaces,
) {
  number = "{whole},{Int(fraction).zero_pad(5)[..places]}"
  forms = [
    "t(28) = #, p = .036", "F(1, 28) < #", "χ² = #, df = 2, p < .05", "t(#) = 2.20",
    "F(#, 40.6) = 5.20", "M = #", "The mean was #.", "Ms = # and #", "It was # (SD = 1.20).",
  ]
  for form in forms {
    results = find_results(form.replace("#", number))
    expect (form, results.size) == (form, form.bytes.count(c => c == '#'))
    expect (form, results.all(found => found.subject is :unreadable(_))) == (form, true)
  }
}

test "a comma still marks thousands in a count, or in a number that has a point" {
  expect values_in("F(1, 1,234) = 1,004.1, p < .001; χ²(1, N = 1,234) = 1,000,000, p < .001")
    == [1004.1, 0.001, 1e6, 0.001]
}
