fn parts(text: Str) -> (Int, Int)? {
  parse(text).map(number => (Int(number.digits), Int(number.exponent)))
}

expect parts("2.20") == (220, -2)
expect parts("-.036") == (-36, -3)
expect parts("1,234.5") == (12345, -1)
expect parts("1.20e-05") == (120, -7)

test "a doubtful or enormous number is refused" {
  expect parse(
    each(
      "2,20",
      "0,036",
      "1.2.3",
      ".03,12",
      "1234,567",
      "1e100",
      "1e-99999",
      "123456789012345678901",
    )
  ) is none
}

type Millionths = Int where -5_000_000_000 <= it <= 5_000_000_000
type FewPlaces = Int where 0 <= it <= 5

test "a number stands for the value that it was rounded from, and for none over a unit from that" (
  millionths: Millionths,
  places: FewPlaces,
) {
  (value, unit) = (F64(millionths) / 1e6, F64.from_decimal(1, -places))
  plain = value.to_fixed(places)
  for text in [plain, plain.with_commas(), "{(value / unit).to_fixed(0)}e-{places}"] {
    number = parse(text) else panic("{text} wasn't read")
    expect number.rounding().has(value)
    expect not number.rounding().has(value + 1.01 * unit)
    expect not number.rounding().has(value - 1.01 * unit)
  }
}
