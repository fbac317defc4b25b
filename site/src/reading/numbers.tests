fn parts(text: Str) -> (Int, Int)? {
  parse(text).map(number => (Int(number.digits), Int(number.exponent)))
}

expect parts("2.20") == (220, -2)
expect parts("-.036") == (-36, -3)
expect parts("1,234.5") == (12345, -1)
expect parts("1.20e-05") == (120, -7)

test "a doubtful or enormous number is refused" {
  expect parse(
    each(
      "2,20",
      "0,036",
      "1.2.3",
      ".03,12",
      "1234,567",
      "1e100",
      "1e-99999",
      "123456789012345678901",
    )
  ) is none
}
