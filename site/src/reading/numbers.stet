// Reads the plainly spelled numbers that tokens hold.
import ../rules/printed { Digits, Exponent, Printed }

// Reads "2.20", ".036", "1,234.5" or "1.2e-5". A decimal comma is refused, and not guessed at.
pub fn parse(text: Str) -> Printed? {
  (mantissa, power) = text.cut('e')
  (whole, after_point) = mantissa.trim_prefix("-").trim_prefix("+").cut('.')
  if whole.has(',') and not is_in_thousands(whole) { return none }

  fraction = after_point else ""
  size = try "{whole.replace(",", "")}{fraction}".parse_digits(10)
  exponent = try Exponent.of(try (power else "0").to_int())
  Printed {
    digits: try Digits.of(if text.starts_with("-") { -size } else { size }),
    exponent: try Exponent.of(exponent - fraction.size),
    text: text.replace("-", "−"),
  }
}

// "2,201" may be two thousand or just over two, but "2,201.5" and "2,201,000" leave no doubt.
pub fn may_have_decimal_comma(text: Str) -> Bool {
  text.bytes.count(c => c == ',') == 1 and not text.has('.')
}

fn is_in_thousands(whole: Str) -> Bool {
  groups = whole.split(',').list()
  groups[0].size <= 3 and not whole.starts_with("0") and groups[1..].all(group => group.size == 3)
}
