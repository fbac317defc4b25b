fn kinds(passage: Str) -> List<Kind> { tokenize(passage).map(token => token.kind) }

expect kinds("𝑡(28)\u{a0}=\u{2009}− 2.20.")
  == [:word("t"), :open, :number("28"), :close, :relation(:equal), :number("-2.20"), :mark('.')]

expect kinds("χ² ⩽ 0·03") == [:word("χ"), :number("2"), :relation(:at_most), :number("0.03")]

expect kinds("F₂,₅₇ >= 1–7")
  == [:word("f"), :number("2,57"), :relation(:at_least), :number("1"), :mark('-'), :number("7")]

expect kinds("2 x 3") == [:number("2"), :word("x"), :number("3")]

test "a power of ten has many spellings" {
  expect kinds(each("1.2e-5", "1.2E−5", "1.2 × 10⁻⁵", "1.2x10^-5", "1.2 * 10–5"))
    == [:number("1.2e-5")]
}

test "tokens cover all but the white space, in order" (passage: Text) {
  var covered = ""
  for token in tokenize(passage) { covered.add(token.span.text_in(passage)) }
  expect visible(covered) == visible(passage)
}

fn visible(text: Str) -> List<Char> { text.char_list().filter(c => plain(c) is not ' ' | '\n') }

test "each other spelling of a symbol is read as the plain one" {
  expect kinds("＜ ＞ ＝ ¼ ≦ ⩽ ≧ ⩾ ≤ ≥ 𝜒 𝜂 𝑀") == kinds("< > = = <= <= >= >= <= >= χ η M")
  expect kinds("1 × 10⁻¹²³⁴ 2 × 10⁻⁰⁵⁶⁷⁸⁹") == kinds("1e-1234 2e-056789")
}
