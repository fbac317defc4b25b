// Word processors and PDFs have many spellings of the same symbol.

pub table plain(c: Char) -> Char {
  '−' or '–' or '‒' or '‐' or '‑' or '⁻' => '-'
  '\u{a0}' or '\u{2000}'..='\u{200b}' or '\u{202f}' or '\u{205f}' or '\t' or '\r' => ' '
  '\u{b}' or '\u{c}' or '\u{2028}' or '\u{3000}' => ' '
  // These can't be seen at all.
  '\u{ad}' or '\u{200c}'..='\u{200f}' or '\u{2060}' or '\u{feff}' => ' '
  '（'                                   => '('
  '）'                                   => ')'
  '，'                                   => ','
  '；'                                   => ';'
  '·'                                    => '.'
  '⩽' or '≦'                             => '≤'
  '⩾' or '≧'                             => '≥'
  '＜'                                   => '<'
  '＞'                                   => '>'
  // Some publishers' PDFs give "¼" when "=" is copied.
  '＝' or '¼'                            => '='
  '₀'..='₉'                              => shifted(c, '₀', '0')
  '𝑎'..='𝑧'                              => shifted(c, '𝑎', 'a')
  '𝐴'..='𝑍'                              => shifted(c, '𝐴', 'A')
  '𝜒'                                    => 'χ'
  '𝜂'                                    => 'η'
  else                                   => c
}

// The ordinary digit for a superscript one.
pub table lowered(c: Char) -> Char {
  '¹'              => '1'
  '²'              => '2'
  '³'              => '3'
  '⁰' or '⁴'..='⁹' => shifted(c, '⁰', '0')
  else             => c
}

fn shifted(c: Char, from: Char, to: Char) -> Char {
  Char.of(u32(c) - u32(from) + u32(to)) else panic("an alphabet has no gaps")
}
