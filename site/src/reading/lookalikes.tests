// Whatever looks like a result has to be listed, if only as unchecked. What counts as looking like
// one is decided here, from the text alone, and without the reader's tokens.
import unicode
import ./passage { find_results }

// How each kind of result begins. A # stands for one or two digits.
const openings: List<Text> = [
  "t(#)", "t(#.#)", "t(#=#", "t=", "t<", "F(#)", "F(#,#)", "F(#.#, #)", "F(#,#=#", "F=", "F<",
  "χ²(#)", "χ²=", "r(#)=", "r(#)<", "M=",
]

const in_words: List<Text> = ["mean=", "mean of #.#", "mean was #.#", "mean of #,#", "mean was #,#"]
const p_openings: List<Text> = ["p=", "p<", "p-value=", "p-value of #", "p-value of .#"]

// Writes the start of the text as those are written, with no spaces beside a sign or a bracket.
fn shape_of(text: Str) -> Text {
  var shape = ""
  for c in text.first_bytes(60).chars {
    if not (c == ' ' and shape.ends_with(" ")) {
      shape.push_char(if c.is_digit() { '#' } else { c })
    }
  }

  for sign in ["=", "<", "(", ")"] {
    shape = shape.replace(" {sign}", sign).replace("{sign} ", sign)
  }

  shape.replace("###", "many").replace("##", "#")
}

// Where these openings begin a word.
fn starts_of(wanted: [Text], passage: Str) -> List<Int> {
  var starts = List<Int>(), last = ' '
  for (at, c) in unicode.char_indices(passage) {
    if not unicode.is_letter(last) and unicode.is_letter(c) {
      shape = shape_of(passage[at..])
      if wanted.any(opening => shape.starts_with(opening)) { starts.push(at) }
    }

    last = c
  }

  starts
}

// Returns the rest of the passage from each lookalike that was passed over. Only a p-value may be
// inside a test. Any may be inside an average's name, as in "M F = 3.47", or something unreadable.
fn missed_in(passage: Str) -> List<Text> {
  results = find_results(passage)
  p_starts = starts_of(p_openings, passage)
  var missed = List<Text>()
  for at in starts_of(openings + in_words, passage) + p_starts {
    is_p = p_starts.has(at)

    // This is how a PDF gives the effect size η²p.
    if is_p and passage[..at].bytes.filter(c => not c.is_space()).ends_with("n2") { continue }

    is_listed = results.any(
      found => found.span.start == at
        or (found.span.start < at < found.span.end and (is_p or found.subject is not :test(_)))
    )
    if not is_listed { missed.push(passage[at..]) }
  }

  missed
}

const words: List<Text> = [
  "t", "F", "χ²", "M", "n", "p", "r", "z", "d", "df", "SD", " and ", " one-tailed ", " Welch ",
]

const marks: List<Text> = [
  "(", ")", "[", ",", ", ", ";", ". ", " ", "\n", "\n\n", "=", "<", "−", "±", "%", " '", "×",
]

const numbers: List<Text> = ["0", "1", "2", "28", "2.20", "2,20", "2.1O", ".05", "1e99", "9999999"]

const beginnings: List<Text> = [
  "t(28) = ", "t(28", "F(1.5, 40) = ", "χ²(1) = ", "r(58) = ", ", p = ", " p-value of ", "M = ",
  " mean of ", " mean was ", "n = ", "t(28) = 2.20", "M = 3.47", ", p = .036",
]

const fragments: List<Text> = words + marks + numbers + beginnings

test "whatever looks like a result in a jumble is listed" (picks: List<u8>, is_spaced: Bool) {
  pieces = picks.map(pick => fragments[pick % fragments.size])
  passage = pieces.join(if is_spaced { " " } else { "" })
  expect (passage, missed_in(passage)) == (passage, [])
}

test "nothing on either side of a result's beginning hides it" {
  beginning = beginnings[each(0..beginnings.size)]
  for before in fragments {
    for after in fragments {
      passage = "{before} {beginning}{after}"
      expect (passage, missed_in(passage)) == (passage, [])
    }
  }
}

fn listing(passage: Str) -> List<Text> {
  find_results(passage).map(found => {
    kind = match found.subject {
      :test(_) => "test"
      :average(_) => "average"
      :unreadable(obstacle) => obstacle.name
    }

    "{kind}: {found.span.text_in(passage)}"
  })
}

// A quotation mark, a damaged number or a lost bracket could hide each of these.
test listing {
  "It said 't(28) = 2.20, p = .036'." => ["test: t(28) = 2.20, p = .036"]
  "r(58) = 0,31"                      => ["other_test: r(58) = 0,31"]
  "z = 2.1O, p = .03"                 => ["other_test: z = 2.1O, p = .03"]
  "t(28 = 2.20, p = .036"             => ["unclear_df: t(28 = 2.20, p = .036"]
  "F(1, 28 < 1; M = 3.47 (1.20)"      => ["unclear_df: F(1, 28 < 1", "average: M = 3.47"]
  "The mean was 3,47."                => ["unclear_number: mean was 3,47"]
  "It was 3,47 (SD = 1,20)."          => ["unclear_number: 3,47"]
  "Ms = 3,47 and 4,12"                => ["unclear_number: Ms = 3,47", "unclear_number: 4,12"]
  "It had a p-value of .03."          => ["lone_p: p-value of .03"]
  "n2 p-value = .03"                  => ["lone_p: p-value = .03"]
}

test "a count, an effect size or a contraction isn't listed" {
  expect listing(each("the mean of 1,200 items", "n2 p = .12", "most don't (14)")).is_empty()
}

test "a test or a p-value in a form that the page doesn't read is still listed" {
  passage = each(
    "t(n − 1) = 2.2",
    "Finteraction(1, 28) < 1",
    "G²(2) = 5.1",
    "p ≈ .04",
    "pbonf = .11",
    "pFDR = .11",
  )
  expect find_results(passage).map(found => Text(found.span.text_in(passage))) == [passage]
}

// Whether one result takes in the last number of this piece of a sentence.
fn is_listed(piece: Str) -> Bool {
  passage = "It rose, {piece}, in all."
  end = passage.size - ", in all.".size
  find_results(passage).any(found => found.span.start < end <= found.span.end)
}

test "any name with degrees of freedom and a value is listed" {
  name = each("t", "F", "χ²", "χ2", "G", "D", "V", "λ", "Wald", "rpb", "τb")
  var pieces = List<Text>()
  for suffix in ["", "²", "1", "diff", "Welch", "_obs", "′"] {
    for df in ["(2)", "(1, 28)", "(28.3)", "[2]", "(df = 2)", "（1，28）"] {
      for value in [" = 5.1", " < 1", "=−.12"] { pieces.push("{name}{suffix}{df}{value}") }
    }
  }

  expect pieces.filter(piece => not is_listed(piece)) == []
}

test "a t, an F or a chi-square is listed, whatever stands for its degrees of freedom" {
  name = each("t", "F", "χ²", "χ2")
  dfs = ["(n − 1)", "(N = 90, df = 1)", " (corrected)", "₂₈,₃", "₁, ₂₈"]
  expect dfs.map(df => "{name}{df} = 4.10").filter(piece => not is_listed(piece)) == []
  expect is_listed("χ²₁ = 4.10") and is_listed("χ21 = 4.10")
}

test "a p-value is listed, whatever its subscript and its sign" {
  names = [
    "p", "P-value", "p's", "p’s", "pbonf", "pFDR", "pGG", "p_perm", "Ptrend", "P for trend",
    "p corrected", "p-interaction", "p (adjusted)", "p(one-tailed)", "pone-tailed", "p*",
  ]
  sign =
    each(" = ", " < ", " ≈ ", " ~ ", ": ", "\u{2060} = ", "\u{b}=\u{3000}", "\u{feff}=\u{200e}")
  for value in [".04", "0.04", "4.1e-3"] {
    expect names.map(name => "{name}{sign}{value}").filter(piece => not is_listed(piece)) == []
  }
}

test "a word that begins with p, or a bracket in prose, isn't a result" {
  passage = each("power = .80", "pH = 7.4", "phi = .31", "see p: 12", "Study (2) = 14 people")
  expect listing(passage).is_empty()
}
