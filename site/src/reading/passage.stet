// Finds all the results in a passage.
import ./correction_names
import ./corrections { Correction }
import ./cursor { Cursor }
import ./epsilons
import ./finding { Found, Subject }
import ./labels { Label }
import ./means { AverageReader }
import ./methods { Methods }
import ./sentences
import ./stated_sizes { Stated }
import ./suggested_sizes { Suggester }
import ./test_results
import ./tokens { Span, Token, tokenize }
import ./unknown_forms

type Sentence {
  tokens: List<Token>,
  results: List<Found>,
  corrections: List<Correction>,
  labels: List<Label>,
  stated: Stated,
}

fn Sentence.new(take tokens: List<Token>, passage: Str) -> Sentence {
  results = read_results(tokens)
  Sentence {
    corrections: corrections.find(tokens, passage),
    labels: labels.find(tokens, results),
    stated: Stated(tokens),
    results,
    tokens,
  }
}

pub fn find_results(passage: Str) -> List<Found> {
  var all_sentences = List<Sentence>()
  for tokens in take sentences.split(tokenize(passage)) {
    all_sentences.push(Sentence(tokens, passage))
  }

  // A method or a size may be named after the results that it bears on, so all are gathered first.
  var used = Methods()
  for sentence in all_sentences { used.note(sentence.corrections, sentence.labels) }
  named = all_sentences.flat_map(sentence => sentence.corrections)
  named_corrections = correction_names.to_quote(named, passage)
  var suggester = Suggester(all_sentences.flat_map(sentence => sentence.stated.all_sizes))

  var results = List<Found>()
  for edit sentence in all_sentences {
    suggester.fill_in(edit sentence.results, sentence.tokens, sentence.stated.sizes)
    for edit found in sentence.results {
      if edit found.subject is :test(reported) {
        used.apply(edit reported, found.span, sentence.corrections, sentence.labels)
        reported.named_corrections = named_corrections
      }
    }

    results.append(replace(edit sentence.results, []))
  }

  results
}

fn read_results(tokens: [Token]) -> List<Found> {
  sentence = Span { start: tokens[0].span.start, end: tokens[tokens.size - 1].span.end }
  var cursor = Cursor { tokens }, results = List<Found>(), averages = AverageReader()
  while not cursor.is_done() {
    start = cursor.at
    if read_result(edit cursor, edit averages) is some(subject) {
      results.push(Found { span: cursor.span_from(start), sentence, subject })
    } else {
      cursor.at = start + 1
    }
  }

  epsilons.fill_in(edit results, tokens)
  results
}

fn read_result(edit cursor: Cursor, edit averages: AverageReader) -> Subject? {
  start = cursor.at
  if test_results.read_test(edit cursor) is some(subject) { return subject }
  cursor.at = start
  if averages.read(edit cursor) is some(subject) { return subject }
  cursor.at = start
  if test_results.read_other_test(edit cursor) is some(subject) { return subject }
  cursor.at = start
  if test_results.read_lone_p(edit cursor) is some(subject) { return subject }
  cursor.at = start
  unknown_forms.read(edit cursor)
}
