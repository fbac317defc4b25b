// Finds all the results in a passage.
import ./correction_names
import ./corrections { Correction }
import ./cursor { Cursor }
import ./epsilons
import ./finding { Found, StatedSize, Subject }
import ./labels { Label }
import ./means { AverageReader }
import ./methods { Methods }
import ./own_sizes
import ./sentences
import ./stated_sizes { Stated }
import ./test_results
import ./tokens { Span, Token, tokenize }
import ./unknown_forms

type Sentence {
  results: List<Found>,
  corrections: List<Correction>,
  labels: List<Label>,
  sizes: Stated,
}

pub fn find_results(passage: Str) -> List<Found> {
  all_sentences = sentences.split(tokenize(passage)).map(tokens => {
    var found = read_results(tokens)
    sizes = Stated(tokens)
    own_sizes.fill_in(edit found, tokens, sizes.samples)
    Sentence {
      corrections: corrections.find(tokens, passage),
      labels: labels.find(tokens, found),
      results: found,
      sizes,
    }
  })

  // A method may be named after the tests that used it, so all of them are gathered first.
  var used = Methods()
  for sentence in all_sentences { used.note(sentence.corrections, sentence.labels) }

  named = all_sentences.flat_map(sentence => sentence.corrections)
  named_corrections = correction_names.to_quote(named, passage)

  stated_sizes = Set.of(all_sentences.flat_map(sentence => sentence.sizes.all_sizes))
  var results = List<Found>(), earlier_sample: StatedSize? = none
  for sentence in all_sentences {
    for found in sentence.results {
      var subject = found.subject
      if edit subject is :test(reported) {
        used.apply(edit reported, found.span, sentence.corrections, sentence.labels)
        reported.named_corrections = named_corrections
      } else if edit subject is :average(average) and average.sample is none {
        average.sample = sentence.sizes.likeliest_for(found.span) else earlier_sample
        average.has_rival_sizes = stated_sizes.size > 1
      }

      results.push(Found { ..found, subject })
    }

    earlier_sample = sentence.sizes.samples.last() else earlier_sample
  }

  results
}

fn read_results(tokens: [Token]) -> List<Found> {
  sentence = Span { start: tokens[0].span.start, end: tokens[tokens.size - 1].span.end }
  var cursor = Cursor { tokens }, results = List<Found>(), averages = AverageReader()
  while not cursor.is_done() {
    start = cursor.at
    if read_result(edit cursor, edit averages) is some(subject) {
      results.push(Found { span: cursor.span_from(start), sentence, subject })
    } else {
      cursor.at = start + 1
    }
  }

  epsilons.fill_in(edit results, tokens)
  results
}

fn read_result(edit cursor: Cursor, edit averages: AverageReader) -> Subject? {
  start = cursor.at
  if test_results.read_test(edit cursor) is some(subject) { return subject }
  cursor.at = start
  if averages.read(edit cursor) is some(subject) { return subject }
  cursor.at = start
  if test_results.read_other_test(edit cursor) is some(subject) { return subject }
  cursor.at = start
  if test_results.read_lone_p(edit cursor) is some(subject) { return subject }
  cursor.at = start
  unknown_forms.read(edit cursor)
}
