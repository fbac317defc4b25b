// Finds all the results in a passage.
import ./cursor { Cursor }
import ./finding { Found, Subject }
import ./methods { Methods }
import ./sentences
import ./test_results
import ./tokens { Token, tokenize }

pub fn find_results(passage: Str) -> List<Found> {
  var stated = Methods(), by_sentence = List<(List<Found>, List<methods.Mention>)>()
  for sentence in sentences.split(tokenize(passage)) {
    (results, mentions) = (read_sentence(sentence), methods.mentions(sentence))
    stated.note(mentions, results, passage)
    by_sentence.push((results, mentions))
  }

  // A method may be named after the tests that used it, so this waits until all has been read.
  var all = List<Found>()
  for (results, mentions) in by_sentence {
    for found in results {
      var subject = found.subject
      if edit subject is :test(reported) {
        stated.apply(edit reported, found.span, mentions, passage)
      }

      all.push(Found { ..found, subject })
    }
  }

  all
}

fn read_sentence(sentence: [Token]) -> List<Found> {
  var cursor = Cursor { tokens: sentence }, found = List<Found>()
  while not cursor.is_done() {
    start = cursor.at
    if read_result(edit cursor) is some(subject) {
      found.push(Found { span: cursor.span_from(start), subject })
    } else {
      cursor.at = start + 1
    }
  }

  found
}

fn read_result(edit cursor: Cursor) -> Subject? {
  start = cursor.at
  if test_results.read_test(edit cursor) is some(subject) { return subject }
  cursor.at = start
  if test_results.read_other_test(edit cursor) is some(subject) { return subject }
  cursor.at = start
  test_results.read_lone_p(edit cursor)
}
