// Finds all the results in a passage.
import ./cursor { Cursor }
import ./finding { Found, Subject }
import ./sentences
import ./test_results
import ./tokens { Token, tokenize }

pub fn find_results(passage: Str) -> List<Found> {
  sentences.split(tokenize(passage)).flat_map(sentence => read_sentence(sentence))
}

fn read_sentence(sentence: [Token]) -> List<Found> {
  var cursor = Cursor { tokens: sentence }, found = List<Found>()
  while not cursor.is_done() {
    start = cursor.at
    if read_result(edit cursor) is some(subject) {
      found.push(Found { span: cursor.span_from(start), subject })
    } else {
      cursor.at = start + 1
    }
  }

  found
}

fn read_result(edit cursor: Cursor) -> Subject? {
  start = cursor.at
  if test_results.read_test(edit cursor) is some(subject) { return subject }
  cursor.at = start
  if test_results.read_other_test(edit cursor) is some(subject) { return subject }
  cursor.at = start
  test_results.read_lone_p(edit cursor)
}
