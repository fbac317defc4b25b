// Neutral questions for the authors. They say what was printed and what was calculated, and never
// that anything is an error.
import unicode
import ../answers { Notes }
import ../identities { Result }
import ../reading/finding { Obstacle }
import ../review { status_of }
import ../rules/averages { Mean, fitting_totals }
import ../rules/ratings { Answer }
import ../rules/verdict { Test }
import ./figures
import ./phrases { p_value_name, quote, unadjusted_fit, with_method }

pub data Query { key number: Int, text: Text }

// A flagged result is queried unless the user says not to, and an unchecked one only if they ask.
pub fn is_wanted(result: Result, notes: Notes) -> Bool {
  notes.is_queried.get(result.identity) else (status_of(result, notes) == :flagged)
}

// The page has no question about another kind of test, or about an average that it can't check.
spec fn can_be_asked_about(item: Result) -> Bool {
  item.subject is not :average(_) | :unreadable(:other_test | :percentage | :too_many_digits)
}

spec fn is_due(item: Result, notes: Notes) -> Bool {
  choice = notes.is_queried.get(item.identity)
  match status_of(item, notes) {
    :flagged => choice is not some(false)
    :unchecked => choice is some(true) and can_be_asked_about(item)
    :consistent | :waiting => false
  }
}

pub fn wanted(results: [Result], notes: Notes, passage: Str) -> List<Query> {
  // There's one query for each result that's due one, in the passage's order, and no other.
  claim result.map(query => query.number)
    == results.filter(item => is_due(item, notes)).map(item => item.number)

  // Whatever was ticked, the authors are never asked about a result that passed or awaits its
  // check.
  claim every query in result {
    any item in results {
      item.number == query.number
        and about(item, notes, passage) == query.text
        and status_of(item, notes) is :flagged | :unchecked
    }
  }

  // And no result is asked about twice.
  claim if every at, item in results { item.number == at + 1 } {
    every later in 1..result.size { result[later - 1].number < result[later].number }
  }

  results.filter_map(item => {
    if not is_wanted(item, notes) { return none }
    Query { number: item.number, text: try about(item, notes, passage) }
  })
}

pub const introduction = "While checking the reported statistics, we noted the points below. Each may have a simple explanation, and we would be grateful if you could take a look."

pub fn letter(queries: [Query]) -> Text {
  var text = "{introduction}\n"
  for at, query in queries { text.add("\n{at + 1}. {query.text}\n") }
  text
}

// Returns none if there's nothing to ask about this result.
pub fn about(item: Result, notes: Notes, passage: Str) -> Text? {
  claim (result is not none) == match status_of(item, notes) {
    :flagged => true
    :unchecked => can_be_asked_about(item)
    :consistent | :waiting => false
  }

  question = try match item.subject {
    :test(reported) => test_question(notes.answered(item, reported))
    :average(average) => average_question(average.mean, notes.answer_for(item))
    :unreadable(obstacle) => obstacle_question(obstacle).map(text => Text(text))
  }

  "{place_of(item, passage)} reports “{quote(item, passage)}”. {question}"
}

// How an average was confirmed makes no difference to its status, or to whether it's queried.
pub proof fn as_if_confirmed_singly(together: Notes, singly: Notes, item: Result) {
  require item.subject is :average(_)
  require singly.answer_for(item) == Answer { ..together.answer_for(item), is_said_of_all: false }
  require singly.is_queried == together.is_queried

  claim status_of(item, together) == status_of(item, singly)
  claim is_due(item, together) == is_due(item, singly)
}

// Confirming all the averages, or taking that back, changes only `answers`. That makes no
// difference to any other result's status, or to whether it's queried.
pub proof fn answers_reach_only_averages(before: Notes, after: Notes, item: Result) {
  require item.subject is not :average(_)
  require identical(after, Notes { ..before, answers: after.answers })

  claim status_of(item, before) == status_of(item, after)
  claim is_due(item, before) == is_due(item, after)
}

fn place_of(result: Result, passage: Str) -> Text {
  words = unicode.words(passage[result.sentence.start..result.span.start].first_bytes(200))
  before_brackets = words.find_where(word => word.has('(')) else words.size
  opening = words[..min(before_brackets, 6)].join(" ")
  shown = opening.trim_end_chars(ascii_set(" ,;:"))
  if shown.is_empty() { "The text" } else { "The sentence beginning “{shown}…”" }
}

fn test_question(reported: Test) -> Text? {
  match reported.verdict() {
    :agrees(_) | :needs(_) => none
    :another_way => "This p-value seems to have been obtained in another way, such as an exact test. Could you please confirm how?"
    :no_p_value => "Could you please give the exact p-value for this test?"
    :adjusted => "Could you please confirm whether this p-value was adjusted, and how?"
    :depends_on_sign => "Could you please give the exact value of t, with its sign?"
    :disagrees => {
      calculated = "From the statistic and its degrees of freedom, allowing for rounding, we calculate a {p_value_name(reported)} of {figures.recomputed_p(reported)}{with_method(reported)}."
      fit = if unadjusted_fit(reported) is some(sentence) { " {sentence}" } else { "" }
      "{calculated}{fit} Could you please check these values, or let us know if {other_ways(reported)}?"
    }
  }
}

// What could account for a flag.
fn other_ways(reported: Test) -> Text {
  var ways = List<Text>()
  if reported.would_agree_unadjusted() {
    ways.push(
      if reported.origin is :sphericity(_) {
        "the p-value was left uncorrected"
      } else {
        "the threshold was lowered instead"
      }
    )
  }

  if reported.would_agree_one_tailed() { ways.push("the test was one-tailed") }
  if ways.is_empty() { "the p-value was obtained in another way" } else { ways.join(", or if ") }
}

fn average_question(mean: Mean, answer: Answer) -> Text? {
  if ratings.verdict(mean, answer) != :impossible { return none }

  (sample_size, items, count) = (try answer.sample_size, try answer.items, try answer.count())
  totals = fitting_totals(mean, count)
  source = "If this is the average of {items.with_noun("whole-number rating", "whole-number ratings")} from each of {sample_size.with_noun("person", "people")}"
  nearest =
    "{figures.average(totals.last, count, mean)} and {figures.average(totals.first, count, mean)}"
  "{source}, the nearest possible values are {nearest}. Could you please confirm the average, and how many responses it is based on?"
}

table obstacle_question(obstacle: Obstacle) -> Str? {
  :no_df                                         => "Could you please give the degrees of freedom for this test?"
  :unclear_df                                    => "Could you please confirm the degrees of freedom for this test?"
  :unclear_number                                => "Could you please confirm the values that are meant here?"
  :negative                                      => "Could you please confirm the sign of this statistic?"
  :several_tests                                 => "Could you please give each of these tests in full?"
  :lone_p                                        => "Could you please give the test statistic that goes with this p-value?"
  :unknown_form                                  => "Could you please give this result’s statistic, degrees of freedom and p-value?"
  :other_test or :percentage or :too_many_digits => none
}
