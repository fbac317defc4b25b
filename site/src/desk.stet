// The page's state, and the only functions that change it.
import ./example { example }
import ./review { Notes, Result, Status, results_in }
import ./rules/ratings { Answer }
import ./wording/queries

pub var passage = ""
pub var notes = Notes {}

// What's in the editor, while that's open.
pub var draft: Text? = ""

var open_number: Int? = none

// The table shows only the results that have this status.
pub var filter: Status? = none

pub live results = results_in(@passage)
pub live open_result = @results.first_where(result => result.number == @open_number)
pub live wanted_queries = queries.wanted(@results, @notes, @passage)
live statuses = @results.map(result => @notes.status_of(result))

pub fn status_of(result: Result) -> Status { @statuses.get(result.number - 1) else :unchecked }

pub fn write(text: Str) { @draft = text }

pub fn start_editing() { @draft = @passage }

pub fn cancel_editing() { @draft = none }

pub fn check_draft() {
  if @draft is some(text) and not text.is_blank() { check(copy text) }
}

pub fn check_example() { check(example) }

fn check(text: Str) {
  @passage = text
  @filter = none
  @open_number = none
  @notes.keep_only(@results)
  @draft = none
}

pub fn start_over() {
  check("")
  start_editing()
}

pub fn answer(result: Result, given: Answer) { @notes.answers[result.identity] = given }

pub fn open(number: Int) {
  @open_number = number
  Window.focus("working")
  Window.scroll_into_view("result-{number}")
}

// Opens the next result or the previous one, and wraps around at the ends.
pub fn step(direction: Int) {
  if @results.is_empty() { return }
  from = @open_number else return open(if direction > 0 { 1 } else { @results.size })
  number = (from - 1 + direction).floor_mod(@results.size) + 1
  @open_number = number
  Window.scroll_into_view("result-{number}")
}

pub fn close() {
  if @open_number is some(number) { Window.focus("result-{number}") }
  @open_number = none
}

pub fn toggle_filter(status: Status) {
  @filter = if @filter == status { none } else { status }
}

pub fn set_queried(result: Result, is_queried: Bool) {
  @notes.is_queried[result.identity] = is_queried
}
