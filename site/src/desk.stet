// The page's state, and the only functions that change it.
import ./example { example }
import ./review { Notes, Result, Status, results_in }

pub var passage = ""
pub var notes = Notes {}

// What's in the editor, while that's open.
pub var draft: Text? = ""

pub live results = results_in(@passage)
live statuses = @results.map(result => @notes.status_of(result))

pub fn status_of(result: Result) -> Status { @statuses.get(result.number - 1) else :unchecked }

pub fn write(text: Str) { @draft = text }

pub fn start_editing() { @draft = @passage }

pub fn cancel_editing() { @draft = none }

pub fn check_draft() {
  if @draft is some(text) and not text.is_blank() { check(copy text) }
}

pub fn check_example() { check(example) }

fn check(text: Str) {
  @passage = text
  @notes.keep_only(@results)
  @draft = none
}

pub fn start_over() {
  check("")
  start_editing()
}
