// The page's state, and the only functions that change it.
import storage
import ./answers { Notes }
import ./choices { Choice }
import ./example { example }
import ./identities { Result, Version, results_in }
import ./review { Status }
import ./rules/ratings { Answer }
import ./wording/queries

// A manuscript is confidential, so it's saved for this tab alone, and not for a later visit.
live saved_passage = storage.slot<Text>("passage", "", area: :tab)
live saved_notes = storage.slot("notes", Notes {}, area: :tab)
live saved_draft = storage.slot<Text?>("draft", none, area: :tab)

pub live passage = @saved_passage.value
pub live notes = @saved_notes.value

// What's in the editor, while that's open.
pub live draft: Text? = if @passage.is_empty() {
  @saved_draft.value else ""
} else {
  @saved_draft.value
}

var open_number: Int? = none

// The table shows only the results that have this status.
pub var filter: Status? = none

pub live results = results_in(@passage)
pub live open_result = @results.first_where(result => result.number == @open_number)
pub live wanted_queries = queries.wanted(@results, @notes, @passage)
live statuses = @results.map(result => review.status_of(result, @notes))

pub fn status_of(result: Result) -> Status { @statuses.get(result.number - 1) else :unchecked }

pub fn write(text: Str) { @saved_draft.set(Text(text)) }

pub fn start_editing() { write(@passage) }

pub fn drop_draft() { @saved_draft.set(none) }

pub fn check_draft() {
  if @draft is some(text) and not text.is_blank() { check(copy text) }
}

pub fn check_example() { check(example) }

fn check(text: Str) {
  (old_text, old_results) = (copy @passage, copy @results)
  @saved_passage.set(text)
  @filter = none
  @open_number = none
  present = @results
  before = Version { passage: old_text, results: old_results }
  after = Version { passage: text, results: present }
  @saved_notes.change(it => it.follow_edit(before, after))
  drop_draft()
}

pub fn start_over() { check("") }

pub fn answer(result: Result, given: Answer) {
  @saved_notes.change(it => it.answers[result.identity] = given)
}

pub fn confirm_all() {
  present = @results
  @saved_notes.change(it => it.confirm_all(present))
}

pub fn take_back_all() { @saved_notes.change(it => it.take_back_all()) }

pub fn choose(result: Result, choice: Choice) {
  @saved_notes.change(it => it.choices[result.identity] = choice)
}

pub fn share(source: Result, ticked: [Result]) {
  given = @notes.choice_for(source)
  identities = ticked.map(result => result.identity)
  @saved_notes.change(it => it.share(given, identities))
}

pub fn open(number: Int) {
  show(number)
  Window.focus("working")
}

fn show(number: Int) {
  @open_number = number
  Window.scroll("working", 0, 0)
  Window.scroll_into_view("result-{number}")
}

// Opens the next result or the previous one, and wraps around at the ends.
pub fn step(direction: Int) {
  if @results.is_empty() { return }
  from = @open_number else return open(if direction > 0 { 1 } else { @results.size })
  show((from - 1 + direction).floor_mod(@results.size) + 1)
}

pub fn close() {
  if @open_number is some(number) { Window.focus("result-{number}") }
  @open_number = none
}

pub fn toggle_filter(status: Status) {
  @filter = if @filter == status { none } else { status }
}

pub fn set_queried(result: Result, is_queried: Bool) {
  @saved_notes.change(it => it.is_queried[result.identity] = is_queried)
}
