// The passage as it was pasted, with each result underlined.
import icons { Icon }
import widgets/dialog
import ../desk
import ../identities { Result }

action start_over() {
  skip if running

  detail = "This clears the passage and your answers about it."
  if await dialog.confirm(
    "Start a new passage?",
    detail: detail,
    accept: "Clear",
    is_destructive: true,
  ) {
    desk.start_over()
  }
}

pub view Manuscript() {
  <section class="paper" aria-label="Passage" tabindex="-1" autofocus>
    <header class="row">
      <h2 class="eyebrow">"Passage"</h2>
      <button class="ghost small end" on.click={desk.start_editing()}>
        <Icon name={icons.pencil}/>"Edit text"
      </button>
      <button class="ghost small" on.click={start_over()}>
        <Icon name={icons.file_plus}/>"New passage"
      </button>
    </header>
    <div class="passage">
      for result in desk.results {
        {desk.passage[end_of(result.number - 1)..result.span.start]}
        <Mark result={result}/>
      }
      {desk.passage[end_of(desk.results.size)..]}
    </div>
    if not desk.results.is_empty() {
      <footer class="muted">
        "Select an underlined result to see its working."
        <span class="wide-only">
          " " <kbd>"J"</kbd> " and " <kbd>"K"</kbd> " step through them."
        </span>
      </footer>
    }
  </section>
}

// Where the first `count` results end.
fn end_of(count: Int) -> Int { desk.results.get(count - 1)?.span.end else 0 }

view Mark(result: Result) {
  live status = desk.status_of(result)

  // A real button couldn't break across lines, as the words around it do.
  <span
    id="result-{result.number}"
    class="mark underlined is-{@status.name}"
    role="button"
    tabindex="0"
    title={@status.label}
    aria-expanded={desk.open_result?.number == result.number}
    on.click={desk.open(result.number)}
    on.keydown.enter.prevent={desk.open(result.number)}
    on.keydown.space.prevent={desk.open(result.number)}
  >
    {result.span.text_in(desk.passage)}
  </span>
}
