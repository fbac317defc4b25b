// The queries for the authors, as they'll be copied.
import browser
import icons { Icon }
import widgets/toasts
import ../desk
import ../wording/queries { introduction, letter }

action copy_queries() {
  skip if running

  count = desk.wanted_queries.size
  if await Clipboard.write(letter(desk.wanted_queries)) {
    toasts.show("Copied {count.with_noun("query", "queries")}.", kind: :success)
  } else {
    toasts.show("This browser wouldn’t copy them. Select the text, or download it.", kind: :error)
  }
}

fn download_queries() {
  Files.download(File([letter(desk.wanted_queries)], "queries.txt"))
}

pub view Letter() {
  live waiting = desk.results.filter(result => desk.status_of(result) == :waiting)

  <div class="stack">
    if @waiting.first() is some(first) {
      noun = if @waiting.all(result => result.subject is :average(_)) {
        "average"
      } else {
        "result"
      }
      <p class="reminder is-waiting">
        "{@waiting.size.with_noun("{noun} hasn’t", "{noun}s haven’t")} been checked yet."
        <button class="small" on.click={desk.open(first.number)}>"Review"</button>
      </p>
    }
    if desk.wanted_queries.is_empty() {
      <div class="empty">
        <h2>"No queries for the authors"</h2>
        <p>"To add one, open a flagged or unchecked result and tick “Ask the authors”."</p>
      </div>
    } else {
      <div class="row">
        <button class="primary" on.click={copy_queries()}>
          <Icon name={icons.clipboard_copy}/>"Copy the queries"
        </button>
        <button class="ghost" on.click={download_queries()}>
          <Icon name={icons.download}/>"Download"
        </button>
      </div>
      <div class="letter">
        <p>{introduction}</p>
        <ol>
          for query in desk.wanted_queries { <li>{query.text}</li> }
        </ol>
      </div>
      <p class="muted">
        "To add or drop a query, open its result and tick or clear “Ask the authors”."
      </p>
    }
  </div>
}
