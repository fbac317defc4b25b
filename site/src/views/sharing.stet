// Gives one test's method to others, which are ticked in a list.
import fields
import extra/data_table
import widgets/toasts
import ../desk
import ../identities { Result }
import ../review { Status }
import ../wording/phrases
import ./badge { Badge }
import ./results { rows_on_a_page }

pub data Other { number: Int, printed: Text, status: Status }
pub Other is fields.Fields

pub view Sharing(source: Result) {
  var is_open = false

  live others =
    desk.results.filter(result => result.number != source.number and result.asks_method())

  fn close() {
    @is_open = false
    Window.focus("sharing")
  }

  if @others.is_empty() { return }

  <button id="sharing" class="link" aria-expanded={@is_open} on.click={@is_open = not @is_open}>
    "Use this method for other tests"
  </button>
  if @is_open {
    <Picker source={source} others={@others} on.done={close()}/>
  }
}

view Picker(source: Result, others: [Result], on.done) {
  // The table's own selection can't be made to tick just some of the rows on other pages.
  var ticked = Set<Int>()

  live rows = others.map(result => Other {
    number: result.number,
    printed: "{result.number}. {phrases.quote(result, desk.passage)}",
    status: desk.status_of(result),
  })

  live flagged = @rows.filter(row => row.status == :flagged)
  live columns = [
    data_table.column("printed", "As printed", sortable: false),
    data_table.column("status", "Status", sortable: false),
  ]
  live table = data_table.table(@rows, row => "{row.number}", @columns)

  fn tick(number: Int, is_ticked: Bool) {
    _ = if is_ticked { @ticked.add(number) } else { @ticked.swap_remove(number) }
  }

  fn tick_flagged() {
    for row in @flagged { tick(row.number, true) }
  }

  fn give() {
    desk.share(source, others.filter(result => @ticked.has(result.number)))
    toasts.show("Gave this method to {@ticked.size.with_noun("test", "tests")}.", kind: :success)
    on.done()
  }

  <div class="picker">
    <div class="row">
      <button class="small" disabled={@flagged.is_empty()} on.click={tick_flagged()}>
        "Tick all the flagged ones"
      </button>
      <button class="small primary end" disabled={@ticked.is_empty()} on.click={give()}>
        "Give it to {@ticked.size.with_noun("test", "tests")}"
      </button>
    </div>
    <data_table.Table table={@table} label="Other tests" cards={false} class="others">
      view cell(row, field) {
        if field == "status" {
          <Badge status={row.status}/>
        } else {
          <label>
            <input
              type="checkbox"
              checked={@ticked.has(row.number)}
              on.change={tick(row.number, checked)}
            />
            {row.printed}
          </label>
        }
      }
    </data_table.Table>
    if @rows.size > rows_on_a_page { <data_table.Footer table={@table}/> }
    <small class="muted">
      "They get the same method and number of comparisons, and keep their own tails."
    </small>
  </div>
}
