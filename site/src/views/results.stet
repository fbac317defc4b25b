// How many results have each status, and a table of them.
import fields
import extra/data_table
import ../desk
import ../identities { Result }
import ../review { Status }
import ../wording/outcomes { outcome_of }
import ../wording/phrases
import ./all_ratings { AllRatings }
import ./badge { Badge }

pub data Row { number: Int, printed: Text, outcome: Text, status: Status }
pub Row is fields.Fields

pub const rows_on_a_page = data_table.Query {}.page_size

pub view Results() {
  live rows = desk.results.map(result => row_for(result))
  live shown = @rows.filter(row => desk.filter is none or desk.filter == row.status)
  live columns = [
    data_table.column("printed", "As printed", sortable: false),
    data_table.column("status", "Status", sortable: false),
  ]
  live table = data_table.table(@shown, row => "{row.number}", @columns)

  if @rows.is_empty() {
    <NothingFound/>
    return
  }

  <div class="tallies" role="group" aria-label="Show only">
    for status in Status.all {
      count = @rows.count(row => row.status == status)
      <button
        class="plain is-{status.name}"
        aria-label="{count} {status.label}"
        aria-pressed={desk.filter == status}
        on.click={desk.toggle_filter(status)}
      >
        <strong>"{count}"</strong>
        <span class="underlined">{status.label}</span>
      </button>
    }
  </div>
  <AllRatings/>
  <data_table.Table
    table={@table}
    label="Results"
    empty="No results have this status."
    cards={false}
    class="results"
  >
    view cell(row, field) {
      if field == "status" {
        <Badge status={row.status}/>
      } else {
        <button
          class="plain row-link"
          aria-label="Open {row.printed}"
          on.click={desk.open(row.number)}
        >
          {row.printed}
        </button>
        <small>{row.outcome}</small>
      }
    }
  </data_table.Table>
  if @rows.size > rows_on_a_page { <data_table.Footer table={@table} class="paging"/> }
}

fn row_for(result: Result) -> Row {
  Row {
    number: result.number,
    printed: phrases.quote(result, desk.passage),
    outcome: outcome_of(result, desk.notes),
    status: desk.status_of(result),
  }
}

view NothingFound() {
  <div class="empty">
    <h2>"No results were found"</h2>
    <p>"So nothing has been checked. The page looks for results that are written like these:"</p>
    <ul>
      <li>"t(28) = 2.20, p = .036"</li>
      <li>"F(2, 57) = 3.16, p < .05"</li>
      <li>"χ²(1, N = 90) = 4.10, p = .043"</li>
      <li>"M = 5.18, n = 28"</li>
    </ul>
  </div>
}
