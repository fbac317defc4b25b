// The column beside the passage.
import widgets/tabs
import ../desk
import ./letter { Letter }
import ./panel { Working }
import ./results { Results }

type Pane = results | queries

pub view Findings() {
  var pane = Pane.results

  <aside class="paper" aria-label="Findings">
    if desk.open_result is some(result) { <Working result={result}/> }
    // This stays drawn behind the working, so that the table keeps its page.
    <div class="overview" hidden={desk.open_result is not none}>
      <tabs.Tabs
        id="panes"
        aria-label="Findings"
        items={Pane.all}
        selected={@pane}
        on.select={@pane = value}
      >
        view label(item) {
          match item {
            :results => "Results ({desk.results.size})"
            :queries => "Queries for the authors ({desk.wanted_queries.size})"
          }
        }
      </tabs.Tabs>
      <tabs.Panel id="panes">
        match @pane {
          :results => <Results/>
          :queries => <Letter/>
        }
      </tabs.Panel>
    </div>
  </aside>
}
