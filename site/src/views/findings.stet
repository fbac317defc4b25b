// The column beside the passage.
import ../desk
import ./panel { Working }
import ./results { Results }

pub view Findings() {
  <aside class="paper" aria-label="Findings">
    if desk.open_result is some(result) { <Working result={result}/> }
    // This stays drawn behind the working, so that the table keeps its page.
    <div class="overview" hidden={desk.open_result is not none}>
      <Results/>
    </div>
  </aside>
}
