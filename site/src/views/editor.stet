import ../desk

pub view Editor(draft: Str) {
  <form class="paper" on.submit={desk.check_draft()}>
    <label class="eyebrow" for="passage">"Results section"</label>
    <textarea
      id="passage"
      autofocus
      spellcheck="false"
      placeholder="Paste a paper’s results section here, straight from Word or a PDF."
      value={draft}
      on.input={desk.write(value)}
    ></textarea>
    <div class="row">
      <button class="primary" disabled={draft.is_blank()}>"Check the passage"</button>
      if not desk.passage.is_empty() {
        <button type="button" on.click={desk.drop_draft()}>"Discard changes"</button>
      } else if draft.is_blank() {
        <button type="button" on.click={desk.check_example()}>"Try an example"</button>
      }
    </div>
  </form>
}
