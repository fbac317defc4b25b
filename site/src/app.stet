import icons { Icon }
import widgets/dialog
import widgets/toasts
import ./desk
import ./keys
import ./views/editor { Editor }
import ./views/findings { Findings }
import ./views/guide { Guide }
import ./views/manuscript { Manuscript }

view Page() {
  <div class="app" on.keydown={keys.press(event)}>
    <header class="masthead">
      <img src="/icon.svg" alt="" width="34" height="34"/>
      <h1>"Reported Statistics Checker"</h1>
      <p class="muted"><Icon name={icons.lock}/>"The text never leaves this browser"</p>
    </header>
    <main class="desk">
      if desk.draft is some(draft) {
        <Editor draft={draft}/>
        <Guide/>
      } else {
        <Manuscript/>
        <Findings/>
      }
    </main>
    <dialog.ConfirmDialog/>
    <toasts.ToastList/>
  </div>
}
