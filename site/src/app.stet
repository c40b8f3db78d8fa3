import widgets/shortcuts
import widgets/toasts
import widgets/tooltips
import ./keys
import ./session
import ./views/drill_screen { DrillScreen }

view Page() {
  var listener = shortcuts.Listener()

  fn press(key: KeyEvent) {
    if @listener.press(key, keys.commands(session.current.round)) is some(reply) {
      session.choose(reply)
    }
  }

  <div class="page" on.keydown={press(event)}>
    <header class="top">
      <h1><img src="/icon.svg" alt=""/>"Subnets in Your Head"</h1>
    </header>
    <main><DrillScreen/></main>
    <toasts.ToastList/>
    <tooltips.Tooltips/>
  </div>
}
