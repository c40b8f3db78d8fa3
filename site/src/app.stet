import widgets/dialog
import widgets/shortcuts
import widgets/tabs
import widgets/toasts
import widgets/tooltips
import ./keys
import ./screens { Screen }
import ./session
import ./views/drill_screen { DrillScreen }
import ./views/explore_screen { ExploreScreen }
import ./views/progress_screen { ProgressScreen }

claim before session.erase() { dialog.confirm returned true }

view Page() {
  live screen = screens.shown
  var listener = shortcuts.Listener()

  fn press(key: KeyEvent) {
    if @screen is not :drill { return }
    reply = @listener.press(key, keys.commands(session.current.round)) else return
    session.choose(reply)
  }

  // Enter on a verdict still goes on once she has come back to it. The tabs keep the focus for
  // themselves if she came by the arrow keys.
  fn select(chosen: Screen) {
    screens.show(chosen)
    if chosen is :drill and session.current.round.is_finished() { Window.focus("next") }
  }

  <div class="page" on.keydown={press(event)}>
    <header class="top">
      <h1><img src="/icon.svg" alt=""/>"Subnets in Your Head"</h1>
      <tabs.Tabs
        id="screens"
        aria-label="Screens"
        items={Screen.all}
        selected={@screen}
        on.select={select(value)}
      >
        view label(item) { {item.label} }
      </tabs.Tabs>
    </header>
    <main>
      if session.is_unreadable {
        <p class="alert warning">
          "Your saved progress couldn’t be read, so the drill has started afresh."
        </p>
      }
      <tabs.Panel id="screens">
        // The drill is only hidden, so that it keeps a half-typed answer.
        <div hidden={@screen is not :drill}><DrillScreen/></div>
        if @screen is :explore { <ExploreScreen/> }
        if @screen is :progress { <ProgressScreen/> }
      </tabs.Panel>
    </main>
    <dialog.ConfirmDialog/>
    <toasts.ToastList/>
    <tooltips.Tooltips/>
  </div>
}
