import widgets/dialog
import widgets/shortcuts
import widgets/tabs
import widgets/toasts
import widgets/tooltips
import ./focus
import ./keys
import ./screens { Screen }
import ./session
import ./views/drill_screen { DrillScreen }
import ./views/explore_screen { ExploreScreen }
import ./views/progress_screen { ProgressScreen }

claim before session.erase() { dialog.confirm returned true }

view Page() {
  live screen = screens.shown
  var listener = shortcuts.Listener()

  fn press(key: KeyEvent) {
    focus.note_key(key)
    if @screen is not :drill { return }
    if key.key == "Enter" and session.current.round.is_finished() {
      if focus.button_keeps_enter() { return }
      key.prevent_default()
      if not key.repeat { session.next() }
      return
    }

    reply = @listener.press(key, keys.commands(session.current.round)) else return
    session.choose(reply)
  }

  // She goes on where she left off. The tabs keep the focus if she came by the arrow keys.
  fn select(chosen: Screen) {
    screens.show(chosen)
    if chosen is not :drill { return }
    if session.current.round.is_finished() { Window.focus("next") } else { focus_any_field() }
  }

  // The tabs don't report a click on the one that's selected already.
  fn release_tab() {
    if @screen is :drill and focus.has_clicked_selected_tab() { focus_any_field() }
  }

  fn focus_any_field() {
    round = session.current.round
    if not round.is_finished() and keys.commands(round).is_empty() { Window.focus("answer") }
  }

  <div class="page" on.keydown={press(event)} on.mousedown={focus.note_click(event)}>
    <header class="top">
      <h1><img src="/icon.svg" alt=""/>"Subnets in Your Head"</h1>
      <tabs.Tabs
        id="screens"
        aria-label="Screens"
        items={Screen.all}
        selected={@screen}
        on.select={select(value)}
        on.mouseup={release_tab()}
      >
        view label(item) { {item.label} }
      </tabs.Tabs>
    </header>
    <main>
      if session.is_unreadable {
        <p class="alert warning">
          "Your saved progress couldn’t be read, so the drill has started afresh."
        </p>
      }
      <tabs.Panel id="screens">
        // The drill is only hidden, so that it keeps a half-typed answer.
        <div hidden={@screen is not :drill}><DrillScreen/></div>
        if @screen is :explore { <ExploreScreen/> }
        if @screen is :progress { <ProgressScreen/> }
      </tabs.Panel>
    </main>
    <dialog.ConfirmDialog/>
    <toasts.ToastList/>
    <tooltips.Tooltips/>
  </div>
}
