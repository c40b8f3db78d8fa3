import widgets/dialog
import widgets/tabs
import widgets/toasts
import widgets/tooltips
import ./focus
import ./screens { Screen }
import ./session
import ./views/drill_screen { DrillScreen }
import ./views/explore_screen { ExploreScreen }
import ./views/progress_screen { ProgressScreen }

claim before session.erase() { dialog.confirm returned true }

view Page() {
  live screen = screens.shown

  <div class="page" on.keydown={focus.press_key(event)} on.mousedown={focus.note_click(event)}>
    <header class="top">
      <h1><img src="/icon.svg" alt=""/>"Subnets in Your Head"</h1>
      <tabs.Tabs
        id="screens"
        aria-label="Screens"
        items={Screen.all}
        selected={@screen}
        on.select={focus.select_tab(value)}
        on.mouseup={focus.release_tab()}
      >
        view label(item) { {item.label} }
      </tabs.Tabs>
    </header>
    <main>
      if session.is_unreadable {
        <p class="alert warning">
          "Your saved progress couldn’t be read, so the drill has started afresh."
        </p>
      }
      <tabs.Panel id="screens">
        // The drill is only hidden, so that it keeps a half-typed answer.
        <div hidden={@screen is not :drill}><DrillScreen/></div>
        if @screen is :explore { <ExploreScreen/> }
        if @screen is :progress { <ProgressScreen/> }
      </tabs.Panel>
    </main>
    <dialog.ConfirmDialog/>
    <toasts.ToastList/>
    <tooltips.Tooltips/>
  </div>
}
