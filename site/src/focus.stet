// Where clicks, keys and the focus go. Enter goes on from a verdict, and her typing reaches the
// field, whatever she has clicked. A control that has just appeared takes the focus by `autofocus`.
import browser
import ./keys
import ./screens { Screen }
import ./session

// The button that she last pressed with the pointer, until she next uses the Tab key.
var clicked: Element? = none

// A click often changes what is under the pointer, so the second half of a double click may land on
// a button that she never meant to press. Each button that can appear in that way ignores it.
pub fn is_repeat(click: PointerEvent) -> Bool { click.click_count >= 2 }

pub fn note_click(press: PointerEvent) {
  // If the first half of a double click replaced its button, what came instead keeps the focus.
  if is_repeat(press) and @clicked is some(button) and not button.is_connected {
    press.prevent_default()
  } else {
    @clicked = browser.event_of(press.handle)?.target?.as<Element>()?.closest("button")
  }
}

pub fn press_key(key: KeyEvent) {
  // With one of these held, Tab leaves the page and doesn't move its focus.
  if key.key == "Tab" and not (key.alt or key.ctrl or key.meta) { @clicked = none }

  if screens.shown is not :drill { return }
  if key.key == "Enter" and session.current.round.is_finished() {
    if button_keeps_enter() { return }
    key.prevent_default()
    if not key.repeat { session.next() }
  } else {
    keys.press(key)
  }
}

// Whether the focus is on a button that she didn't click. The screens' tabs don't need Enter.
fn button_keeps_enter() -> Bool {
  focused = document.active_element else return false
  focused.matches(`button:not([role="tab"])`) and @clicked != focused
}

// She goes on where she left off. The tabs keep the focus if she came by the arrow keys.
pub fn select_tab(chosen: Screen) {
  screens.show(chosen)
  if chosen is not :drill { return }
  if session.current.round.is_finished() { Window.focus("next") } else { focus_any_field() }
}

// The tabs don't report a click on the one that's selected already, so this hears it end.
pub fn release_tab() {
  button = @clicked else return
  is_selected = button.matches(`[role="tab"][aria-selected="true"]`)
  if screens.shown is :drill and is_selected { focus_any_field() }
}

fn focus_any_field() {
  if session.current.round.awaits_typing() { Window.focus("answer") }
}
