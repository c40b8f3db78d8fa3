// Keeps a click from taking Enter away from a verdict, or her typing away from a field.
import browser

// The button that she last pressed with the pointer, until she next uses the Tab key.
var clicked: Element? = none

pub fn note_click(press: PointerEvent) {
  // If the first half of a double click replaced its button, what came instead keeps the focus.
  if press.click_count >= 2 and @clicked is some(button) and not button.is_connected {
    press.prevent_default()
  } else {
    @clicked = browser.event_of(press.handle)?.target?.as<Element>()?.closest("button")
  }
}

pub fn note_key(key: KeyEvent) {
  // With one of these held, Tab leaves the page and doesn't move its focus.
  if key.key == "Tab" and not (key.alt or key.ctrl or key.meta) { @clicked = none }
}

// Whether the focus is on a button that she didn't click. The screens' tabs don't need Enter.
pub fn button_keeps_enter() -> Bool {
  focused = document.active_element else return false
  focused.matches(`button:not([role="tab"])`) and @clicked != focused
}

pub fn has_clicked_selected_tab() -> Bool {
  @clicked is some(button) and button.matches(`[role="tab"][aria-selected="true"]`)
}
