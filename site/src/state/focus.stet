// A click leaves the focus on a button, but she hasn't gone there to use its keys.
import browser

// It's true from a press on a button until the next Tab.
pub var is_from_click = false

pub fn note_press(event: PointerEvent) {
  if browser.event_of(event.handle)?.target?.as<Element>()?.closest("button") is not none {
    @is_from_click = true
  }
}

pub fn note_key(key: KeyEvent) {
  if key.key == "Tab" { @is_from_click = false }
}
