// A click leaves the focus on a button, but she hasn't gone there to use its keys.
import browser

// The button that she last clicked, until she goes on by the keys.
var clicked: Element? = none

// A verse's handle keeps its events to itself, so they're heard on their way down.
pub fn watch() {
  window.on_pointerdown(event => note_press(event.target?.as<Element>()), capture: true)
  window.on_keydown(event => note_key(event.key), capture: true)
}

// A dialog or a menu gives the focus back to the button that opened it, so theirs don't count.
fn note_press(target: Element?) {
  pressed = target?.closest("button") else return
  if pressed.closest("dialog, [role=menu]") is none { @clicked = pressed }
}

// Once the arrows have moved a verse that a click picked up, Space has to drop it.
fn note_key(key: Str) {
  moves_verse =
    key.starts_with("Arrow") and @clicked?.matches(".verses [aria-pressed=true]") == true
  if key == "Tab" or moves_verse { @clicked = none }
}

// Whether she has clicked a button, and hasn't gone to another since.
pub fn is_from_click() -> Bool {
  button = @clicked else return false
  focused = document.active_element?.closest("button") else return true
  focused.is_same_node(button)
}
