// Who gets a key. A dialog keeps its keys to itself, and all the others come to `press`.
import browser
import widgets/shortcuts { Listener }
import ./commands { Action }
import ./piano

var listener = Listener()

// A click leaves the focus on a button, but she hasn't gone there to use its keys. This is the
// button that she last clicked, until she goes on by the keys.
var clicked: Element? = none

// The first of these that wants a key gets it: the piano, a button, and then the commands.
pub fn press(key: KeyEvent) {
  // After a click on the piano, the arrows are still the score's.
  if arrow_way(key) is some(way) and not is_from_click() and is_on_page(".piano :focus") {
    key.prevent_default()
    return piano.move(way)
  }

  // Space belongs to a button that she has gone to by the keys. It doesn't press one that she has
  // clicked, even when there's nothing to sing.
  if key.key == " " and not key.in_text_field {
    if is_from_click() and not is_on_page("[aria-expanded=true]") {
      key.prevent_default()
    } else if is_on_page("button:focus") {
      return
    }
  }

  // The listener leaves a field its keys. A slider and a menu use keys too, so the commands that
  // work on the score keep out of them.
  is_in_control = is_on_page("input[type=range]:focus, [role=menu]:focus-within")
  heard = commands.all
    .filter(it => not is_in_control or it.id is :play | :undo | :redo | :deselect)
    .filter(it => commands.is_possible(it.id))
  if @listener.press(key, heard) is some(action) { commands.run(action) }
}

// These are the only commands that a stanza's box takes, since the browser's own undo would bring
// back its words without their pins.
pub fn undo_or_redo(key: KeyEvent) -> Action? {
  commands.all.first_where(it => it.id is :undo | :redo and it.keys == shortcuts.keys_of(key))?.id
}

fn arrow_way(key: KeyEvent) -> Int? {
  match try shortcuts.keys_of(key) {
    "left" => -1
    "right" => 1
    else => none
  }
}

fn is_on_page(selector: Str) -> Bool { not Window.find(selector, "").is_empty() }

// Whether she has clicked a button, and hasn't gone to another since.
fn is_from_click() -> Bool {
  button = @clicked else return false
  focused = document.active_element?.closest("button") else return true
  focused.is_same_node(button)
}

// A verse's handle keeps its events to itself, so they're heard on their way down.
pub fn watch_clicks() {
  window.on_pointerdown(event => remember_click(event.target?.as<Element>()), capture: true)
  window.on_keydown(event => forget_click_after(event.key), capture: true)
}

// A dialog or a menu gives the focus back to the button that opened it, so theirs don't count.
fn remember_click(target: Element?) {
  pressed = target?.closest("button") else return
  if pressed.closest("dialog, [role=menu]") is none { @clicked = pressed }
}

// Once the arrows have moved a verse that a click picked up, Space has to drop it.
fn forget_click_after(key: Str) {
  moves_verse =
    key.starts_with("Arrow") and @clicked?.matches(".verses [aria-pressed=true]") == true
  if key == "Tab" or moves_verse { @clicked = none }
}
