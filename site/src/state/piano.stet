// The piano is one stop for Tab, within which the arrows go from key to key.
import widgets/shortcuts
import ../music/pitch { Pitch }

// The key that Tab stops on, which is the last one to have had the focus.
pub var stop: Pitch = 60

// A click gives a key the focus too, but leaves the arrows to the score until the next Tab.
var was_clicked = false

pub fn note_focus(key: Pitch) { @stop = key }

pub fn note_click() { @was_clicked = true }

// Hears every key on the page, and returns whether this one was the piano's.
pub fn press(key: KeyEvent) -> Bool {
  if key.key == "Tab" { @was_clicked = false }
  way = match shortcuts.keys_of(key) else "" {
    "left" => -1
    "right" => 1
    else => return false
  }

  if @was_clicked or Window.find(".piano :focus", "").is_empty() { return false }
  key.prevent_default()
  if Pitch.of(@stop + way) is some(next) { Window.focus("piano-{next}") }
  true
}
