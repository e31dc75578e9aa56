// The piano is one stop for Tab, within which the arrows go from key to key.
import widgets/shortcuts
import ../music/pitch { Pitch }
import ./focus

// The key that Tab stops on, which is the last one to have had the focus.
pub var stop: Pitch = 60

pub fn note_focus(key: Pitch) { @stop = key }

// Returns whether a key was the piano's. After a click, the arrows are still the score's.
pub fn press(key: KeyEvent) -> Bool {
  way = match shortcuts.keys_of(key) else "" {
    "left" => -1
    "right" => 1
    else => return false
  }

  if focus.is_from_click() or Window.find(".piano :focus", "").is_empty() { return false }
  key.prevent_default()
  if Pitch.of(@stop + way) is some(next) { Window.focus("piano-{next}") }
  true
}
