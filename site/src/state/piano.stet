// The piano is one stop for Tab, within which the arrows go from key to key.
import ../music/pitch { Pitch }

// The key that Tab stops on, which is the last one to have had the focus.
pub var stop: Pitch = 60

pub fn set_stop(key: Pitch) { @stop = key }

// Moves the focus by a semitone, down for -1 or up for 1.
pub fn move(way: Int) {
  if Pitch.of(@stop + way) is some(next) { Window.focus("piano-{next}") }
}
