// Plays one tone at a time.
import ./synthesizer { Synthesizer }

pub fn play(pitch: Int, seconds: F64) {
  strike(pitch)
  end_after(seconds, seconds)
}

pub fn strike(pitch: Int) {
  Synthesizer.strike(440.0 * F64(2).pow(F64(pitch - 69) / 12.0))
}

// A tone fades within its last note, however short that is.
pub fn end_after(seconds: F64, last_note_seconds: F64) {
  Synthesizer.fade_after(seconds - 0.15 * min(last_note_seconds, seconds))
}

pub fn hush() { Synthesizer.hush() }
