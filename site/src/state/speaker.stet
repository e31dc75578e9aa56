// Plays one note at a time.
import ./synthesizer { Synthesizer }

pub fn play(pitch: Int, seconds: F64) {
  Synthesizer.strike(440.0 * F64(2).pow(F64(pitch - 69) / 12.0))
  Synthesizer.fade_after(0.85 * seconds)
}

pub fn hush() { Synthesizer.hush() }
