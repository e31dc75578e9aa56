// Plays one note at a time.
import browser

// A browser only allows sound after a click or a key press, so this is made for the first note.
var audio: AudioContext? = none
var sounding: GainNode? = none

pub fn play(pitch: Int, seconds: F64) {
  if @audio is none and window.supports("AudioContext") { @audio = AudioContext() }
  context = @audio else return
  hush()

  now = context.current_time
  frequency = 440.0 * F64(2).pow(F64(pitch - 69) / 12.0)
  tone = OscillatorNode(context, frequency: frequency, type: :triangle)
  volume = GainNode(context, gain: 0.0)
  volume.gain.set_target_at_time(0.25, now, 0.01)
  volume.gain.set_target_at_time(0.0, now + 0.85 * seconds, 0.03)
  tone.connect(volume)
  volume.connect(context.destination)
  tone.start(now)
  tone.stop(now + seconds + 0.3)
  @sounding = volume
}

pub fn hush() {
  (some(context), some(volume)) = (@audio, @sounding) else return
  volume.gain.set_target_at_time(0.0, context.current_time, 0.02)
}
