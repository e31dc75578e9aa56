// The browser's sound. It's behind a port, so that tests can listen to what the page plays.
import browser

pub port Synthesizer {
  // Begins a tone, and ends the one before it.
  strike(hertz: F64)

  // A later call moves the fade, unless that has begun.
  fade_after(seconds: F64)
  hush()
}

data Playing { tone: OscillatorNode, volume: GainNode, fades_at: F64? = none }

// A browser only allows sound after a click or a key press, so this is made for the first note.
var audio: AudioContext? = none
var playing: Playing? = none

pub data WebAudio {}

pub WebAudio is Synthesizer {
  fn strike(self, hertz: F64) {
    if synthesizer.audio is none and window.supports("AudioContext") {
      synthesizer.audio = AudioContext()
    }

    context = synthesizer.audio else return
    @hush()

    tone = OscillatorNode(context, frequency: hertz, type: :triangle)
    volume = GainNode(context, gain: 0.0)
    volume.gain.set_target_at_time(0.25, context.current_time, 0.01)
    tone.connect(volume)
    volume.connect(context.destination)
    tone.start(context.current_time)
    synthesizer.playing = Playing { tone, volume }
  }

  fn fade_after(self, seconds: F64) {
    (some(context), some(latest)) = (synthesizer.audio, synthesizer.playing) else return
    if latest.fades_at is some(planned) {
      if planned <= context.current_time { return }
      latest.volume.gain.cancel_scheduled_values(planned)
    }

    fades_at = context.current_time + seconds
    latest.volume.gain.set_target_at_time(0.0, fades_at, 0.03)
    latest.tone.stop(fades_at + 0.3)
    synthesizer.playing = Playing { ..latest, fades_at }
  }

  fn hush(self) {
    (some(context), some(latest)) = (synthesizer.audio, synthesizer.playing) else return
    latest.volume.gain.set_target_at_time(0.0, context.current_time, 0.02)
  }
}
