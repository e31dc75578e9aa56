// The preview, which plays one verse and the refrain.
import ../engraving/bounce { ball_at, sound_at }
import ../fitting/performance { with_refrain }
import ../fitting/sounds { Sound }
import ../fitting/stanza { Stanza }
import ../fitting/tones { Tone, tone_at }
import ../music/meter { ticks_per_quarter }
import ./editor
import ./layout
import ./scrolling
import ./selection
import ./speaker

// How far the preview has got, or none while it's stopped.
var tick: F64? = none

live sung: List<Sound> = with_refrain(
  editor.tune,
  editor.settings.get(selection.verse)?.sounds() else [],
  editor.refrain.sounds(),
)

// A note that's left out isn't struck, as one that merely has no words is.
live heard_tune = editor.tune.without(editor.settings[selection.verse].silent_notes())

live ticks_per_second = F64(editor.tune.tempo * ticks_per_quarter) / 60.0

live position: Int? = if @tick is some(now) { sound_at(@sung, now) } else { none }
live sounding: Sound? = @position.map(at => @sung[at])
live tone: Tone? = if @position is some(at) { tone_at(@heard_tune, @sung, at) } else { none }

pub live is_playing = @tick is not none
pub live can_play = not @sung.is_empty()

pub live ball = if @tick is some(now) {
  ball_at(layout.lines, selection.verse, @sung, now)
} else {
  none
}

pub live syllable = @sounding?.syllable()

// The words that `syllable` is in.
pub live stanza: Stanza = if @sounding is some(sound)
    and editor.tune.notes[sound.place.note].is_refrain {
  :refrain
} else {
  :verse(selection.verse)
}

pub fn toggle() {
  @tick = if @is_playing { none } else { F64(editor.tune.start_of(first_note())) }
  speaker.hush()
}

// With a syllable chosen, it starts from the breath before that, so a correction is quick to try.
fn first_note() -> Int {
  sound = selection.sound else return 0
  editor.tune.phrase_of(sound.place.note).0
}

task advance {
  run while @is_playing

  var last_frame = await Window.next_frame()
  while @sounding is not none {
    now = await Window.next_frame()

    // A hidden tab gets no frames, and should carry on from where it was.
    seconds = min(now - last_frame, 100.0) / 1000.0
    last_frame = now
    if @tick is some(before) { @tick = before + seconds * @ticks_per_second }
  }

  @tick = none
}

task follow_ball {
  restart on @sounding

  if @ball is some(drawn) { scrolling.show_line(drawn.line) }
}

task strike_each_tone {
  restart on @tone

  speaker.strike(@tone?.pitch else return speaker.hush())
  time_tone()
}

// A tie can be long, and mustn't be struck again because the tempo has changed.
task follow_tempo {
  restart on @ticks_per_second

  time_tone()
}

fn time_tone() {
  (some(heard), some(now)) = (@tone, @tick) else return
  speaker.end_after(
    (F64(heard.end) - now) / @ticks_per_second,
    F64(heard.last_ticks) / @ticks_per_second,
  )
}
