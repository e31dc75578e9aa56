// The sentences that tell the translator how a verse sits.
import ../music/pitch { spell }
import ../music/tune { Part, Tune }
import ./fitter { Obstacle }
import ./lyrics { word_at }
import ./rules { Place }
import ./setting { Setting }

pub fn bar_name(tune: Tune, tick: Int) -> Text {
  if tune.bar_at(tick) == 0 { "the pickup" } else { "bar {tune.bar_at(tick)}" }
}

pub fn describe_note(tune: Tune, at: Int) -> Text {
  name = tune.notes[at].pitch.map(it => spell(tune.key, it).name()) else "Rest"
  part = if tune.notes[at].part() == :refrain { ", in the refrain" } else { "" }
  "{name}, {tune.notes[at].length.label}, in {bar_name(tune, tune.start_of(at))}{part}"
}

pub fn explain(obstacle: Obstacle, tune: Tune, verse: Setting) -> Text {
  match obstacle {
    :too_many_syllables(extra) if verse.stanza == :refrain =>
      "It has {extra.with_noun("syllable", "syllables")} too many for its notes."
    :too_many_syllables(extra) =>
      "It has {extra.with_noun("syllable", "syllables")} more than the tune can carry."
    :broken_word(syllable, note) => {
      gap = if verse.leaves_out(Size(note)) {
        "note that’s left out"
      } else if tune.notes[note].is_rest() {
        "rest"
      } else {
        "breath"
      }

      "The {gap} in {bar_name(tune, tune.start_of(note + 1) - 1)} would break “{word_at(verse.syllables, syllable)}”."
    }
    :pins => {
      for pin in verse.pins {
        stray = verse.syllables.get(pin.syllable) else continue
        reason = describe_closed(verse, pin.place) else continue
        return "“{stray.bare()}” is pinned to a note that {reason}."
      }

      "The pins would leave some notes with too many syllables, or too few."
    }
  }
}

// Why a new pin at this place was refused.
pub fn explain_refusal(obstacle: Obstacle, tune: Tune, verse: Setting, place: Place) -> Text {
  if describe_closed(verse, place) is some(reason) { return "That note {reason}." }
  explain(obstacle, tune, verse)
}

// Why these words can't have the note at this place, if other words can.
fn describe_closed(verse: Setting, place: Place) -> Text? {
  match try verse.closed.get(place.note) {
    :other_part => "belongs to {part_name(verse.part().other())}"
    :left_out => "is left out of this verse"
    :left_out_rest => none
  }
}

pub fn part_name(part: Part) -> Text { "the {part.name}" }

pub fn describe_stress(verse: Setting, tune: Tune, at: Int) -> Text {
  sound = verse.sound_of(at) else panic("only a sung syllable can be misplaced")
  (syllable, word) = (verse.syllables[at], word_at(verse.syllables, at))
  quoted = if word == syllable.bare() { "“{word}”" } else { "“{syllable.bare()}” in “{word}”" }
  clash = if syllable.stress == :stressed {
    "stressed, but falls on a weak"
  } else {
    "light, but falls on a strong"
  }

  "{quoted} is {clash} beat in {bar_name(tune, sound.start)}."
}

pub fn describe_syllable(verse: Setting, tune: Tune, at: Int) -> Text {
  sound = verse.sound_of(at) else return ""
  if verse.is_misplaced(tune, sound) { return describe_stress(verse, tune, at) }
  accent = tune.accent(sound.start, sound.length)
  "“{verse.syllables[at].bare()}” falls on a {accent.name} beat in {bar_name(tune, sound.start)}."
}

pub fn summarize(verse: Setting) -> Text {
  var parts: List<Text> = [verse.syllables.size.with_noun("syllable", "syllables")]
  if verse.stretched_syllables() > 0 { parts.push("{verse.stretched_syllables()} stretched") }
  if verse.divided_notes() > 0 {
    parts.push("{verse.divided_notes().with_noun("note", "notes")} divided")
  }

  left_out = verse.silent_notes().size
  if left_out > 0 { parts.push("{left_out.with_noun("note", "notes")} left out") }
  if verse.pins.size > 0 { parts.push(verse.pins.size.with_noun("pin", "pins")) }
  parts.join(" · ")
}
