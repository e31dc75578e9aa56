// What's heard of a verse. A syllable that's carried over notes of one pitch is a single tone.
import ../music/pitch { Pitch }
import ../music/tune { Tune }
import ./sounds { Sound }

// It lasts from the tick `start` to `end`. Its last note takes `last_ticks` of that.
pub data Tone { pitch: Pitch, start: Int, end: Int, last_ticks: Int }

// The tone that the sound `at` is a part of, or none for a rest.
pub fn tone_at(tune: Tune, sung: [Sound], at: Size) -> Tone? {
  require at < sung.size
  claim result?.pitch == tune.notes[sung[at].place.note].pitch

  (first, last) = tied_sounds(tune, sung, at)
  Tone {
    pitch: try pitch_of(tune, sung[at]),
    start: sung[first].start,
    end: sung[last].end(),
    last_ticks: sung[last].length.ticks,
  }
}

// A note that's left out has no tone, and no other note's tone is held through it.
pub proof fn left_out_is_silent(tune: Tune, left_out: Set<Size>, sung: [Sound], at: Size) {
  require at < sung.size and every sound in sung { sound.place.note < tune.notes.size }

  spec own = tune.without(left_out)
  spec tied = tied_sounds(own, sung, at)
  claim every other in tied.0..=tied.1 {
    note = sung[other].place.note
    if left_out.has(note) and not tune.notes[note].is_refrain { tone_at(own, sung, at) is none }
  }
}

// The first and the last of the sounds that make one tone with this one.
fn tied_sounds(tune: Tune, sung: [Sound], at: Size) -> (Int, Int) {
  require at < sung.size
  claim 0 <= result.0 <= at <= result.1 < sung.size

  // No tone swallows a new syllable, a new pitch or a note that has no words.
  claim every other in result.0..=result.1 { other == at or are_alike(tune, sung[other], sung[at]) }

  // No tie is struck twice.
  claim result.0 == 0 or not are_alike(tune, sung[result.0 - 1], sung[at])
  claim result.1 == sung.size - 1 or not are_alike(tune, sung[result.1 + 1], sung[at])

  var first: Int = at, last: Int = at
  while first > 0 and is_tied(tune, sung[first - 1], sung[first]) { first -= 1 }
  while last + 1 < sung.size and is_tied(tune, sung[last], sung[last + 1]) { last += 1 }
  (first, last)
}

// Whether both are sung to the same syllable, at the same pitch. Each part counts its own.
spec fn are_alike(tune: Tune, a: Sound, b: Sound) -> Bool {
  a.voice != :wordless
    and a.syllable() == b.syllable()
    and tune.notes[a.place.note].is_refrain == tune.notes[b.place.note].is_refrain
    and tune.notes[a.place.note].pitch == tune.notes[b.place.note].pitch
}

fn is_tied(tune: Tune, before: Sound, sound: Sound) -> Bool {
  sound.syllable() is some(syllable)
    and before.syllable() == syllable
    and tune.notes[before.place.note].is_refrain == tune.notes[sound.place.note].is_refrain
    and pitch_of(tune, before) == pitch_of(tune, sound)
}

fn pitch_of(tune: Tune, sound: Sound) -> Pitch? { tune.notes[sound.place.note].pitch }
