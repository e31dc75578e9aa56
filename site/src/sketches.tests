// Songs for tests to draw. Each verse is written from one way to sing it, so it's known to fit.
import ./fitting/rules { Pin, Place }
import ./music/meter { Meter }
import ./music/tune { Length, Note, Stretch, Tune }
import ./songs/song { Song }
import ./songs/verse { Verse }

type Count = Int where 0 <= it <= 2

// What one verse would like to do on one note.
pub data Wish { syllables: Count, ends_word: Bool, is_long: Bool, is_pinned: Bool }

pub type Kind = rest | low | high | before_breath

pub data Step {
  kind: Kind,
  length: Length,
  stretch: Stretch,
  wishes: (Wish, Wish),
  is_refrain: Bool = false,
}

pub data Sketch { steps: List<Step>, meter: Meter, pickup: u8 }

// A syllable as it should be drawn. If it's pinned, `tick` is when it begins.
pub data Lyric { text: Text, ends_word: Bool, tick: Int? }

// The song, and the syllables of each of its verses. It has no refrain.
pub fn Sketch.song(self) -> (Song, List<List<Lyric>>) {
  (song, lyrics, _) = Sketch {
    ..self,
    steps: @steps.map(step => Step { ..step, is_refrain: false }),
  }.song_with_refrain()

  (song, lyrics)
}

// The refrain's syllables come last.
pub fn Sketch.song_with_refrain(self) -> (Song, List<List<Lyric>>, List<Lyric>) {
  notes = @steps.map(step => Note {
    pitch: match step.kind {
      :rest => none
      :low => 61
      :high | :before_breath => 79
    },
    length: step.length,
    has_breath: step.kind == :before_breath,
    stretch: step.stretch,
    is_refrain: step.is_refrain,
  })

  tune = Tune { notes, meter: @meter, pickup: @pickup % @meter.bar_ticks }
  (for_verses, for_refrain) = (sung_by(notes, false), sung_by(notes, true))
  (first, first_lyrics) = write_verse(1, for_verses, @steps.map(step => step.wishes.0))
  (second, second_lyrics) = write_verse(2, for_verses, @steps.map(step => step.wishes.1))
  (refrain, refrain_lyrics) = write_verse(0, for_refrain, @steps.map(step => step.wishes.0))
  (Song { tune, verses: [first, second], refrain }, [first_lyrics, second_lyrics], refrain_lyrics)
}

// A first verse that's written for the notes that it has left.
pub fn Sketch.verse_without(self, left_out: Set<Size>) -> Verse {
  var notes = sung_by(@song_with_refrain().0.tune.notes, false)
  for at in left_out { notes[at].pitch = none }
  Verse { ..write_verse(1, notes, @steps.map(step => step.wishes.0)).0, left_out }
}

fn sung_by(notes: [Note], is_refrain: Bool) -> List<Note> {
  notes.map(note => if note.is_refrain == is_refrain { note } else { Note { ..note, pitch: none } })
}

fn write_verse(id: Int, notes: [Note], wishes: [Wish]) -> (Verse, List<Lyric>) {
  var verse = Verse { id }, lyrics = List<Lyric>(), tick = 0
  for at, note in notes {
    wish = wishes[at]
    for part in 0..syllables_on(notes, at, wish.syllables) {
      first_part = if note.length.is_dotted {
        note.length.ticks * 2 / 3
      } else {
        note.length.ticks / 2
      }

      if wish.is_pinned {
        verse.pins.push(Pin {
          syllable: lyrics.size,
          place: Place { note: at, is_second: part == 1 },
        })
      }

      // No two are alike, so that one can't be drawn in place of another.
      lyrics.push(Lyric {
        text: "{if wish.is_long { "strength" } else { "i" }}{id}x{lyrics.size}",
        ends_word: wish.ends_word,
        tick: if wish.is_pinned { tick + part * first_part } else { none },
      })
    }

    ends_phrase = note.has_breath or note.pitch is none or at == notes.size - 1
    if ends_phrase and edit lyrics.last() is some(last) { last.ends_word = true }
    tick += note.length.ticks
  }

  verse.text = lyrics.map(it => "{it.text}{if it.ends_word { " " } else { "-" }}").join("")
  (verse, lyrics)
}

fn syllables_on(notes: [Note], at: Int, wanted: Int) -> Int {
  note = notes[at]
  follows_on = at > 0 and notes[at - 1].pitch is not none and not notes[at - 1].has_breath
  if note.pitch is none or (follows_on and note.stretch == :required) { return 0 }
  fewest = if follows_on and note.stretch == :allowed { 0 } else { 1 }
  wanted.clamp(fewest, if note.length == :sixteenth { 1 } else { 2 })
}

// How many barlines have gone by at this tick.
pub fn barlines_before(tune: Tune, tick: Int) -> Int {
  var count = 0
  for at in 1..=tick {
    if at % tune.meter.bar_ticks == tune.pickup { count += 1 }
  }

  count
}
