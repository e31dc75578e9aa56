import ../music/shorthand { notes }

fn two_verses() -> Song {
  Song {
    tune: Tune { notes: notes("C4:4 D4:4 E4:8, F4:16") },
    verses: [Verse { id: 1, text: "go a-way now" }, Verse { id: 2, text: "a b c d" }],
  }
}

fn pinned_pitches(song: Song) -> List<Int?> {
  song.verses.flat_map(
    verse => verse.pins.map(pin => song.tune.notes[pin.place.note].pitch.map(it => Int(it)))
  )
}

test "a pin that would put a breath inside a word is refused" {
  var song = two_verses()
  expect song.pin(:verse(0), 2, Place { note: 3 }) fails fitter.Obstacle.broken_word(1, 2)
  expect song == two_verses()
}

test "pinning a syllable again moves its pin" {
  var song = two_verses()
  song.pin(:verse(0), 1, Place { note: 1 })
  song.pin(:verse(0), 1, Place { note: 2 })
  expect pinned_pitches(song) == [64]
}

test "pins stay on their notes as others come and go" {
  var song = two_verses()
  song.pin(:verse(0), 1, Place { note: 1 })
  song.pin(:verse(1), 2, Place { note: 2 })
  song.insert_note(1, Note { pitch: 72, length: :quarter })
  expect pinned_pitches(song) == [62, 64]
  song.remove_note(0)
  expect pinned_pitches(song) == [62, 64]
  song.remove_note(1)
  expect pinned_pitches(song) == [64]
}

fn with_refrain(melody: Str, verse: Str, refrain: Str) -> Song {
  Song {
    tune: Tune { notes: notes(melody) },
    verses: [Verse { id: 1, text: verse }],
    refrain: Verse { id: 0, text: refrain },
  }
}

// The note that each syllable begins on.
fn notes_of(set: Setting) -> List<Int> {
  set.sounds().filter(it => it.begun() is not none).map(it => Int(it.place.note))
}

test "each part's words pass over the other's notes" {
  song = with_refrain("[C4:4!] D4:4! E4:4! [F4:4! r:4 G4:4!] A4:4!", "a b c", "x y z")
  expect notes_of(song.settings()[0]) == [1, 2, 6] and notes_of(song.refrain_setting()) == [0, 3, 5]
}

test "no word reaches across the other part, though no breath is marked" {
  song = with_refrain("C4:4! [D4:4!] E4:4! [F4:4!]", "a-way", "a-gain")
  expect song.settings()[0].obstacle() == :broken_word(0, 0)
  expect song.refrain_setting().obstacle() == :broken_word(0, 1)
}

test "the refrain's pins stay on their notes as others come and go" {
  var song = with_refrain("C4:4 D4:4, [E4:4 F4:4 G4:4]", "one two", "hey ho")
  song.pin(:refrain, 1, Place { note: 4 })
  song.insert_note(0, Note { pitch: 72, length: :quarter })
  expect notes_of(song.refrain_setting()) == [3, 5]
  song.remove_note(2)
  expect notes_of(song.refrain_setting()) == [2, 4] and song.pin_count() == 1
  song.remove_note(4)
  expect song.pin_count() == 0
}

type Few<T> = List<T> where it.size <= 8

// The model takes the other part's notes out, and fits what's left as a tune with no refrain. That
// moves the beats, so it only says whether the words fit.
test "words fit just if they'd fit their own part's notes as a tune of its own" (
  melody: Few<Note>,
  breaks: Few<Bool>,
  part: Part,
) {
  var own = List<Note>()
  for note in melody {
    if note.pitch is not none and note.is_refrain == (part == :refrain) {
      own.push(Note { ..note, is_refrain: false })
    } else if edit own.last() is some(last) {
      last.has_breath = true
    }
  }

  words = Verse { id: 1, text: breaks.map(it => if it { "la " } else { "la-" }).join("") }
  song = Song { tune: Tune { notes: melody }, verses: [words], refrain: words }
  set = if part == :refrain { song.refrain_setting() } else { song.settings()[0] }
  alone = Setting(Problem { tune: Tune { notes: own }, syllables: syllables(words.text) })
  expect (set.obstacle() is none) == (alone.obstacle() is none)
  if alone.obstacle() is some(:too_many_syllables(_)) { expect set.obstacle() == alone.obstacle() }
}
