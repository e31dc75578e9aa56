// Tests a song's fits and its edits, which are in fits.stet, pins.stet and renumbering.stet.
import ../fitting/fitter
import ../fitting/lyrics { syllables }
import ../fitting/rules { Place, Problem }
import ../fitting/setting { Setting }
import ../music/shorthand { notes }
import ../music/tune { Note, Part }
import ./fits { refrain_setting, verse_settings }
import ./pins { add_pin }
import ./renumbering { insert_note, remove_note }

fn two_verses() -> Song {
  Song {
    tune: Tune { notes: notes("C4:4 D4:4 E4:8, F4:16") },
    verses: [Verse { id: 1, text: "go a-way now" }, Verse { id: 2, text: "a b c d" }],
  }
}

fn pinned_pitches(song: Song) -> List<Int?> {
  song.verses.flat_map(
    verse => verse.pins.map(pin => song.tune.notes[pin.place.note].pitch.map(it => Int(it)))
  )
}

test "a pin that would put a breath inside a word is refused" {
  var song = two_verses()
  expect add_pin(edit song, :verse(0), 2, Place { note: 3 }) fails fitter.Obstacle.broken_word(1, 2)
  expect song == two_verses()
}

test "pinning a syllable again moves its pin" {
  var song = two_verses()
  add_pin(edit song, :verse(0), 1, Place { note: 1 })
  add_pin(edit song, :verse(0), 1, Place { note: 2 })
  expect pinned_pitches(song) == [64]
}

test "pins stay on their notes as others come and go" {
  var song = two_verses()
  add_pin(edit song, :verse(0), 1, Place { note: 1 })
  add_pin(edit song, :verse(1), 2, Place { note: 2 })
  insert_note(edit song, 1, Note { pitch: 72, length: :quarter })
  expect pinned_pitches(song) == [62, 64]
  remove_note(edit song, 0)
  expect pinned_pitches(song) == [62, 64]
  remove_note(edit song, 1)
  expect pinned_pitches(song) == [64]
}

fn with_refrain(melody: Str, verse: Str, refrain: Str) -> Song {
  Song {
    tune: Tune { notes: notes(melody) },
    verses: [Verse { id: 1, text: verse }],
    refrain: Verse { id: 0, text: refrain },
  }
}

// The note that each syllable begins on.
fn notes_of(set: Setting) -> List<Int> {
  set.sounds().filter(it => it.begun() is not none).map(it => Int(it.place.note))
}

test "each part's words pass over the other's notes" {
  song = with_refrain("[C4:4!] D4:4! E4:4! [F4:4! r:4 G4:4!] A4:4!", "a b c", "x y z")
  expect notes_of(verse_settings(song)[0]) == [1, 2, 6]
    and notes_of(refrain_setting(song)) == [0, 3, 5]
}

test "no word reaches across the other part, though no breath is marked" {
  song = with_refrain("C4:4! [D4:4!] E4:4! [F4:4!]", "a-way", "a-gain")
  expect verse_settings(song)[0].obstacle() == :broken_word(0, 0)
  expect refrain_setting(song).obstacle() == :broken_word(0, 1)
}

test "the refrain's pins stay on their notes as others come and go" {
  var song = with_refrain("C4:4 D4:4, [E4:4 F4:4 G4:4]", "one two", "hey ho")
  add_pin(edit song, :refrain, 1, Place { note: 4 })
  insert_note(edit song, 0, Note { pitch: 72, length: :quarter })
  expect notes_of(refrain_setting(song)) == [3, 5]
  remove_note(edit song, 2)
  expect notes_of(refrain_setting(song)) == [2, 4] and song.pin_count() == 1
  remove_note(edit song, 4)
  expect song.pin_count() == 0
}

type Few<T> = List<T> where it.size <= 8

// The model takes the other part's notes out, and fits what's left as a tune with no refrain. That
// moves the beats, so it only says whether the words fit.
test "words fit just if they'd fit their own part's notes as a tune of its own" (
  melody: Few<Note>,
  breaks: Few<Bool>,
  part: Part,
) {
  var own = List<Note>()
  for note in melody {
    if note.pitch is not none and note.is_refrain == (part == :refrain) {
      own.push(Note { ..note, is_refrain: false })
    } else if edit own.last() is some(last) {
      last.has_breath = true
    }
  }

  words = Verse { id: 1, text: breaks.map(it => if it { "la " } else { "la-" }).join("") }
  song = Song { tune: Tune { notes: melody }, verses: [words], refrain: words }
  set = if part == :refrain { refrain_setting(song) } else { verse_settings(song)[0] }
  alone =
    Setting(:verse(0), Problem { tune: Tune { notes: own }, syllables: syllables(words.text) })
  expect (set.obstacle() is none) == (alone.obstacle() is none)
  if alone.obstacle() is some(:too_many_syllables(_)) { expect set.obstacle() == alone.obstacle() }
}

fn leaving_out(melody: Str, text: Str, left_out: [Size]) -> Song {
  Song {
    tune: Tune { notes: notes(melody) },
    verses: [Verse { id: 1, text, left_out: Set.of(left_out) }, Verse { id: 2, text }],
  }
}

test "a verse passes over a note that it leaves out, wherever that is, and no other verse does" {
  (note, expected) = each((0, [1, 2, 3]), (1, [0, 2, 3]), (3, [0, 1, 2]))
  song = leaving_out("C4:4!^ ".repeat(4), "a b c", [note])
  expect verse_settings(song).map(notes_of) == [expected, [0, 1, 2]]
}

test "no word reaches across a note that's left out" {
  expect verse_settings(leaving_out("C4:4! D4:4! E4:4!", "a-way", [1]))[0].obstacle()
    == :broken_word(0, 1)
}

test "a note that's left out cuts a slur" {
  song = leaving_out("C4:4! D4:4!~ E4:4!~ F4:4!", "a b", [0])
  expect verse_settings(song).map(notes_of) == [[1, 3], [0, 3]]
}

// The model writes rests into the tune itself.
test "a verse is sung as it would be if the notes that it leaves out were rests" (
  melody: Few<(Note, Bool)>,
  breaks: Few<Bool>,
) {
  typed = Verse { id: 1, text: breaks.map(it => if it { "*la " } else { "la-" }).join("") }
  whole = Song {
    tune: Tune { notes: melody.map(it => it.0) },
    verses: [typed, typed],
    refrain: typed,
  }

  var song = copy whole, model = copy whole
  for at, (note, is_left_out) in melody {
    if not is_left_out { continue }
    song.verses[0].toggle_note(at)
    if not note.is_refrain { model.tune.notes[at].pitch = none }
  }

  expect verse_settings(song)[0].sounds() == verse_settings(model)[0].sounds()
  expect verse_settings(song)[1] == verse_settings(whole)[1]
  expect refrain_setting(song) == refrain_setting(whole)
}

type NoteEdit = insert | remove | toggle

// The model keeps each choice beside its note.
test "the notes that are left out stay the same ones as others come and go" (
  edits: List<(NoteEdit, u8)>,
) {
  var song = leaving_out("C4:4 D4:4 E4:4", "", [1]), model: List<Bool> = [false, true, false]
  for (kind, number) in edits {
    if kind == :insert or model.is_empty() {
      at = number % (model.size + 1)
      insert_note(edit song, at, Note { pitch: 60, length: :quarter })
      model.insert(at, false)
    } else if kind == :remove {
      remove_note(edit song, number % model.size)
      _ = model.remove(number % model.size)
    } else {
      song.verses[0].toggle_note(number % model.size)
      model[number % model.size] = not model[number % model.size]
    }

    expect List.filled_by(model.size, at => song.verses[0].left_out.has(at)) == model
    expect song.verses.map(it => it.left_out.size) == [model.count(it => it), 0]
  }
}
