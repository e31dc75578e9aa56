import ../music/shorthand { notes }

fn two_verses() -> Song {
  Song {
    tune: Tune { notes: notes("C4:4 D4:4 E4:8, F4:16") },
    verses: [Verse { id: 1, text: "go a-way now" }, Verse { id: 2, text: "a b c d" }],
  }
}

fn pinned_pitches(song: Song) -> List<Int?> {
  song.verses.flat_map(
    verse => verse.pins.map(pin => song.tune.notes[pin.place.note].pitch.map(it => Int(it)))
  )
}

test "a pin that would put a breath inside a word is refused" {
  var song = two_verses()
  expect song.pin(0, 2, Place { note: 3 }) fails fitter.Obstacle.broken_word(1, 2)
  expect song == two_verses()
}

test "pinning a syllable again moves its pin" {
  var song = two_verses()
  song.pin(0, 1, Place { note: 1 })
  song.pin(0, 1, Place { note: 2 })
  expect pinned_pitches(song) == [64]
}

test "pins stay on their notes as others come and go" {
  var song = two_verses()
  song.pin(0, 1, Place { note: 1 })
  song.pin(1, 2, Place { note: 2 })
  song.insert_note(1, Note { pitch: 72, length: :quarter })
  expect pinned_pitches(song) == [62, 64]
  song.remove_note(0)
  expect pinned_pitches(song) == [62, 64]
  song.remove_note(1)
  expect pinned_pitches(song) == [64]
}
