import ../music/tune { Note, Tune }
import ./fits { refrain_setting, verse_settings }
import ./pins { add_pin }
import ./verse { Verse }

// The song after a drop at the nearest place that takes one, however far away that is.
fn dropped(song: Song, stanza: Stanza, syllable: Size, from: Place, way: Int) -> Song? {
  var places = List<Place>()
  for note in 0..song.tune.notes.size {
    for is_second in [false, true] { places.push(Place { note, is_second }) }
  }

  if way < 0 { places.reverse() }
  for place in places[(places.find(from) else panic("it's in the tune")) + 1..] {
    var next = copy song
    add_pin(edit next, stanza, syllable, place) catch _ { continue }
    return next
  }

  none
}

type Few<T> = List<T> where it.size <= 3

test "a nudge goes to the nearest place that a drag could" (
  phrases: (u8, u8),
  odd_notes: Few<(u8, Note)>,
  may_divide: Bool,
  words: (u8, u8),
  drops: Few<(u8, u8, Bool)>,
  is_refrain: Bool,
  left_out: Few<u8>,
) {
  set_time_limit(120s)
  var melody = List<Note>()
  for size in [phrases.0, phrases.1] {
    melody.grow_by(12 - size % 12, Note { pitch: 60, length: :quarter, may_divide, is_refrain })
    melody[melody.size - 1].has_breath = true
  }

  for (at, note) in odd_notes { melody[at % melody.size] = note }
  text = "{"la-".repeat(words.0 % 3)}la {"la-".repeat(9 - words.1 % 10)}la"
  typed = Verse { id: 1, text }
  var song = Song { tune: Tune { notes: melody }, verses: [typed], refrain: typed }
  for note in left_out { song.verses[0].toggle_note(note % melody.size) }
  stanza: Stanza = if is_refrain { :refrain } else { :verse(0) }
  count = verse_settings(song)[0].syllables.size
  for (syllable, note, is_second) in drops {
    add_pin(edit song, stanza, syllable % count, Place {
      note: note % melody.size,
      is_second,
    }) catch _ {
      continue
    }
  }

  set = if is_refrain { refrain_setting(song) } else { verse_settings(song)[0] }
  for sound in set.sounds() {
    syllable = sound.begun() else continue
    for way in [-1, 1] {
      outcome = nudge(song, stanza, syllable, sound.place, way)
      reached = if outcome is :pinned(next) { some(next) } else { none }
      expect reached == dropped(song, stanza, syllable, sound.place, way)
    }
  }
}
