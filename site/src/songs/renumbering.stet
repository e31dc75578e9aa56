// Adds and deletes notes. A pin or a choice to leave a note out names its note by position, so
// those in every verse and the refrain are renumbered to match.
import ../fitting/rules { Pin }
import ../music/tune { Note, Tune }
import ./song { Song }
import ./verse { Verse }

type NoteChange = inserted(Size) | removed(Size)

// Where a note is afterward, if it's still there.
fn NoteChange.new_position(self, note: Size) -> Size {
  match self {
    :inserted(at) if note >= at => note + 1
    :removed(at) if note > at => note - 1
    else => note
  }
}

pub fn insert_note(edit song: Song, at: Int, note: Note) {
  require 0 <= at <= song.tune.notes.size
  claim song.tune.notes == old song.tune.notes[..at] + [note] + old song.tune.notes[at..]
  claim is_renumbered(old song, song, :inserted(at))
  claim keeps_pins_on_like_notes(old song, song, :inserted(at))

  song.tune.notes.insert(at, note)
  renumber(edit song, :inserted(at))
}

// The pins on the note go with it, and so does any choice to leave it out.
pub fn remove_note(edit song: Song, at: Size) {
  require at < song.tune.notes.size
  claim song.tune.notes == old song.tune.notes[..at] + old song.tune.notes[at + 1..]
  claim is_renumbered(old song, song, :removed(at))
  claim keeps_pins_on_like_notes(old song, song, :removed(at))

  _ = song.tune.notes.remove(at)
  renumber(edit song, :removed(at))
}

fn renumber(edit song: Song, change: NoteChange) {
  claim identical(song.tune, old song.tune) and is_renumbered(old song, song, change)

  for edit verse in song.verses { follow(edit verse, change) }
  follow(edit song.refrain, change)
}

fn follow(edit words: Verse, change: NoteChange) {
  claim has_followed(old words, words, change)

  if change is :removed(at) {
    words.pins.retain(pin => pin.place.note != at)
    words.left_out.retain(note => note != at)
  }

  for edit pin in words.pins { pin.place.note = change.new_position(pin.place.note) }
  words.left_out = Set.of(words.left_out.map(note => change.new_position(note)))
}

// The rest of this file is what the claims say. None of it runs, or uses `new_position`.

spec fn all_words(song: Song) -> List<Verse> { song.verses + [song.refrain] }

spec fn is_renumbered(before: Song, after: Song, change: NoteChange) -> Bool {
  after.verses.size == before.verses.size
    and every row, words in all_words(before) { has_followed(words, all_words(after)[row], change) }
}

// The words are the same, and each pin and each choice is on the note that it was on.
spec fn has_followed(before: Verse, after: Verse, change: NoteChange) -> Bool {
  if after.id != before.id or after.text != before.text { return false }
  (pins, chosen) = (surviving_pins(before, change), before.left_out)
  match change {
    :inserted(at) => are_shifted(pins, after.pins, at, 1)
      and not after.left_out.has(at)
      and every was in 0..Size.largest() {
        after.left_out.has(if was < at { was } else { was + 1 }) == chosen.has(was)
      }
    :removed(at) => are_shifted(pins, after.pins, at + 1, -1) and every now in 0..Size.largest() {
      after.left_out.has(now) == chosen.has(if now < at { now } else { now + 1 })
    }
  }
}

spec fn surviving_pins(words: Verse, change: NoteChange) -> List<Pin> {
  if change is :removed(at) { words.pins.filter(pin => pin.place.note != at) } else { words.pins }
}

// Whether the pins are as they were, except that those from the note `from` on have moved.
spec fn are_shifted(before: [Pin], after: [Pin], from: Int, steps: Int) -> Bool {
  after.size == before.size and every at, pin in before {
    after[at].syllable == pin.syllable
      and after[at].letter == pin.letter
      and after[at].last_letter == pin.last_letter
      and after[at].place.is_second == pin.place.is_second
      and after[at].place.note == pin.place.note + if pin.place.note >= from { steps } else { 0 }
  }
}

// No pin has slipped onto a note that sounds different, or off the end of the tune.
spec fn keeps_pins_on_like_notes(before: Song, after: Song, change: NoteChange) -> Bool {
  every row, words in all_words(before) {
    (was, now) = (surviving_pins(words, change), all_words(after)[row].pins)
    are_on_like_notes(before.tune, was, after.tune, now)
  }
}

spec fn are_on_like_notes(old_tune: Tune, before: [Pin], tune: Tune, after: [Pin]) -> Bool {
  after.size == before.size and every at, pin in before {
    tune.notes.get(after[at].place.note) == old_tune.notes.get(pin.place.note)
  }
}
