// Reads a song from a file, or from the browser's storage. The text may have been written by hand,
// so its ids, its pins, its line ends, its pickup and the notes that it leaves out aren't trusted.
import json
import ../fitting/lyrics { syllables }
import ../fitting/rules { Pin }
import ../music/tune { Tune }
import ./song { Song }
import ./verse { Verse, are_apart }

pub fn read_song(text: Str) -> Song? {
  claim if result is some(found) { is_well_formed(found) }
  claim if json.try_decode<Song>(text) is some(saved) and not saved.verses.is_empty() {
    result is some(found) and loses_nothing(saved, found)
  }

  found = try json.try_decode<Song>(text)
  if found.verses.is_empty() { none } else { mended(found) }
}

// What the page relies on in a song.
pub spec fn is_well_formed(song: Song) -> Bool {
  not song.verses.is_empty()
    and song.tune.pickup < song.tune.meter.bar_ticks
    and have_own_ids(song.verses)
    and has_real_pins(song.refrain, song.tune.notes.size)
    and song.refrain.left_out.is_empty()
    and every verse in song.verses {
      has_real_pins(verse, song.tune.notes.size)
        and every note in verse.left_out { note < song.tune.notes.size }
    }
}

pub fn have_own_ids(verses: [Verse]) -> Bool {
  every later, verse in verses {
    every earlier in 0..later { verses[earlier].id != verse.id }
  }
}

pub spec fn has_real_pins(verse: Verse, notes: Int) -> Bool {
  are_apart(verse.pins) and every pin in verse.pins {
    pin.syllable < syllables(verse.text).size and pin.place.note < notes
  }
}

// Only the ids, the pickup, the line ends, and the pins and left-out notes that can't be used may
// differ.
spec fn loses_nothing(saved: Song, opened: Song) -> Bool {
  opened.title == saved.title
    and opened.credit == saved.credit
    and opened.tune == (Tune { ..saved.tune, pickup: opened.tune.pickup })
    and (saved.tune.pickup >= saved.tune.meter.bar_ticks or opened.tune.pickup == saved.tune.pickup)
    and keeps_verse(saved.refrain, opened.refrain, saved.tune.notes.size)
    and opened.verses.size == saved.verses.size
    and every at, verse in saved.verses {
      keeps_verse(verse, opened.verses[at], saved.tune.notes.size)
        and every note in 0..saved.tune.notes.size {
          opened.verses[at].left_out.has(note) == verse.left_out.has(note)
        }
    }
}

spec fn keeps_verse(saved: Verse, opened: Verse, notes: Int) -> Bool {
  (saved.text.has('\r') or opened.text == saved.text)
    and (every pin in opened.pins { saved.pins.has(pin) })
    and every pin in saved.pins {
      pin.syllable >= syllables(opened.text).size
        or pin.place.note >= notes
        or any kept in opened.pins { kept.syllable == pin.syllable }
    }
}

fn mended(saved: Song) -> Song {
  require not saved.verses.is_empty()
  claim is_well_formed(result)
  claim if is_well_formed(saved)
      and not saved.refrain.text.has('\r')
      and every verse in saved.verses { not verse.text.has('\r') } {
    result == saved
  }

  claim loses_nothing(saved, result)
  claim every at, verse in saved.verses {
    result.verses[at].text == with_plain_line_ends(verse.text)
  }

  claim result.refrain.text == with_plain_line_ends(saved.refrain.text)

  keeps_ids = have_own_ids(saved.verses)
  var fixed = copy saved
  for at, verse in saved.verses {
    invariant identical(fixed, Song { ..saved, verses: fixed.verses })
    invariant fixed.verses.size == saved.verses.size
    invariant every done in 0..at {
      (was, now) = (saved.verses[done], fixed.verses[done])
      now.id == (if keeps_ids { was.id } else { done + 1 })
        and is_mended(was, now, saved.tune.notes.size)
    }

    fixed.verses[at] = mended_words(verse, saved.tune.notes.size)
    if not keeps_ids { fixed.verses[at].id = at + 1 }
  }

  fixed.refrain = mended_words(Verse { ..saved.refrain, left_out: Set() }, saved.tune.notes.size)
  fixed.tune.set_meter(saved.tune.meter)
  fixed
}

fn mended_words(saved: Verse, note_count: Int) -> Verse {
  claim result.id == saved.id and is_mended(saved, result, note_count)

  text = with_plain_line_ends(saved.text)
  Verse {
    ..saved,
    text,
    pins: real_pins(saved.pins, syllables(text).size, note_count),
    left_out: saved.left_out.filter(note => note < note_count),
  }
}

spec fn is_mended(saved: Verse, now: Verse, note_count: Int) -> Bool {
  now.text == with_plain_line_ends(saved.text)
    and has_real_pins(now, note_count)
    and keeps_verse(saved, now, note_count)
    and (every note: Size {
      now.left_out.has(note) == (saved.left_out.has(note) and note < note_count)
    })
    and (not has_real_pins(saved, note_count) or saved.text.has('\r') or now.pins == saved.pins)
}

// A text box changes any other kind, which would make the first keystroke look like a paste.
fn with_plain_line_ends(text: Str) -> Text {
  if text.has('\r') { text.replace("\r\n", "\n").replace("\r", "\n") } else { text }
}

// Leaves out a pin on a syllable or a note that isn't there, and a second pin on one syllable.
fn real_pins(pins: [Pin], syllable_count: Int, note_count: Int) -> List<Pin> {
  claim are_apart(result)
  claim every pin in result {
    pins.has(pin) and pin.syllable < syllable_count and pin.place.note < note_count
  }

  claim if are_apart(pins) {
    result == pins.filter(pin => pin.syllable < syllable_count and pin.place.note < note_count)
  }

  claim every pin in pins {
    pin.syllable >= syllable_count
      or pin.place.note >= note_count
      or any other in result { other.syllable == pin.syllable }
  }

  var kept = List<Pin>()
  for pin in pins {
    if pin.syllable >= syllable_count or pin.place.note >= note_count { continue }
    if not kept.any(other => other.syllable == pin.syllable) { kept.push(pin) }
  }

  kept
}
