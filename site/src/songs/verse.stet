// A verse as it's typed, with pins that stay on their syllables while the words change round them.
import json { Json }
import ../fitting/lyrics { Syllable, syllables }
import ../fitting/rules { Pin }

pub data Verse { key id: Int, text: Text = "", pins: List<Pin> = [] }

pub Verse is Json

// The bytes `from..old_end` of the old text became the bytes `from..new_end` of the new.
data Change { from: Int, old_end: Int, new_end: Int }

// `caret` is where the typing stopped. It tells which of several equal syllables is the new one.
pub fn Verse.retype(edit self, text: Str, caret: Int = 0) {
  change = find_change(@text.bytes, text.bytes, caret)
  (before, after) = (syllables(@text), syllables(text))
  var kept = List<Pin>()
  for pin in @pins {
    moved = follow(pin, change, before, after) else continue

    // Two pins meet if their syllables are joined into one.
    if not kept.any(other => other.syllable == moved.syllable) { kept.push(moved) }
  }

  @pins = kept
  @text = text
}

pub fn Verse.toggle_stress(edit self, at: Int) {
  syllable = syllables(@text)[at]
  piece = @text[syllable.from..syllable.to]
  marked = if syllable.stress == :stressed { lyrics.without_marks(piece) } else { "*{piece}" }

  // The syllables stay as they are, so the pins have nothing to follow.
  @text = "{@text[..syllable.from]}{marked}{@text[syllable.to..]}"
}

fn find_change(before: [u8], after: [u8], caret: Int) -> Change {
  untouched = min(shared_end(before, after), max(after.size - caret, 0))
  var from = 0
  while from < min(before.size, after.size) - untouched and before[from] == after[from] {
    from += 1
  }

  // More than that may be unchanged, as when a revised verse is pasted over the old one.
  tail = shared_end(before[from..], after[from..])
  Change { from, old_end: before.size - tail, new_end: after.size - tail }
}

fn shared_end(a: [u8], b: [u8]) -> Int {
  var count = 0
  while count < min(a.size, b.size) and a[a.size - 1 - count] == b[b.size - 1 - count] {
    count += 1
  }

  count
}

// Returns none if the pin's syllable was deleted.
fn follow(pin: Pin, change: Change, before: [Syllable], after: [Syllable]) -> Pin? {
  syllable = try before.get(pin.syllable)
  size = syllable.to - syllable.from

  // The pin holds on to its own letter, or failing that to another of its syllable's.
  for tried in 0..size {
    at = change.new_position(syllable.from + (pin.letter % size + tried) % size) else continue
    found = after.find_where(it => it.from <= at < it.to) else continue
    return Pin { syllable: found, place: pin.place, letter: at - after[found].from }
  }

  // A syllable that's typed over hands its pin to the one that takes its place.
  if before.size == after.size { Pin { ..pin, letter: 0 } } else { none }
}

fn Change.new_position(self, at: Int) -> Int? {
  if at < @from { at } else if at >= @old_end { at - @old_end + @new_end } else { none }
}
