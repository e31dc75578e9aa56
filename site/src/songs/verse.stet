// A verse as it's typed, with pins that stay on their syllables while the words change round them.
import json { Json }
import ../fitting/lyrics { syllables }
import ../fitting/rules { Pin }
import ../music/tune { Part, Tune }
import ./change { is_typed_at }
import ./older_verses { VerseV2 }
import ./revision { Revision }

// `left_out` has the position of every note that she has chosen to leave out, even one that's now
// the refrain's. A `Setting` says which of them are in force.
pub data Verse { key id: Int, text: Text = "", pins: List<Pin> = [], left_out: Set<Size> = Set() }

// older_verses.stet has the versions before this one.
pub Verse is Json {
  version = 3
  fn upgrade(take old: VerseV2) -> Verse { old.upgraded() }
}

// The tune that these words are fitted to.
pub fn Verse.own_tune(self, tune: Tune, part: Part) -> Tune {
  tune.for_part(part).without(@left_out)
}

// Leaves a note out, or gives it back.
pub fn Verse.toggle_note(edit self, note: Size) {
  claim @id == old @id and @text == old @text and @pins == old @pins
  claim every other: Size {
    (@left_out.has(other) != old @left_out.has(other)) == (other == note)
  }

  if not @left_out.swap_remove(note) { @left_out.add(note) }
}

// `caret` is where the typing stopped. It tells which of several equal syllables is the new one.
// Returns how many pins passed to syllables that were typed or pasted over their own.
pub fn Verse.retype(edit self, text: Str, caret: Int = 0) -> Int {
  spec revised = Revision(old @text, text, caret)
  claim @id == old @id and @text == text and @pins.size <= old @pins.size
  claim @left_out == old @left_out
  claim are_apart(@pins)
  claim every pin in @pins {
    any was in old @pins { carries_on(revised, was, pin) }
  }

  claim if are_apart(old @pins) {
    every was in old @pins { is_left_alone(revised, was, @pins) }
  }

  // Only plain typing leaves a pin on another spelling without saying so.
  claim if result == 0 and not is_typed_at(old @text, text, caret) {
    every pin in @pins {
      any was in old @pins {
        was.place == pin.place
          and revised.before.spellings.get(was.syllable)
            == revised.after.spellings.get(pin.syllable)
      }
    }
  }

  revision = Revision(@text, text, caret)
  is_typing = is_typed_at(@text, text, caret)
  var kept = List<Pin>(), passed = 0
  for at, pin in @pins {
    invariant every other in kept {
      any i in 0..at { revision.follow(@pins[i]) == other }
    }

    invariant if are_apart(@pins) {
      every i in 0..at { is_left_alone(revision, @pins[i], kept) }
    }

    moved = revision.follow(pin) else continue

    // Two pins meet if their syllables are joined into one.
    if kept.any(other => other.syllable == moved.syllable) { continue }
    kept.push(moved)
    is_respelled =
      revision.before.spellings[pin.syllable] != revision.after.spellings[moved.syllable]
    if is_respelled and not is_typing { passed += 1 }
  }

  @pins = kept
  @text = text
  passed
}

// No syllable has two pins.
pub spec fn are_apart(pins: [Pin]) -> Bool {
  every later, pin in pins {
    every earlier in 0..later { pins[earlier].syllable != pin.syllable }
  }
}

// A pin keeps its note. It keeps its spelling too, unless the verse lost that one and gained the
// other.
pub spec fn carries_on(revision: Revision, was: Pin, pin: Pin) -> Bool {
  (before, after) = (revision.before.spellings, revision.after.spellings)
  pin.place == was.place
    and before.get(was.syllable) is some(own)
    and after.get(pin.syllable) is some(other)
    and (own == other or (gain(before, after, own) < 0 and gain(before, after, other) > 0))
}

pub spec fn gain(before: [Text], after: [Text], spelling: Text) -> Int {
  after.count(it => it == spelling) - before.count(it => it == spelling)
}

// A pin stays if its syllable is before the first one that changed, or after the last.
pub spec fn is_left_alone(revision: Revision, was: Pin, pins: [Pin]) -> Bool {
  (old_count, new_count) = (revision.before.spellings.size, revision.after.spellings.size)
  if was.syllable < revision.changed.from {
    any pin in pins { pin.place == was.place and pin.syllable == was.syllable }
  } else if revision.changed.old_end <= was.syllable < old_count {
    any pin in pins {
      pin.place == was.place and new_count - pin.syllable == old_count - was.syllable
    }
  } else {
    true
  }
}

// The syllables stay as they are, but the star moves the letter that a pin holds on to.
pub fn Verse.toggle_stress(edit self, at: Int) {
  (text, caret) = with_stress_toggled(@text, at)
  _ = @retype(text, caret: caret)
}

// Returns the new text, and where the syllable ends in it.
fn with_stress_toggled(text: Str, at: Int) -> (Text, Int) {
  syllable = syllables(text)[at]
  piece = text[syllable.from..syllable.to]
  marked = if syllable.stress == :stressed { lyrics.without_marks(piece) } else { "*{piece}" }
  ("{text[..syllable.from]}{marked}{text[syllable.to..]}", syllable.from + marked.size)
}
