// A tune and its verses. Fits aren't stored. Each is worked out from the tune and one verse, so
// there's no way for a note that's divided in one verse to reach another.
import json { Json }
import ../fitting/fitter
import ../fitting/lyrics { syllables }
import ../fitting/promises { are_kept, cannot_be_kept }
import ../fitting/rules { Pin, Place, Problem }
import ../fitting/setting { Setting }
import ../fitting/sounds { Sound }
import ../music/tune { Note, Tune }
import ./verse { Verse }

pub data Song { title: Text = "", credit: Text = "", tune: Tune = Tune {}, verses: List<Verse> }

pub Song is Json { is_saved = true }

pub fn Song.new() -> Song { Song { verses: [Verse { id: 1 }] } }

pub fn problem_for(tune: Tune, verse: Verse) -> Problem {
  claim result.tune == tune and result.pins == verse.pins
  claim result.syllables == syllables(verse.text)

  Problem { tune, syllables: syllables(verse.text), pins: verse.pins }
}

// Everything that the page draws, plays or prints of the verses comes from these.
pub fn Song.settings(self) -> List<Setting> {
  claim result.size == @verses.size
  claim every at, verse in @verses { result[at] == Setting(problem_for(@tune, verse)) }
  claim every at, verse in @verses { result[at].shows(problem_for(@tune, verse)) }

  @verses.map(verse => Setting(problem_for(@tune, verse)))
}

// Fails with the obstacle, and changes nothing, if the verse couldn't be sung with this pin.
pub fn Song.pin(edit self, verse: Int, syllable: Size, place: Place) {
  require 0 <= verse < @verses.size
  spec wanted = Pin { syllable, place }
  claim fails
    == not any sung: List<Sound> { sings_with(old @tune, old @verses[verse], wanted, sung) }
  claim if fails { identical(self, old self) }
  claim if succeeds { @verses[verse].pins.has(Pin { syllable, place }) }
  claim every pin in old @verses[verse].pins {
    pin.syllable == syllable or @verses[verse].pins.has(pin)
  }

  claim if succeeds {
    every pin in @verses[verse].pins {
      pin == wanted or (pin.syllable != syllable and old @verses[verse].pins.has(pin))
    }
  }

  claim @verses[verse].text == old @verses[verse].text
  claim identical(@tune, old @tune) and @verses.size == old @verses.size
  claim every at, other in old @verses { at == verse or identical(@verses[at], other) }

  var pinned = copy @verses[verse]
  pinned.pins.retain(pin => pin.syllable != syllable)
  pinned.pins.push(Pin { syllable, place })
  if fitter.fit(problem_for(@tune, pinned)) is :blocked(obstacle) { fail obstacle }
  @verses[verse] = pinned
}

// Whether these sounds keep every promise and the new pin, along with the pins on other syllables.
pub spec fn sings_with(tune: Tune, verse: Verse, new: Pin, sung: [Sound]) -> Bool {
  are_kept(Problem { tune, syllables: syllables(verse.text) }, sung)
    and promises.keeps_pin(new, sung)
    and every pin in verse.pins {
      pin.syllable == new.syllable or promises.keeps_pin(pin, sung)
    }
}

// The pins that can stay if the verse is to fit, oldest first. It's none if the pins aren't to
// blame.
pub fn workable_pins(tune: Tune, verse: Verse) -> List<Pin>? {
  spec unpinned = Problem { tune, syllables: syllables(verse.text) }
  claim (result is none) == cannot_be_kept(unpinned)
  claim if result is some(kept) {
    not cannot_be_kept(Problem { ..unpinned, pins: kept })
      and (every pin in kept { verse.pins.has(pin) })
      and every pin in verse.pins {
        kept.has(pin) or is_in_the_way(pin, Problem { ..unpinned, pins: kept })
      }
  }

  var trial = Problem { tune, syllables: syllables(verse.text) }
  if fitter.fit(trial) is :blocked(_) { return none }
  for at, pin in verse.pins {
    invariant every tried in verse.pins[..at] {
      trial.pins.has(tried) or is_in_the_way(tried, trial)
    }

    trial.pins.push(pin)
    if fitter.fit(trial) is :blocked(_) { _ = trial.pins.pop() }
  }

  trial.pins
}

pub spec fn is_in_the_way(pin: Pin, problem: Problem) -> Bool {
  every sung: List<Sound> {
    not (are_kept(problem, sung) and promises.keeps_pin(pin, sung))
  }
}

// It takes the lowest free id, since a file's highest may have no number after it.
pub fn Song.add_verse(edit self) {
  claim @verses.size == old @verses.size + 1 and @verses[..@verses.size - 1] == old @verses
  claim every verse in old @verses { verse.id != @verses[@verses.size - 1].id }

  var id = 1
  while @verses.any(verse => verse.id == id) { id += 1 }
  @verses.push(Verse { id })
}

pub fn Song.insert_note(edit self, at: Int, note: Note) {
  require 0 <= at <= @tune.notes.size
  claim @tune.notes == old @tune.notes[..at] + [note] + old @tune.notes[at..]
  claim has_same_words(old @verses, @verses)
  claim every row, verse in old @verses { are_shifted(verse.pins, @verses[row].pins, at, 1) }
  claim every row, verse in old @verses {
    are_on_like_notes(old @tune, verse.pins, @tune, @verses[row].pins)
  }

  @tune.notes.insert(at, note)
  for edit verse in @verses { shift(edit verse.pins, at, 1) }
}

// The pins on the note go with it.
pub fn Song.remove_note(edit self, at: Size) {
  require at < @tune.notes.size
  claim @tune.notes == old @tune.notes[..at] + old @tune.notes[at + 1..]
  claim has_same_words(old @verses, @verses)
  claim every row, verse in old @verses {
    others = verse.pins.filter(pin => pin.place.note != at)
    are_shifted(others, @verses[row].pins, at + 1, -1)
      and are_on_like_notes(old @tune, others, @tune, @verses[row].pins)
  }

  _ = @tune.notes.remove(at)
  for edit verse in @verses {
    verse.pins.retain(pin => pin.place.note != at)
    shift(edit verse.pins, at + 1, -1)
  }
}

fn shift(edit pins: List<Pin>, from: Int, steps: Int) {
  claim are_shifted(old pins, pins, from, steps)

  for edit pin in pins {
    if pin.place.note >= from { pin.place.note += steps }
  }
}

pub spec fn has_same_words(before: [Verse], after: [Verse]) -> Bool {
  after.size == before.size
    and every row, verse in before { after[row].id == verse.id and after[row].text == verse.text }
}

// Whether the pins are as they were, except that those from the note `from` on have moved.
pub spec fn are_shifted(before: [Pin], after: [Pin], from: Int, steps: Int) -> Bool {
  after.size == before.size and every at, pin in before {
    after[at].syllable == pin.syllable
      and after[at].letter == pin.letter
      and after[at].last_letter == pin.last_letter
      and after[at].place.is_second == pin.place.is_second
      and after[at].place.note == pin.place.note + if pin.place.note >= from { steps } else { 0 }
  }
}

// No pin has slipped onto a note that sounds different, or off the end of the tune.
pub spec fn are_on_like_notes(old_tune: Tune, before: [Pin], tune: Tune, after: [Pin]) -> Bool {
  after.size == before.size and every at, pin in before {
    tune.notes.get(after[at].place.note) == old_tune.notes.get(pin.place.note)
  }
}

pub fn Song.pin_count(self) -> Int { @verses.sum(verse => verse.pins.size) }
