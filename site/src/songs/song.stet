// A tune, its verses and its refrain. Fits aren't stored. Each is worked out from the tune and one
// stanza, so a note that's divided in one verse has no way to reach another, or the refrain.
import json { Json }
import ../fitting/fitter
import ../fitting/lyrics { syllables }
import ../fitting/promises { are_kept, cannot_be_kept, keeps_off, keeps_to_part }
import ../fitting/rules { Pin, Place, Problem }
import ../fitting/setting { Setting }
import ../fitting/sounds { Sound }
import ../fitting/stanza { Stanza }
import ../music/tune { Note, Part, Tune }
import ./verse { Verse }

// The refrain is typed and pinned just as a verse is. Its id isn't used, and it leaves no note out.
pub data Song {
  title: Text = "",
  credit: Text = "",
  tune: Tune = Tune {},
  verses: List<Verse>,
  refrain: Verse = Verse { id: 0 },
}

pub Song is Json { is_saved = true }

pub fn Song.new() -> Song { Song { verses: [Verse { id: 1 }] } }

pub fn Song.words(self, stanza: Stanza) -> edit Verse {
  match stanza {
    :verse(at) => @verses[at]
    :refrain => @refrain
  }
}

pub fn problem_for(tune: Tune, part: Part, words: Verse) -> Problem {
  claim result.tune == words.own_tune(tune, part) and result.pins == words.pins
  claim result.syllables == syllables(words.text)
  claim every sung: List<Sound> {
    if are_kept(result, sung) { keeps_to_part(tune, part, result.syllables, sung) }
  }

  Problem { tune: words.own_tune(tune, part), syllables: syllables(words.text), pins: words.pins }
}

fn setting_for(tune: Tune, stanza: Stanza, words: Verse) -> Setting {
  closed = stanza.closed_notes(tune, words.left_out)
  Setting(stanza, problem_for(tune, stanza.part(), words), closed: closed)
}

// Everything that the page draws, plays or prints of the verses comes from these.
pub fn Song.settings(self) -> List<Setting> {
  claim result.size == @verses.size
  claim every at, verse in @verses { result[at] == setting_for(@tune, :verse(at), verse) }
  claim every at, verse in @verses {
    result[at].fit == fitter.fit(problem_for(@tune, :verses, verse))
  }

  claim every at, verse in @verses { result[at].shows(problem_for(@tune, :verses, verse)) }
  claim every set in result {
    set.obstacle() is not none or keeps_to_part(@tune, :verses, set.syllables, set.sounds())
  }

  claim every at, verse in @verses { keeps_off(verse.left_out, result[at].sounds()) }
  claim every row, verse in @verses {
    every at: Size {
      result[row].leaves_out(at)
        == (verse.left_out.has(at)
          and @tune.notes.get(at) is some(note)
          and note.pitch is not none
          and not note.is_refrain)
    }
  }

  List.filled_by(@verses.size, at => setting_for(@tune, :verse(at), @verses[at]))
}

// There's just this one, for all the verses.
pub fn Song.refrain_setting(self) -> Setting {
  claim result.shows(problem_for(@tune, :refrain, @refrain))
  claim result.obstacle() is not none
    or keeps_to_part(@tune, :refrain, result.syllables, result.sounds())

  setting_for(@tune, :refrain, @refrain)
}

// No verse's words or pins can change the refrain's fit, and the refrain's can't change a verse's.
pub proof fn parts_are_fitted_apart(song: Song, verses: List<Verse>, refrain: Verse) {
  claim (Song { ..song, verses }).refrain_setting() == song.refrain_setting()
  claim (Song { ..song, refrain }).settings() == song.settings()
}

// Nothing that's done to the other verses, such as leaving a note out, can change a verse's fit.
pub proof fn verses_are_fitted_apart(song: Song, verses: List<Verse>, at: Size) {
  require at < song.verses.size and at < verses.size and identical(verses[at], song.verses[at])
  claim if song.settings() returns before {
    if (Song { ..song, verses }).settings() returns after { after[at].fit == before[at].fit }
  }
}

// The notes that the page calls closed to a stanza are just those that its fit has to rest through.
pub proof fn closed_notes_are_rests(tune: Tune, stanza: Stanza, words: Verse) {
  claim every at, note in tune.notes {
    words.own_tune(tune, stanza.part()).notes[at].is_rest()
      == (note.is_rest() or stanza.closed_notes(tune, words.left_out).has(at))
  }
}

// A verse that leaves nothing out, as in an older song, is fitted to all of its part's notes.
pub proof fn nothing_else_is_left_out(tune: Tune, part: Part, words: Verse) {
  require words.left_out.is_empty() or part == :refrain
  claim words.own_tune(tune, part) == tune.for_part(part)
}

// Fails with the obstacle, and changes nothing, if the words couldn't be sung with this pin.
pub fn Song.pin(edit self, stanza: Stanza, syllable: Size, place: Place) {
  require stanza is not :verse(at) or 0 <= at < @verses.size
  spec wanted = Pin { syllable, place }
  spec before = old @words(stanza)
  claim fails == not any sung: List<Sound> {
    sings_with(before.own_tune(old @tune, stanza.part()), before, wanted, sung)
  }

  claim if fails { identical(self, old self) }
  claim if succeeds { @words(stanza).pins.has(Pin { syllable, place }) }
  claim every pin in before.pins { pin.syllable == syllable or @words(stanza).pins.has(pin) }
  claim if succeeds {
    every pin in @words(stanza).pins {
      pin == wanted or (pin.syllable != syllable and before.pins.has(pin))
    }
  }

  claim @words(stanza).text == before.text and @words(stanza).left_out == before.left_out
  claim identical(@tune, old @tune) and @verses.size == old @verses.size
  claim every at, other in old @verses { stanza == :verse(at) or identical(@verses[at], other) }
  claim stanza == :refrain or identical(@refrain, old @refrain)

  var pinned = copy @words(stanza)
  pinned.pins.retain(pin => pin.syllable != syllable)
  pinned.pins.push(Pin { syllable, place })
  if fitter.fit(problem_for(@tune, stanza.part(), pinned)) is :blocked(obstacle) { fail obstacle }
  @words(stanza) = pinned
}

// Whether these sounds keep every promise and the new pin, along with the pins on other syllables.
pub spec fn sings_with(tune: Tune, verse: Verse, new: Pin, sung: [Sound]) -> Bool {
  are_kept(Problem { tune, syllables: syllables(verse.text) }, sung)
    and promises.keeps_pin(new, sung)
    and every pin in verse.pins {
      pin.syllable == new.syllable or promises.keeps_pin(pin, sung)
    }
}

// The pins that can stay if the words are to fit, oldest first. It's none if the pins aren't to
// blame.
pub fn workable_pins(tune: Tune, part: Part, verse: Verse) -> List<Pin>? {
  spec unpinned = Problem { tune: verse.own_tune(tune, part), syllables: syllables(verse.text) }
  claim (result is none) == cannot_be_kept(unpinned)
  claim if result is some(kept) {
    not cannot_be_kept(Problem { ..unpinned, pins: kept })
      and (every pin in kept { verse.pins.has(pin) })
      and every pin in verse.pins {
        kept.has(pin) or is_in_the_way(pin, Problem { ..unpinned, pins: kept })
      }
  }

  var trial = Problem { tune: verse.own_tune(tune, part), syllables: syllables(verse.text) }
  if fitter.fit(trial) is :blocked(_) { return none }
  for at, pin in verse.pins {
    invariant every tried in verse.pins[..at] {
      trial.pins.has(tried) or is_in_the_way(tried, trial)
    }

    trial.pins.push(pin)
    if fitter.fit(trial) is :blocked(_) { _ = trial.pins.pop() }
  }

  trial.pins
}

pub spec fn is_in_the_way(pin: Pin, problem: Problem) -> Bool {
  every sung: List<Sound> {
    not (are_kept(problem, sung) and promises.keeps_pin(pin, sung))
  }
}

// It takes the lowest free id, since a file's highest may have no number after it.
pub fn Song.add_verse(edit self) {
  claim @verses.size == old @verses.size + 1 and @verses[..@verses.size - 1] == old @verses
  claim every verse in old @verses { verse.id != @verses[@verses.size - 1].id }

  var id = 1
  while @verses.any(verse => verse.id == id) { id += 1 }
  @verses.push(Verse { id })
}

pub fn Song.insert_note(edit self, at: Int, note: Note) {
  require 0 <= at <= @tune.notes.size
  claim @tune.notes == old @tune.notes[..at] + [note] + old @tune.notes[at..]
  claim has_same_words(old @verses, @verses)
  claim every row, verse in old @verses { are_shifted(verse.pins, @verses[row].pins, at, 1) }
  claim every row, verse in old @verses {
    are_on_like_notes(old @tune, verse.pins, @tune, @verses[row].pins)
  }

  claim every row, verse in old @verses {
    now = @verses[row].left_out
    not now.has(Size(at)) and every was in 0..old @tune.notes.size {
      now.has(if was < at { was } else { was + 1 }) == verse.left_out.has(was)
    }
  }

  claim @refrain.text == old @refrain.text
  claim are_shifted(old @refrain.pins, @refrain.pins, at, 1)
  claim are_on_like_notes(old @tune, old @refrain.pins, @tune, @refrain.pins)

  @tune.notes.insert(at, note)
  for edit verse in @verses {
    shift(edit verse.pins, at, 1)
    verse.left_out = after_inserting(verse.left_out, at)
  }

  shift(edit @refrain.pins, at, 1)
}

// The pins on the note go with it, and so does any choice to leave it out.
pub fn Song.remove_note(edit self, at: Size) {
  require at < @tune.notes.size
  claim @tune.notes == old @tune.notes[..at] + old @tune.notes[at + 1..]
  claim has_same_words(old @verses, @verses)
  claim every row, verse in old @verses {
    others = verse.pins.filter(pin => pin.place.note != at)
    are_shifted(others, @verses[row].pins, at + 1, -1)
      and are_on_like_notes(old @tune, others, @tune, @verses[row].pins)
  }

  claim every row, verse in old @verses {
    every now in 0..old @tune.notes.size {
      @verses[row].left_out.has(now) == verse.left_out.has(if now < at { now } else { now + 1 })
    }
  }

  spec kept = old @refrain.pins.filter(pin => pin.place.note != at)
  claim @refrain.text == old @refrain.text
  claim are_shifted(kept, @refrain.pins, at + 1, -1)
  claim are_on_like_notes(old @tune, kept, @tune, @refrain.pins)

  _ = @tune.notes.remove(at)
  for edit verse in @verses {
    close_up(edit verse.pins, at)
    verse.left_out = after_removing(verse.left_out, at)
  }

  close_up(edit @refrain.pins, at)
}

fn close_up(edit pins: List<Pin>, removed: Size) {
  pins.retain(pin => pin.place.note != removed)
  shift(edit pins, removed + 1, -1)
}

fn shift(edit pins: List<Pin>, from: Int, steps: Int) {
  claim are_shifted(old pins, pins, from, steps)

  for edit pin in pins {
    if pin.place.note >= from { pin.place.note += steps }
  }
}

fn after_inserting(notes: Set<Size>, inserted: Int) -> Set<Size> {
  Set.of(notes.map(note => if note < inserted { note } else { Size(note + 1) }))
}

fn after_removing(notes: Set<Size>, removed: Size) -> Set<Size> {
  claim every now in 0..Size.largest() {
    result.has(now) == notes.has(if now < removed { now } else { now + 1 })
  }

  var kept = Set<Size>()
  for note in notes {
    invariant every now in 0..Size.largest() {
      was = if now < removed { now } else { now + 1 }
      kept.has(now) == (notes.has(was) and not _rest.has(was))
    }

    if note < removed { kept.add(note) } else if note > removed { kept.add(note - 1) }
  }

  kept
}

pub spec fn has_same_words(before: [Verse], after: [Verse]) -> Bool {
  after.size == before.size
    and every row, verse in before { after[row].id == verse.id and after[row].text == verse.text }
}

// Whether the pins are as they were, except that those from the note `from` on have moved.
pub spec fn are_shifted(before: [Pin], after: [Pin], from: Int, steps: Int) -> Bool {
  after.size == before.size and every at, pin in before {
    after[at].syllable == pin.syllable
      and after[at].letter == pin.letter
      and after[at].last_letter == pin.last_letter
      and after[at].place.is_second == pin.place.is_second
      and after[at].place.note == pin.place.note + if pin.place.note >= from { steps } else { 0 }
  }
}

// No pin has slipped onto a note that sounds different, or off the end of the tune.
pub spec fn are_on_like_notes(old_tune: Tune, before: [Pin], tune: Tune, after: [Pin]) -> Bool {
  after.size == before.size and every at, pin in before {
    tune.notes.get(after[at].place.note) == old_tune.notes.get(pin.place.note)
  }
}

pub fn Song.pin_count(self) -> Int { @verses.sum(verse => verse.pins.size) + @refrain.pins.size }
