// A tune, its verses and its refrain. Fits aren't stored. Each is worked out from the tune and one
// stanza, so a note that's divided in one verse has no way to reach another, or the refrain.
import json { Json }
import ../fitting/fitter
import ../fitting/lyrics { syllables }
import ../fitting/promises { are_kept, cannot_be_kept, keeps_off, keeps_to_part }
import ../fitting/rules { Pin, Place, Problem }
import ../fitting/setting { Setting }
import ../fitting/sounds { Sound }
import ../fitting/stanza { Stanza }
import ../music/tune { Part, Tune }
import ./verse { Verse }

// The refrain is typed and pinned just as a verse is. Its id isn't used, and it leaves no note out.
pub data Song {
  title: Text = "",
  credit: Text = "",
  tune: Tune = Tune {},
  verses: List<Verse>,
  refrain: Verse = Verse { id: 0 },
}

pub Song is Json { is_saved = true }

pub fn Song.new() -> Song { Song { verses: [Verse { id: 1 }] } }

pub fn Song.words(self, stanza: Stanza) -> edit Verse {
  match stanza {
    :verse(at) => @verses[at]
    :refrain => @refrain
  }
}

pub fn problem_for(tune: Tune, part: Part, words: Verse) -> Problem {
  claim result.tune == words.own_tune(tune, part) and result.pins == words.pins
  claim result.syllables == syllables(words.text)
  claim every sung: List<Sound> {
    if are_kept(result, sung) { keeps_to_part(tune, part, result.syllables, sung) }
  }

  Problem { tune: words.own_tune(tune, part), syllables: syllables(words.text), pins: words.pins }
}

fn setting_for(tune: Tune, stanza: Stanza, words: Verse) -> Setting {
  closed = stanza.closed_notes(tune, words.left_out)
  Setting(stanza, problem_for(tune, stanza.part(), words), closed: closed)
}

// Everything that the page draws, plays or prints of the verses comes from these.
pub fn Song.settings(self) -> List<Setting> {
  claim result.size == @verses.size
  claim every at, verse in @verses { result[at] == setting_for(@tune, :verse(at), verse) }
  claim every at, verse in @verses {
    result[at].fit == fitter.fit(problem_for(@tune, :verses, verse))
  }

  claim every at, verse in @verses { result[at].shows(problem_for(@tune, :verses, verse)) }
  claim every set in result {
    set.obstacle() is not none or keeps_to_part(@tune, :verses, set.syllables, set.sounds())
  }

  claim every at, verse in @verses { keeps_off(verse.left_out, result[at].sounds()) }
  claim every row, verse in @verses {
    every at: Size {
      result[row].leaves_out(at)
        == (verse.left_out.has(at)
          and @tune.notes.get(at) is some(note)
          and note.pitch is not none
          and not note.is_refrain)
    }
  }

  List.filled_by(@verses.size, at => setting_for(@tune, :verse(at), @verses[at]))
}

// There's just this one, for all the verses.
pub fn Song.refrain_setting(self) -> Setting {
  claim result.shows(problem_for(@tune, :refrain, @refrain))
  claim result.obstacle() is not none
    or keeps_to_part(@tune, :refrain, result.syllables, result.sounds())

  setting_for(@tune, :refrain, @refrain)
}

// No verse's words or pins can change the refrain's fit, and the refrain's can't change a verse's.
pub proof fn parts_are_fitted_apart(song: Song, verses: List<Verse>, refrain: Verse) {
  claim (Song { ..song, verses }).refrain_setting() == song.refrain_setting()
  claim (Song { ..song, refrain }).settings() == song.settings()
}

// Nothing that's done to the other verses, such as leaving a note out, can change a verse's fit.
pub proof fn verses_are_fitted_apart(song: Song, verses: List<Verse>, at: Size) {
  require at < song.verses.size and at < verses.size and identical(verses[at], song.verses[at])
  claim if song.settings() returns before {
    if (Song { ..song, verses }).settings() returns after { after[at].fit == before[at].fit }
  }
}

// The notes that the page calls closed to a stanza are just those that its fit has to rest through.
pub proof fn closed_notes_are_rests(tune: Tune, stanza: Stanza, words: Verse) {
  claim every at, note in tune.notes {
    words.own_tune(tune, stanza.part()).notes[at].is_rest()
      == (note.is_rest() or stanza.closed_notes(tune, words.left_out).has(at))
  }
}

// A verse that leaves nothing out, as in an older song, is fitted to all of its part's notes.
pub proof fn nothing_else_is_left_out(tune: Tune, part: Part, words: Verse) {
  require words.left_out.is_empty() or part == :refrain
  claim words.own_tune(tune, part) == tune.for_part(part)
}

// Fails with the obstacle, and changes nothing, if the words couldn't be sung with this pin.
pub fn Song.pin(edit self, stanza: Stanza, syllable: Size, place: Place) {
  require stanza is not :verse(at) or 0 <= at < @verses.size
  spec wanted = Pin { syllable, place }
  spec before = old @words(stanza)
  claim fails == not any sung: List<Sound> {
    sings_with(before.own_tune(old @tune, stanza.part()), before, wanted, sung)
  }

  claim if fails { identical(self, old self) }
  claim if succeeds { @words(stanza).pins.has(Pin { syllable, place }) }
  claim every pin in before.pins { pin.syllable == syllable or @words(stanza).pins.has(pin) }
  claim if succeeds {
    every pin in @words(stanza).pins {
      pin == wanted or (pin.syllable != syllable and before.pins.has(pin))
    }
  }

  claim @words(stanza).text == before.text and @words(stanza).left_out == before.left_out
  claim identical(@tune, old @tune) and @verses.size == old @verses.size
  claim every at, other in old @verses { stanza == :verse(at) or identical(@verses[at], other) }
  claim stanza == :refrain or identical(@refrain, old @refrain)

  var pinned = copy @words(stanza)
  pinned.pins.retain(pin => pin.syllable != syllable)
  pinned.pins.push(Pin { syllable, place })
  if fitter.fit(problem_for(@tune, stanza.part(), pinned)) is :blocked(obstacle) { fail obstacle }
  @words(stanza) = pinned
}

// Whether these sounds keep every promise and the new pin, along with the pins on other syllables.
pub spec fn sings_with(tune: Tune, verse: Verse, new: Pin, sung: [Sound]) -> Bool {
  are_kept(Problem { tune, syllables: syllables(verse.text) }, sung)
    and promises.keeps_pin(new, sung)
    and every pin in verse.pins {
      pin.syllable == new.syllable or promises.keeps_pin(pin, sung)
    }
}

// The pins that can stay if the words are to fit, oldest first. It's none if the pins aren't to
// blame.
pub fn workable_pins(tune: Tune, part: Part, verse: Verse) -> List<Pin>? {
  spec unpinned = Problem { tune: verse.own_tune(tune, part), syllables: syllables(verse.text) }
  claim (result is none) == cannot_be_kept(unpinned)
  claim if result is some(kept) {
    not cannot_be_kept(Problem { ..unpinned, pins: kept })
      and (every pin in kept { verse.pins.has(pin) })
      and every pin in verse.pins {
        kept.has(pin) or is_in_the_way(pin, Problem { ..unpinned, pins: kept })
      }
  }

  var trial = Problem { tune: verse.own_tune(tune, part), syllables: syllables(verse.text) }
  if fitter.fit(trial) is :blocked(_) { return none }
  for at, pin in verse.pins {
    invariant every tried in verse.pins[..at] {
      trial.pins.has(tried) or is_in_the_way(tried, trial)
    }

    trial.pins.push(pin)
    if fitter.fit(trial) is :blocked(_) { _ = trial.pins.pop() }
  }

  trial.pins
}

pub spec fn is_in_the_way(pin: Pin, problem: Problem) -> Bool {
  every sung: List<Sound> {
    not (are_kept(problem, sung) and promises.keeps_pin(pin, sung))
  }
}

// It takes the lowest free id, since a file's highest may have no number after it.
pub fn Song.add_verse(edit self) {
  claim @verses.size == old @verses.size + 1 and @verses[..@verses.size - 1] == old @verses
  claim every verse in old @verses { verse.id != @verses[@verses.size - 1].id }

  var id = 1
  while @verses.any(verse => verse.id == id) { id += 1 }
  @verses.push(Verse { id })
}

pub fn Song.pin_count(self) -> Int { @verses.sum(verse => verse.pins.size) + @refrain.pins.size }
