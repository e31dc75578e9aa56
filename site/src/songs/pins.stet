// Pins a syllable to a note, and finds the pins that keep a stanza from fitting.
import ../fitting/fitter
import ../fitting/lyrics { syllables }
import ../fitting/promises { are_kept, cannot_be_kept }
import ../fitting/rules { Pin, Place, Problem }
import ../fitting/sounds { Sound }
import ../fitting/stanza { Stanza }
import ../music/tune { Part, Tune }
import ./fits { problem_for }
import ./song { Song }
import ./verse { Verse }

// Fails with the obstacle, and changes nothing, if the words couldn't be sung with this pin.
pub fn add_pin(edit song: Song, stanza: Stanza, syllable: Size, place: Place) {
  require stanza is not :verse(at) or 0 <= at < song.verses.size
  spec wanted = Pin { syllable, place }
  spec before = old song.words(stanza)
  claim fails == not any sung: List<Sound> {
    sings_with(before.own_tune(old song.tune, stanza.part()), before, wanted, sung)
  }

  claim if fails { identical(song, old song) }
  claim if succeeds { song.words(stanza).pins.has(Pin { syllable, place }) }
  claim every pin in before.pins { pin.syllable == syllable or song.words(stanza).pins.has(pin) }
  claim if succeeds {
    every pin in song.words(stanza).pins {
      pin == wanted or (pin.syllable != syllable and before.pins.has(pin))
    }
  }

  claim song.words(stanza).text == before.text and song.words(stanza).left_out == before.left_out
  claim identical(song.tune, old song.tune) and song.verses.size == old song.verses.size
  claim every at, other in old song.verses {
    stanza == :verse(at) or identical(song.verses[at], other)
  }

  claim stanza == :refrain or identical(song.refrain, old song.refrain)

  var pinned = copy song.words(stanza)
  pinned.pins.retain(pin => pin.syllable != syllable)
  pinned.pins.push(Pin { syllable, place })
  if fitter.fit(problem_for(song.tune, stanza.part(), pinned)) is :blocked(obstacle) {
    fail obstacle
  }

  song.words(stanza) = pinned
}

// Whether these sounds keep every promise and the new pin, along with the pins on other syllables.
pub spec fn sings_with(tune: Tune, verse: Verse, new: Pin, sung: [Sound]) -> Bool {
  are_kept(Problem { tune, syllables: syllables(verse.text) }, sung)
    and promises.keeps_pin(new, sung)
    and every pin in verse.pins {
      pin.syllable == new.syllable or promises.keeps_pin(pin, sung)
    }
}

// The pins that can stay if the words are to fit, oldest first. It's none if the pins aren't to
// blame.
pub fn workable_pins(tune: Tune, part: Part, verse: Verse) -> List<Pin>? {
  spec unpinned = Problem { tune: verse.own_tune(tune, part), syllables: syllables(verse.text) }
  claim (result is none) == cannot_be_kept(unpinned)
  claim if result is some(kept) {
    not cannot_be_kept(Problem { ..unpinned, pins: kept })
      and (every pin in kept { verse.pins.has(pin) })
      and every pin in verse.pins {
        kept.has(pin) or is_in_the_way(pin, Problem { ..unpinned, pins: kept })
      }
  }

  var trial = Problem { tune: verse.own_tune(tune, part), syllables: syllables(verse.text) }
  if fitter.fit(trial) is :blocked(_) { return none }
  for at, pin in verse.pins {
    invariant every tried in verse.pins[..at] {
      trial.pins.has(tried) or is_in_the_way(tried, trial)
    }

    trial.pins.push(pin)
    if fitter.fit(trial) is :blocked(_) { _ = trial.pins.pop() }
  }

  trial.pins
}

pub spec fn is_in_the_way(pin: Pin, problem: Problem) -> Bool {
  every sung: List<Sound> {
    not (are_kept(problem, sung) and promises.keeps_pin(pin, sung))
  }
}
