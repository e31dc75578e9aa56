// How a song's words are sung. Fits aren't stored. Each is worked out from the tune and one stanza,
// so a note that's divided in one verse has no way to reach another, or the refrain.
import ../fitting/fitter
import ../fitting/lyrics { syllables }
import ../fitting/promises { are_kept, keeps_off, keeps_to_part }
import ../fitting/rules { Problem }
import ../fitting/setting { Setting }
import ../fitting/sounds { Sound }
import ../fitting/stanza { Stanza }
import ../music/tune { Part, Tune }
import ./song { Song }
import ./verse { Verse }

pub fn problem_for(tune: Tune, part: Part, words: Verse) -> Problem {
  claim result.tune == words.own_tune(tune, part) and result.pins == words.pins
  claim result.syllables == syllables(words.text)
  claim every sung: List<Sound> {
    if are_kept(result, sung) { keeps_to_part(tune, part, result.syllables, sung) }
  }

  Problem { tune: words.own_tune(tune, part), syllables: syllables(words.text), pins: words.pins }
}

fn setting_for(tune: Tune, stanza: Stanza, words: Verse) -> Setting {
  closed = stanza.closed_notes(tune, words.left_out)
  Setting(stanza, problem_for(tune, stanza.part(), words), closed: closed)
}

// Everything that the page draws, plays or prints of the verses comes from these.
pub fn verse_settings(song: Song) -> List<Setting> {
  claim result.size == song.verses.size
  claim every at, verse in song.verses { result[at] == setting_for(song.tune, :verse(at), verse) }
  claim every at, verse in song.verses {
    result[at].fit == fitter.fit(problem_for(song.tune, :verses, verse))
  }

  claim every at, verse in song.verses { result[at].shows(problem_for(song.tune, :verses, verse)) }
  claim every set in result {
    set.obstacle() is not none or keeps_to_part(song.tune, :verses, set.syllables, set.sounds())
  }

  claim every at, verse in song.verses { keeps_off(verse.left_out, result[at].sounds()) }
  claim every row, verse in song.verses {
    every at: Size {
      result[row].leaves_out(at)
        == (verse.left_out.has(at)
          and song.tune.notes.get(at) is some(note)
          and note.pitch is not none
          and not note.is_refrain)
    }
  }

  List.filled_by(song.verses.size, at => setting_for(song.tune, :verse(at), song.verses[at]))
}

// There's just this one, for all the verses.
pub fn refrain_setting(song: Song) -> Setting {
  claim result.shows(problem_for(song.tune, :refrain, song.refrain))
  claim result.obstacle() is not none
    or keeps_to_part(song.tune, :refrain, result.syllables, result.sounds())

  setting_for(song.tune, :refrain, song.refrain)
}

// No verse's words or pins can change the refrain's fit, and the refrain's can't change a verse's.
pub proof fn parts_are_fitted_apart(song: Song, verses: List<Verse>, refrain: Verse) {
  claim refrain_setting(Song { ..song, verses }) == refrain_setting(song)
  claim verse_settings(Song { ..song, refrain }) == verse_settings(song)
}

// Nothing that's done to the other verses, such as leaving a note out, can change a verse's fit.
pub proof fn verses_are_fitted_apart(song: Song, verses: List<Verse>, at: Size) {
  require at < song.verses.size and at < verses.size and identical(verses[at], song.verses[at])
  claim if verse_settings(song) returns before {
    if verse_settings(Song { ..song, verses }) returns after { after[at].fit == before[at].fit }
  }
}

// The notes that the page calls closed to a stanza are just those that its fit has to rest through.
pub proof fn closed_notes_are_rests(tune: Tune, stanza: Stanza, words: Verse) {
  claim every at, note in tune.notes {
    words.own_tune(tune, stanza.part()).notes[at].is_rest()
      == (note.is_rest() or stanza.closed_notes(tune, words.left_out).has(at))
  }
}

// A verse that leaves nothing out, as in an older song, is fitted to all of its part's notes.
pub proof fn nothing_else_is_left_out(tune: Tune, part: Part, words: Verse) {
  require words.left_out.is_empty() or part == :refrain
  claim words.own_tune(tune, part) == tune.for_part(part)
}
