// What the page promises about a fitted verse, said from the singer's side. None of this runs, and
// none of it uses the rules that the search follows, so a slip in those can't hide here.
import ../music/tune { Tune }
import ./rules { Problem }
import ./sounds { Sound }

// Every syllable is sung once, in its typed order.
pub spec fn sings_each_once(problem: Problem, sounds: [Sound]) -> Bool {
  sounds.filter_map(sound => sound.begun()) == range_list(0, problem.syllables.size)
}

// No breath or rest comes between two syllables of one word.
pub spec fn keeps_words_whole(problem: Problem, sounds: [Sound]) -> Bool {
  every gap, note in problem.tune.notes {
    if note.has_breath or note.pitch is none {
      every at, syllable in problem.syllables {
        syllable.ends_word
          or not (any sound in sounds { sound.voice == :begins(at) and sound.place.note <= gap })
          or not (any sound in sounds { sound.voice == :begins(at + 1) and sound.place.note > gap })
      }
    }
  }
}

pub spec fn keeps_pins(problem: Problem, sounds: [Sound]) -> Bool {
  every pin in problem.pins {
    any sound in sounds {
      sound.place == pin.place and sound.voice == :begins(pin.syllable)
    }
  }
}

// The sounds fill the tune with no gap or overlap, and each stays within the time of its own note.
// So wherever the barlines fall, no bar changes its length.
pub spec fn keeps_time(tune: Tune, sounds: [Sound]) -> Bool {
  end_of(sounds, sounds.size) == start_of(tune, tune.notes.size)
    and (every at, sound in sounds { sound.start == end_of(sounds, at) })
    and (every sound in sounds { is_within_note(tune, sound) })
}

pub spec fn is_within_note(tune: Tune, sound: Sound) -> Bool {
  note = sound.place.note
  note < tune.notes.size
    and start_of(tune, note) <= sound.start
    and sound.start + sound.length.ticks <= start_of(tune, note) + tune.notes[note].length.ticks
}

pub spec fn start_of(tune: Tune, note: Int) -> Int { tune.notes[..note].sum(it => it.length.ticks) }

// When the first `count` sounds are over.
pub spec fn end_of(sounds: [Sound], count: Int) -> Int {
  if count == 0 { 0 } else { sounds[count - 1].start + sounds[count - 1].length.ticks }
}

// Nothing is sung on a rest, and no note is divided or stretched onto unless it allows that.
pub spec fn keeps_limits(tune: Tune, sounds: [Sound]) -> Bool {
  every sound in sounds {
    tune.notes.get(sound.place.note) is some(note)
      and (note.may_divide or not sound.place.is_second)
      and (note.stretch != :forbidden or sound.voice is not :holds(_))
      and (note.pitch is not none or sound.voice == :wordless)
  }
}

pub spec fn are_kept(problem: Problem, sounds: [Sound]) -> Bool {
  sings_each_once(problem, sounds)
    and keeps_words_whole(problem, sounds)
    and keeps_pins(problem, sounds)
    and keeps_time(problem.tune, sounds)
    and keeps_limits(problem.tune, sounds)
}
