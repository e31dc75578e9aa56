// What the page promises about a fitted verse, said from the singer's side. None of this runs, and
// none of it uses the rules that the search follows, so a slip in those can't hide here.
import ../music/tune { Part, Tune, divide }
import ./lyrics { Syllable }
import ./rules { Pin, Problem }
import ./sounds { Sound }

// Every syllable is sung once, in its typed order.
pub spec fn sings_each_once(problem: Problem, sounds: [Sound]) -> Bool {
  sounds.filter_map(sound => sound.begun()) == range_list(0, problem.syllables.size)
}

// No breath or rest comes between two syllables of one word.
pub spec fn keeps_words_whole(problem: Problem, sounds: [Sound]) -> Bool {
  every gap, note in problem.tune.notes {
    if note.has_breath or note.pitch is none or changes_part_after(problem.tune, gap) {
      every at, syllable in problem.syllables {
        syllable.ends_word
          or not (any sound in sounds { sound.voice == :begins(at) and sound.place.note <= gap })
          or not (any sound in sounds { sound.voice == :begins(at + 1) and sound.place.note > gap })
      }
    }
  }
}

// The singer breathes wherever the verses and the refrain meet.
pub spec fn changes_part_after(tune: Tune, note: Int) -> Bool {
  tune.notes.get(note + 1) is some(next)
    and next.pitch is not none
    and next.is_refrain != tune.notes[note].is_refrain
}

pub spec fn keeps_pins(problem: Problem, sounds: [Sound]) -> Bool {
  every pin in problem.pins { keeps_pin(pin, sounds) }
}

pub spec fn keeps_pin(pin: Pin, sounds: [Sound]) -> Bool {
  any sound in sounds {
    sound.place == pin.place and sound.voice == :begins(pin.syllable)
  }
}

// The sounds fill the tune with no gap or overlap, and each stays within the time of its own note.
// So wherever the barlines fall, no bar changes its length.
pub spec fn keeps_time(tune: Tune, sounds: [Sound]) -> Bool {
  end_of(sounds, sounds.size) == start_of(tune, tune.notes.size)
    and (every at, sound in sounds { sound.start == end_of(sounds, at) })
    and (every sound in sounds { is_within_note(tune, sound) })
}

pub spec fn is_within_note(tune: Tune, sound: Sound) -> Bool {
  note = sound.place.note
  note < tune.notes.size
    and start_of(tune, note) <= sound.start
    and sound.start + sound.length.ticks <= start_of(tune, note) + tune.notes[note].length.ticks
}

pub spec fn start_of(tune: Tune, note: Int) -> Int { tune.notes[..note].sum(it => it.length.ticks) }

// When the first `count` sounds are over.
pub spec fn end_of(sounds: [Sound], count: Int) -> Int {
  if count == 0 { 0 } else { sounds[count - 1].start + sounds[count - 1].length.ticks }
}

// Nothing is sung on a rest, and no note is divided or stretched onto unless it allows that.
pub spec fn keeps_limits(tune: Tune, sounds: [Sound]) -> Bool {
  every sound in sounds {
    tune.notes.get(sound.place.note) is some(note)
      and (note.may_divide or not sound.place.is_second)
      and (note.stretch != :forbidden or sound.voice is not :holds(_))
      and (note.pitch is not none or sound.voice == :wordless)
  }
}

// The sounds take every note in turn, whole or in two parts.
pub spec fn keeps_notes(tune: Tune, sounds: [Sound]) -> Bool {
  notes_begun(sounds, sounds.size) == tune.notes.size
    and every at in 0..sounds.size { takes_its_turn(tune, sounds, at) }
}

pub spec fn takes_its_turn(tune: Tune, sounds: [Sound], at: Int) -> Bool {
  if sounds[at].place.is_second {
    at > 0 and is_division(tune, sounds[at - 1], sounds[at])
  } else {
    sounds[at].place.note == notes_begun(sounds, at)
  }
}

// How many notes the first `count` sounds have reached.
pub spec fn notes_begun(sounds: [Sound], count: Int) -> Int {
  if count == 0 { 0 } else { sounds[count - 1].place.note + 1 }
}

// A note is only divided to carry two syllables.
pub spec fn is_division(tune: Tune, first: Sound, second: Sound) -> Bool {
  first.place.note == second.place.note
    and not first.place.is_second
    and first.voice is :begins(_)
    and second.voice is :begins(_)
    and tune.notes.get(first.place.note) is some(note)
    and divide(note.length) == some((first.length, second.length))
}

// A stretch carries on the syllable of the sound before it, and never across a breath or a rest.
pub spec fn keeps_stretches(tune: Tune, sounds: [Sound]) -> Bool {
  every at, sound in sounds {
    if sound.voice is :holds(held) {
      at > 0
        and (sounds[at - 1].voice == :begins(held) or sounds[at - 1].voice == :holds(held))
        and is_in_one_breath(tune, sound.place.note)
    }
  }
}

// No syllable begins on a slurred note, and the verse doesn't end partway through a slur.
pub spec fn keeps_slurs(tune: Tune, sounds: [Sound]) -> Bool {
  every at, sound in sounds {
    if is_in_one_breath(tune, sound.place.note)
        and tune.notes[sound.place.note].stretch == :required {
      sound.voice is :holds(_)
        or (sound.voice == :wordless and at > 0 and sounds[at - 1].voice == :wordless)
    }
  }
}

// Whether this note and the one before it are both sung, with no breath between them.
pub spec fn is_in_one_breath(tune: Tune, note: Int) -> Bool {
  0 < note < tune.notes.size
    and tune.notes[note].pitch is not none
    and tune.notes[note - 1].pitch is not none
    and not tune.notes[note - 1].has_breath
    and not changes_part_after(tune, note - 1)
}

// A note that isn't a rest is only left without words once the verse is over.
pub spec fn leaves_no_gap(tune: Tune, sounds: [Sound]) -> Bool {
  every at, sound in sounds {
    if sound.voice == :wordless and tune.notes.get(sound.place.note)?.pitch is not none {
      every later in at..sounds.size { sounds[later].voice == :wordless }
    }
  }
}

pub spec fn are_kept(problem: Problem, sounds: [Sound]) -> Bool {
  sings_each_once(problem, sounds)
    and keeps_words_whole(problem, sounds)
    and keeps_pins(problem, sounds)
    and keeps_time(problem.tune, sounds)
    and keeps_limits(problem.tune, sounds)
    and keeps_notes(problem.tune, sounds)
    and keeps_stretches(problem.tune, sounds)
    and keeps_slurs(problem.tune, sounds)
    and leaves_no_gap(problem.tune, sounds)
}

// No way of singing the verse keeps all the promises.
pub spec fn cannot_be_kept(problem: Problem) -> Bool {
  every sounds: List<Sound> { not are_kept(problem, sounds) }
}

// A part is fitted to a tune in which the other's notes are rests. This is what that has to come
// to in the tune as it's written.
pub spec fn keeps_to_part(
  tune: Tune,
  part: Part,
  syllables: List<Syllable>,
  sounds: [Sound],
) -> Bool {
  keeps_time(tune, sounds)
    and keeps_words_whole(Problem { tune, syllables }, sounds)
    and every sound in sounds {
      note = tune.notes[sound.place.note]
      sound.voice == :wordless or (note.pitch is not none and note.is_refrain == (part == :refrain))
    }
}

// No syllable begins on a note that's left out, or is stretched onto one.
pub spec fn keeps_off(left_out: Set<Size>, sounds: [Sound]) -> Bool {
  every sound in sounds {
    sound.voice == :wordless or not left_out.has(sound.place.note)
  }
}
