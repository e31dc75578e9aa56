// A proof that the rules forbid nothing that the promises allow. Without it, a rule that was too
// strict could turn verses away and leave every other claim true. None of this runs.
import ./promises { are_kept, notes_begun }
import ./rules { Place, Problem }
import ./sounds { Sound }

// How many syllables the first `count` sounds begin.
pub spec fn syllables_begun(sounds: [Sound], count: Int) -> Int {
  sounds[..count].filter_map(sound => sound.begun()).size
}

// Whether a note, or the end of the tune, comes after the first `count` sounds.
pub spec fn is_between_notes(sounds: [Sound], count: Int) -> Bool {
  0 <= count <= sounds.size and (count == sounds.size or not sounds[count].place.is_second)
}

// Where the sounds of the note that begins with sound `at` end.
pub spec fn note_end(sounds: [Sound], at: Int) -> Int {
  if is_between_notes(sounds, at + 1) { at + 1 } else { at + 2 }
}

// Whether the verse is over before sound `at`.
pub spec fn is_over(problem: Problem, sounds: [Sound], at: Int) -> Bool {
  at == sounds.size
    or (sounds[at].voice == :wordless and not problem.tune.notes[sounds[at].place.note].is_rest())
}

pub proof fn may_go_on(problem: Problem, sounds: [Sound], at: Int) {
  require are_kept(problem, sounds) and is_between_notes(sounds, at)
  require not is_over(problem, sounds, at)

  spec end = note_end(sounds, at)
  claim is_between_notes(sounds, end) and notes_begun(sounds, end) == notes_begun(sounds, at) + 1
  claim not is_over(problem, sounds, end - 1)
  claim 0 <= notes_begun(sounds, at) < problem.tune.notes.size
  claim problem.allows(
    notes_begun(sounds, at),
    syllables_begun(sounds, at),
    syllables_begun(sounds, end),
  )

  splits_notes(problem, sounds, at)
  splits_notes(problem, sounds, end)
  splits_syllables(problem, sounds, end)
  counts_on(problem, sounds, at)
}

pub proof fn may_end(problem: Problem, sounds: [Sound], at: Int) {
  require are_kept(problem, sounds) and is_between_notes(sounds, at)
  require is_over(problem, sounds, at) and (at == 0 or not is_over(problem, sounds, at - 1))
  claim 0 <= notes_begun(sounds, at) <= problem.tune.notes.size
  claim problem.can_end(notes_begun(sounds, at), syllables_begun(sounds, at))

  splits_notes(problem, sounds, at)
  splits_syllables(problem, sounds, at)
}

proof fn counts_on(problem: Problem, sounds: [Sound], at: Int) {
  require promises.sings_each_once(problem, sounds) and 0 <= at < sounds.size

  spec before = syllables_begun(sounds, at)
  claim if sounds[at].voice is :begins(syllable) {
    syllable == before and syllables_begun(sounds, at + 1) == before + 1
  } else {
    syllables_begun(sounds, at + 1) == before
  }
}

proof fn splits_syllables(problem: Problem, sounds: [Sound], count: Int) {
  require promises.sings_each_once(problem, sounds) and 0 <= count <= sounds.size

  spec begun = syllables_begun(sounds, count)
  claim begun <= problem.syllables.size
  claim if begun > 0 {
    any at in 0..count { sounds[at].voice == :begins(begun - 1) }
  }

  claim if begun < problem.syllables.size {
    any at in count..sounds.size { sounds[at].voice == :begins(begun) }
  }

  // The next syllable begins on this sound, or else on a later one.
  if count < sounds.size {
    counts_on(problem, sounds, count)
    splits_syllables(problem, sounds, count + 1)
  }
}

proof fn splits_notes(problem: Problem, sounds: [Sound], count: Int) {
  require promises.keeps_notes(problem.tune, sounds) and is_between_notes(sounds, count)
  claim every at, sound in sounds {
    (at < count) == (sound.place.note < notes_begun(sounds, count))
  }

  never_goes_back(problem, sounds, sounds.size)
}

proof fn never_goes_back(problem: Problem, sounds: [Sound], count: Int) {
  require promises.keeps_notes(problem.tune, sounds) and 0 <= count <= sounds.size
  claim every later in 0..count {
    every earlier in 0..=later { sounds[earlier].place.note <= sounds[later].place.note }
  }

  if count > 0 { never_goes_back(problem, sounds, count - 1) }
}
