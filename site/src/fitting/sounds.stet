// A verse as it's sung. The score, the preview and the printed sheet are all made from these
// sounds.
import ../music/tune { Length, Note, divide }
import ./promises
import ./rules { Place, Problem }

// What the singer does on a sound. The number is a syllable's position in the verse.
pub type Voice = begins(Int) | holds(Int) | wordless

// A note or a rest, or one part of a divided note.
pub data Sound { place: Place, start: Int, length: Length, voice: Voice }

pub fn Sound.end(self) -> Int { @start + @length.ticks }

pub fn Sound.begun(self) -> Int? {
  if @voice is :begins(syllable) { syllable } else { none }
}

pub fn Sound.syllable(self) -> Int? {
  match @voice {
    :begins(syllable) | :holds(syllable) => syllable
    :wordless => none
  }
}

pub fn sing(problem: Problem, plan: [Int]) -> List<Sound> {
  proved require problem.is_legal(plan)
  claim promises.are_kept(problem, result)

  var sounds = List<Sound>(), start = 0
  for at, note in problem.tune.notes {
    invariant sounds.filter_map(sound => sound.begun()) == range_list(0, begun_before(plan, at))
    invariant every sound in sounds { follows(plan, sound) }
    invariant every pin in problem.pins {
      pin.place.note >= at or any sound in sounds {
        sound.place == pin.place and sound.voice == :begins(pin.syllable)
      }
    }

    invariant start == promises.start_of(problem.tune, at)
    invariant start == promises.end_of(sounds, sounds.size)
    invariant every i, sound in sounds { sound.start == promises.end_of(sounds, i) }
    invariant every sound in sounds { promises.is_within_note(problem.tune, sound) }
    invariant promises.keeps_limits(problem.tune, sounds)
    invariant at == promises.notes_begun(sounds, sounds.size)
    invariant every i in 0..sounds.size { promises.takes_its_turn(problem.tune, sounds, i) }
    invariant every sound in sounds { sound.place.note < at }
    invariant if at > 0 {
      sounds[sounds.size - 1].syllable() == still_sounding(problem, plan, at)
    }

    invariant promises.keeps_stretches(problem.tune, sounds)
    invariant promises.keeps_slurs(problem.tune, sounds)
    invariant promises.leaves_no_gap(problem.tune, sounds)
    invariant at >= plan.size or every sound in sounds {
      sound.voice != :wordless or problem.tune.notes[sound.place.note].is_rest()
    }

    whole = Sound { place: Place { note: at }, start, length: note.length, voice: :wordless }
    if at + 1 >= plan.size or note.is_rest() {
      sounds.push(whole)
    } else if plan[at + 1] == plan[at] {
      sounds.push(Sound { ..whole, voice: :holds(plan[at] - 1) })
    } else if plan[at + 1] == plan[at] + 2 and divide(note.length) is some((first, second)) {
      sounds.push(Sound { ..whole, length: first, voice: :begins(plan[at]) })
      sounds.push(Sound {
        place: Place { note: at, is_second: true },
        start: start + first.ticks,
        length: second,
        voice: :begins(plan[at] + 1),
      })
    } else {
      sounds.push(Sound { ..whole, voice: :begins(plan[at]) })
    }

    start += note.length.ticks
  }

  proof words_stay_whole(problem, plan, sounds)
  sounds
}

spec fn begun_before(plan: [Int], note: Int) -> Int { plan[min(note, plan.size - 1)] }

// The syllable that's being sung as the note before this one ends.
spec fn still_sounding(problem: Problem, plan: [Int], note: Int) -> Int? {
  if note >= plan.size or problem.tune.notes[note - 1].is_rest() { none } else { plan[note] - 1 }
}

// A sound only begins a syllable that the plan gives to its note.
spec fn follows(plan: [Int], sound: Sound) -> Bool {
  note = sound.place.note
  if sound.voice is :begins(at) {
    note + 1 < plan.size and plan[note] <= at < plan[note + 1]
  } else {
    true
  }
}

proof fn words_stay_whole(problem: Problem, plan: [Int], sounds: [Sound]) {
  require problem.is_legal(plan) and every sound in sounds { follows(plan, sound) }
  claim promises.keeps_words_whole(problem, sounds)

  never_goes_back(plan, plan.size - 1)
}

proof fn never_goes_back(plan: [Int], last: Int) {
  require 0 <= last < plan.size and every at in 0..plan.size - 1 { plan[at] <= plan[at + 1] }
  claim every later in 0..=last {
    every earlier in 0..=later { plan[earlier] <= plan[later] }
  }

  if last > 0 { never_goes_back(plan, last - 1) }
}
