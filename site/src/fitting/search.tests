import ../music/meter { Meter }
import ../music/shorthand { notes }
import ../music/tune { Note, Tune }
import ./lyrics { Stress, Syllable, syllables }
import ./rules { Pin, Place }

fn plan_for(tune: Str, verse: Str) -> List<Int>? {
  problem = Problem { tune: Tune { notes: notes(tune) }, syllables: syllables(verse) }
  cheapest_plan(problem, Costs(problem.tune, problem.syllables))
}

expect plan_for("", "") == some([0])
expect plan_for("", "la") is none
expect plan_for("C4:4 C4:4 G4:4 G4:4", "*twin-kle *twin-kle") == some([0, 1, 2, 3, 4])

test "the stresses decide which syllable is stretched" {
  expect plan_for("C4:4 D4:4 E4:4 F4:4", "*star *shin-ing") == some([0, 1, 1, 2, 3])
  expect plan_for("C4:4 D4:4 E4:4 F4:4", "*shin-ing *star") == some([0, 1, 2, 3, 3])
}

test "the stresses decide which note is divided" {
  expect plan_for("C4:8 D4:8", "*star *shin-ing") == some([0, 1, 3])
  expect plan_for("C4:8 D4:8", "*shin-ing *star") == some([0, 2, 3])
}

test "a new line waits for the breath" {
  expect plan_for("C4:4 D4:4, E4:4 F4:4", "a\nb c d") is some([0, 1, 1, _, 4])
}

test "a verse with only its first line stays on the first phrase" {
  tune = "C4:4 C4:4 C4:4 C4:4, C4:4 C4:4 C4:4 C4:4 C4:4 C4:4 C4:4 C4:4"
  expect plan_for(tune, "*one two *three") == some([0, 1, 2, 3, 3])
}

fn every_plan(note_count: Int) -> List<List<Int>> {
  if note_count == 0 { return [[0]] }
  shorter = every_plan(note_count - 1)
  var plans = copy shorter
  for plan in shorter.filter(it => it.size == note_count) {
    for more in 0..=2 { plans.push(plan + [plan[note_count - 1] + more]) }
  }

  plans
}

fn total(costs: Costs, plan: [Int]) -> Int {
  steps = List.filled_by(plan.size - 1, note => costs.of_note(note, plan[note], plan[note + 1]))
  steps.sum() + costs.of_ending(plan.size - 1)
}

type Few<T> = List<T> where it.size <= 6

test "no legal plan is cheaper than the one that's found" (
  melody: Few<Note>,
  meter: Meter,
  words: Few<(Stress, Bool, Bool)>,
  pin: (u8, u8, Bool)?,
) {
  var problem = Problem {
    tune: Tune { notes: melody, meter },
    syllables: words.map(((stress, ends_word, ends_line)) => Syllable {
      text: "la",
      stress,
      ends_word,
      ends_line,
    }),
  }

  if pin is some((syllable, note, is_second)) {
    problem.pins.push(Pin { syllable: syllable % 4, place: Place { note: note % 4, is_second } })
  }

  costs = Costs(problem.tune, problem.syllables)
  legal = every_plan(melody.size).filter(plan => problem.is_legal(plan))
  least = legal.map(plan => total(costs, plan)).min()
  expect cheapest_plan(problem, costs).map(plan => total(costs, plan)) == least
}
