// Fits one verse to the tune, or says why it can't be done.
import ../music/tune { Tune }
import ./costs { Costs }
import ./lyrics { Syllable }
import ./promises
import ./rules { Problem, can_carry }
import ./search { cheapest_plan }
import ./sounds { Sound, sing }

pub type Obstacle = too_many_syllables(extra: Int) | broken_word(syllable: Int, note: Int) | pins

pub type Fit = fitted(List<Sound>) | blocked(Obstacle)

pub fn fit(problem: Problem) -> Fit {
  claim is_fair(problem, result)

  costs = Costs(problem.tune, problem.syllables)
  plan = cheapest_plan(problem, costs) else return :blocked(find_obstacle(problem, costs))
  :fitted(sing(problem, plan))
}

// A fit keeps every promise, and a verse is only turned away if no way of singing it would.
pub spec fn is_fair(problem: Problem, outcome: Fit) -> Bool {
  match outcome {
    :fitted(sung) => promises.are_kept(problem, sung)
    :blocked(_) => promises.cannot_be_kept(problem)
      and every plan: List<Int> { not problem.is_legal(plan) }
  }
}

fn find_obstacle(problem: Problem, costs: Costs) -> Obstacle {
  extra = problem.syllables.size - most_syllables(problem.tune)
  if extra > 0 { return :too_many_syllables(extra) }

  // If the verse fits once breaths may fall anywhere, that fit shows which word is in the way.
  loose = Problem {
    ..problem,
    syllables: problem.syllables.map(it => Syllable { ..it, ends_word: true }),
  }

  plan = cheapest_plan(loose, costs) else return :pins
  for note, begun in plan[1..] {
    if problem.breaks_word(note, begun) { return :broken_word(begun - 1, note) }
  }

  panic("a plan that breaks no word would have been found")
}

fn most_syllables(tune: Tune) -> Int {
  List.filled_by(tune.notes.size, note => [1, 2].count(count => can_carry(tune, note, count))).sum()
}
