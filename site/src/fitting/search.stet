// Finds the cheapest legal plan, by working back from the end of the tune.
import ./costs { Costs }
import ./coverage { is_between_notes, syllables_begun }
import ./promises { are_kept, notes_begun }
import ./rules { Problem }
import ./sounds { Sound }

// The best way to go on from a note. `to` is how many syllables have begun after it, or none if
// the verse ends before it.
data Move { to: Int?, cost: Int }

// For each number of syllables that have begun, the best move, or none at a dead end.
type Row = List<Move?>

pub fn cheapest_plan(problem: Problem, costs: Costs) -> List<Int>? {
  claim if result is some(plan) { problem.is_legal(plan) }
  claim if result is none {
    every plan: List<Int> { not problem.is_legal(plan) }
  }

  claim if result is none { promises.cannot_be_kept(problem) }

  rows = best_moves(problem, costs)
  if rows[0][0] is none {
    prove every plan: List<Int> { not problem.is_legal(plan) } by {
      if problem.is_legal(plan) { is_never_missed(problem, rows, plan, 0) }
    }

    prove every sung: List<Sound> { not are_kept(problem, sung) } by {
      if are_kept(problem, sung) { is_never_refused(problem, rows, sung, 0) }
    }

    return none
  }

  follow(problem, rows)
}

fn best_moves(problem: Problem, costs: Costs) -> List<Row> {
  claim is_table(problem, result)

  notes = problem.tune.notes.size
  var rows = List.filled(notes + 2, List<Move?>())
  for note in reverse 0..=notes {
    // Each row is worked out from the one after it, so the later rows are done.
    invariant every later in note + 1..=notes {
      is_row(problem, later, rows[later], rows[later + 1])
    }

    rows[note] = best_row(problem, costs, note, rows[note + 1])
  }

  rows
}

fn best_row(problem: Problem, costs: Costs, note: Size, next: Row) -> Row {
  proved require note <= problem.tune.notes.size
  claim is_row(problem, note, result, next)

  var row = List<Move?>()
  for from in 0..=problem.syllables.size { row.push(best_move(problem, costs, note, from, next)) }

  row
}

fn best_move(problem: Problem, costs: Costs, note: Size, from: Size, next: Row) -> Move? {
  proved require note <= problem.tune.notes.size
  claim is_move(problem, note, from, result, next)

  var best: Move? = none
  if problem.can_end(note, from) { best = Move { to: none, cost: costs.of_ending(note) } }
  if note == problem.tune.notes.size { return best }
  for to in from..from + 3 {
    invariant if best is some(move) { is_open(problem, note, from, move.to, next) }

    // This is why no fit is missed: a dead end means that every move has been tried.
    invariant if best is none {
      not problem.can_end(note, from)
        and every tried in from..to { not leads_on(problem, note, from, tried, next) }
    }

    if to >= next.size { continue }
    onward = next[to] else continue
    if not problem.allows(note, from, to) { continue }
    cost = costs.of_note(note, from, to) + onward.cost

    // A tie goes to the move that begins more, which leaves any stretch for late in the line.
    if best is some(rival) and rival.cost < cost { continue }
    best = Move { to, cost }
  }

  best
}

fn follow(problem: Problem, rows: [Row]) -> List<Int> {
  proved require is_table(problem, rows) and rows[0][0] is not none
  claim problem.is_legal(result)

  var plan: List<Int> = [0], from = 0
  loop {
    invariant from == plan[plan.size - 1] and 0 <= from <= problem.syllables.size
    invariant every note in 0..plan.size - 1 { problem.allows(note, plan[note], plan[note + 1]) }

    from = rows[plan.size - 1][from]?.to else return plan
    plan.push(from)
  }
}

// The rest of this file is the proof.

spec fn leads_on(problem: Problem, note: Int, from: Int, to: Int, next: Row) -> Bool {
  note < problem.tune.notes.size
    and 0 <= to < next.size
    and next[to] is not none
    and problem.allows(note, from, to)
}

spec fn is_open(problem: Problem, note: Int, from: Int, to: Int?, next: Row) -> Bool {
  if to is some(begun) {
    leads_on(problem, note, from, begun, next)
  } else {
    problem.can_end(note, from)
  }
}

// A move is open, and there's only a dead end where no move is.
spec fn is_move(problem: Problem, note: Int, from: Int, found: Move?, next: Row) -> Bool {
  if found is some(move) { return is_open(problem, note, from, move.to, next) }
  not problem.can_end(note, from)
    and every to in from..from + 3 { not leads_on(problem, note, from, to, next) }
}

spec fn is_row(problem: Problem, note: Int, row: Row, next: Row) -> Bool {
  row.size == problem.syllables.size + 1
    and every from, move in row { is_move(problem, note, from, move, next) }
}

spec fn is_table(problem: Problem, rows: [Row]) -> Bool {
  rows.size == problem.tune.notes.size + 2 and every note in 0..=problem.tune.notes.size {
    is_row(problem, note, rows[note], rows[note + 1])
  }
}

proof fn is_never_missed(problem: Problem, rows: [Row], plan: [Int], note: Int) {
  require is_table(problem, rows) and problem.is_legal(plan) and 0 <= note < plan.size
  claim 0 <= plan[note] < rows[note].size and rows[note][plan[note]] is not none

  if note + 1 < plan.size { is_never_missed(problem, rows, plan, note + 1) }
}

proof fn is_never_refused(problem: Problem, rows: [Row], sung: [Sound], at: Int) {
  require is_table(problem, rows) and are_kept(problem, sung) and is_between_notes(sung, at)
  require at == 0 or not coverage.is_over(problem, sung, at - 1)

  spec note = notes_begun(sung, at)
  spec from = syllables_begun(sung, at)
  claim 0 <= note <= problem.tune.notes.size
    and from < rows[note].size
    and rows[note][from] is not none

  decreases sung.size - at

  if coverage.is_over(problem, sung, at) {
    coverage.may_end(problem, sung, at)
  } else {
    coverage.may_go_on(problem, sung, at)
    is_never_refused(problem, rows, sung, coverage.note_end(sung, at))
  }
}
