// The curves that are drawn for slurs and ties. One curve takes in a run of joins of one stroke.
import ../music/pitch { Spelling }
import ./heights { middle_line, step_y }
import ./joins { Stroke }
import ./sizes { accidental_clearance, arch_pull }
import ./systems { System }

// A curve ends this far above or below the middle of a head, and this far short of it.
const head_gap = 7.0
const end_inset = 1.0

// How far to the left of the notes a slur from the system above comes in.
const lead_in = 4.0

// `heads` has the x and the step of each head under it. `signs` has the accidentals that it has to
// go round, which are those that tell it from a tie. `is_own_tie` is for a tie that needs its own
// curve.
pub data Slur {
  stroke: Stroke,
  is_own_tie: Bool,
  heads: List<(F64, Int)>,
  signs: List<Spelling> = [],
}

pub fn slurs_on(system: System) -> List<Slur> {
  var found = List<Slur>(), previous: (F64, Int)? = none
  for column in system.columns {
    head = column.head else continue
    step = head.step else continue
    from = previous else (system.left - lead_in, step)
    previous = (column.x, step)
    join = head.join else continue
    (stroke, is_own_tie) = (join.stroke(), join.needs_own_curve())
    runs_on = found.last() is some(last)
      and last.stroke == stroke
      and last.is_own_tie == is_own_tie
      and last.heads.last() == from
    if not runs_on { found.push(Slur { stroke, is_own_tie, heads: [from] }) }
    edit slur = found[found.size - 1]
    slur.heads.push((column.x, step))
    if join.needs_sign() and head.accidental is some(shift) {
      slur.signs.push(Spelling { step, shift })
    }
  }

  found
}

// The curve goes on the side away from the stems.
pub fn Slur.is_above(self) -> Bool { @heads.any(head => head.1 >= middle_line) }

fn Slur.side(self) -> F64 {
  if @is_above() { -1.0 } else { 1.0 }
}

// The y at which it would end on each head. None is nearer than the far side of a sign.
fn Slur.ends(self) -> List<F64> {
  side = @side()
  past_signs =
    @signs.map(it => side * step_y(it.step) + accidental_clearance(it.shift, @is_above()))
  @heads.map(head => {
    own = side * step_y(head.1) + head_gap
    side * max(own, past_signs.max() else own)
  })
}

// The y that its arch springs from, which clears every head under it.
pub fn Slur.base(self) -> F64 {
  (if @is_above() { @ends().min() } else { @ends().max() }) else panic("it has two heads")
}

pub fn Slur.path(self) -> Text {
  (ys, peak) = (@ends(), @base() + arch_pull * @side())
  (left, right) = (@heads[0].0 + end_inset, @heads[@heads.size - 1].0 - end_inset)
  reach = (right - left) / 4.0
  "M{left} {ys[0]}C{left + reach} {peak} {right - reach} {peak} {right} {ys[ys.size - 1]}"
}
