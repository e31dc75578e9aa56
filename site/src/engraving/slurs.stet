// The curves that are drawn for slurs and ties. One curve takes in a run of joins of one stroke.
import ../music/pitch { Spelling }
import ./heights { middle_line, step_y }
import ./joins { Stroke }
import ./systems { System }

// `heads` has the x and the step of each head under it. `signs` has the accidentals that it has to
// go round, which are those that tell it from a tie. `is_own_tie` is for a tie that needs its own
// curve.
pub data Slur {
  stroke: Stroke,
  is_own_tie: Bool,
  heads: List<(F64, Int)>,
  signs: List<Spelling> = [],
}

pub fn slurs_on(system: System) -> List<Slur> {
  var found = List<Slur>(), previous: (F64, Int)? = none
  for column in system.columns {
    head = column.head else continue
    step = head.step else continue

    // A slur from the system above comes in at the margin.
    from = previous else (system.left - 4.0, step)
    previous = (column.x, step)
    join = head.join else continue
    (stroke, is_own_tie) = (join.stroke(), join.needs_own_curve())
    runs_on = found.last() is some(last)
      and last.stroke == stroke
      and last.is_own_tie == is_own_tie
      and last.heads.last() == from
    if not runs_on { found.push(Slur { stroke, is_own_tie, heads: [from] }) }
    edit slur = found[found.size - 1]
    slur.heads.push((column.x, step))
    if join.needs_sign() and head.accidental is some(shift) {
      slur.signs.push(Spelling { step, shift })
    }
  }

  found
}

// The curve goes on the side away from the stems.
pub fn Slur.is_above(self) -> Bool { @heads.any(head => head.1 >= middle_line) }

fn Slur.side(self) -> F64 {
  if @is_above() { -1.0 } else { 1.0 }
}

// How far a curve keeps from the middle of an accidental, as views/ draws them.
fn sign_clearance(shift: Int, is_above: Bool) -> F64 {
  if shift >= 0 { 15.0 } else if is_above { 19.0 } else { 9.0 }
}

// The y at which it would end on each head. None is nearer than the far side of a sign.
fn Slur.ends(self) -> List<F64> {
  side = @side()
  past_signs = @signs.map(it => side * step_y(it.step) + sign_clearance(it.shift, @is_above()))
  @heads.map(head => {
    own = side * step_y(head.1) + 7.0
    side * max(own, past_signs.max() else own)
  })
}

// The y that its arch springs from, which clears every head under it. It rises less than 6 more.
pub fn Slur.base(self) -> F64 {
  (if @is_above() { @ends().min() } else { @ends().max() }) else panic("it has two heads")
}

pub fn Slur.path(self) -> Text {
  (ys, peak) = (@ends(), @base() + 7.0 * @side())
  (left, right) = (@heads[0].0 + 1.0, @heads[@heads.size - 1].0 - 1.0)
  reach = (right - left) / 4.0
  "M{left} {ys[0]}C{left + reach} {peak} {right - reach} {peak} {right} {ys[ys.size - 1]}"
}
