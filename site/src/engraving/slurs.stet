// Slurs and ties. As in a hymnal, a slur is dashed if only some of the verses stretch under it.
import ../fitting/setting { Setting }
import ../music/pitch { Spelling }
import ../music/tune { Tune }
import ./heights { middle_line, step_y }
import ./systems { System }

pub type Stroke = solid | dashed

// `heads` has the x and the step of each head under it. `signs` has the accidentals that it has to
// go round, which are those that tell it from a tie.
pub data Slur { stroke: Stroke, heads: List<(F64, Int)>, signs: List<Spelling> = [] }

// For each note, the slur that joins it to the note before, if there's one.
pub fn joins(tune: Tune, verses: [Setting]) -> List<Stroke?> {
  var held = Set<Int>(), cut = Set<Int>()
  for verse in verses {
    for sound in verse.sounds() {
      match sound.voice {
        :holds(_) => held.add(sound.place.note)
        :begins(_) => cut.add(sound.place.note)
        :wordless if verse.leaves_out(sound.place.note) => cut.add(sound.place.note)
        :wordless => {}
      }
    }
  }

  List.filled_by(tune.notes.size, note => {
    if not held.has(note) and not tune.is_slurred(note) { return none }
    if cut.has(note) { Stroke.dashed } else { Stroke.solid }
  })
}

pub fn slurs_on(system: System, strokes: [Stroke?]) -> List<Slur> {
  var found = List<Slur>(), previous: (F64, Int)? = none, was_own_tie = false
  for column in system.columns {
    head = column.head else continue
    step = head.step else continue
    is_tied = column.place?.is_second != false
    join: Stroke? = if is_tied { :solid } else { strokes[column.note] }

    // A slur from the system above comes in at the margin.
    from = previous else (system.left - 4.0, step)
    previous = (column.x, step)
    stroke = join else continue

    // A tie that carries an accidental over mustn't be lost in a longer slur.
    runs_on = found.last() is some(last)
      and last.stroke == stroke
      and last.heads.last() == from
      and was_own_tie == head.needs_tie
    was_own_tie = head.needs_tie
    if not runs_on { found.push(Slur { stroke, heads: [from] }) }
    edit slur = found[found.size - 1]
    slur.heads.push((column.x, step))
    if head.looks_tied and head.accidental is some(shift) {
      slur.signs.push(Spelling { step, shift })
    }
  }

  found
}

// The curve goes on the side away from the stems.
pub fn Slur.is_above(self) -> Bool { @heads.any(head => head.1 >= middle_line) }

fn Slur.side(self) -> F64 {
  if @is_above() { -1.0 } else { 1.0 }
}

// How far a curve keeps from the middle of an accidental, as views/ draws them.
fn sign_clearance(shift: Int, is_above: Bool) -> F64 {
  if shift >= 0 { 15.0 } else if is_above { 19.0 } else { 9.0 }
}

// The y at which it would end on each head. None is nearer than the far side of a sign.
fn Slur.ends(self) -> List<F64> {
  side = @side()
  past_signs = @signs.map(it => side * step_y(it.step) + sign_clearance(it.shift, @is_above()))
  @heads.map(head => {
    own = side * step_y(head.1) + 7.0
    side * max(own, past_signs.max() else own)
  })
}

// The y that its arch springs from, which clears every head under it. It rises less than 6 more.
pub fn Slur.base(self) -> F64 {
  (if @is_above() { @ends().min() } else { @ends().max() }) else panic("it has two heads")
}

pub fn Slur.path(self) -> Text {
  (ys, peak) = (@ends(), @base() + 7.0 * @side())
  (left, right) = (@heads[0].0 + 1.0, @heads[@heads.size - 1].0 - 1.0)
  reach = (right - left) / 4.0
  "M{left} {ys[0]}C{left + reach} {peak} {right - reach} {peak} {right} {ys[ys.size - 1]}"
}
