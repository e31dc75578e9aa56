// Slurs and ties. As in a hymnal, a slur is dashed if only some of the verses stretch under it.
import ../fitting/setting { Setting }
import ../music/tune { Tune }
import ./heights { middle_line, step_y }
import ./systems { System }

pub type Stroke = solid | dashed

// `heads` has the x and the step of each head under it.
pub data Slur { stroke: Stroke, heads: List<(F64, Int)> }

// For each note, the slur that joins it to the note before, if there's one.
pub fn joins(tune: Tune, verses: [Setting]) -> List<Stroke?> {
  var held = Set<Int>(), cut = Set<Int>()
  for verse in verses {
    for sound in verse.sounds() {
      match sound.voice {
        :holds(_) => held.add(sound.place.note)
        :begins(_) => cut.add(sound.place.note)
        :wordless if verse.leaves_out(sound.place) => cut.add(sound.place.note)
        :wordless => {}
      }
    }
  }

  List.filled_by(tune.notes.size, note => {
    if not held.has(note) and not tune.is_slurred(note) { return none }
    if cut.has(note) { Stroke.dashed } else { Stroke.solid }
  })
}

pub fn slurs_on(system: System, strokes: [Stroke?]) -> List<Slur> {
  var found = List<Slur>(), previous: (F64, Int)? = none
  for column in system.columns {
    step = column.head?.step else continue
    is_tied = column.place?.is_second != false
    join: Stroke? = if is_tied { :solid } else { strokes[column.note] }

    // A slur from the system above comes in at the margin.
    from = previous else (system.left - 4.0, step)
    previous = (column.x, step)
    stroke = join else continue
    if edit found.last() is some(slur) and slur.stroke == stroke and slur.heads.last() == from {
      slur.heads.push((column.x, step))
    } else {
      found.push(Slur { stroke, heads: [from, (column.x, step)] })
    }
  }

  found
}

// The curve goes on the side away from the stems.
pub fn Slur.is_above(self) -> Bool { @heads.any(head => head.1 >= middle_line) }

// It clears every head under it.
pub fn Slur.path(self) -> Text {
  side = if @is_above() { -1.0 } else { 1.0 }
  ys = @heads.map(head => step_y(head.1) + 7.0 * side)
  peak = side * ((ys.map(y => y * side).max() else 0.0) + 7.0)
  (left, right) = (@heads[0].0 + 1.0, @heads[@heads.size - 1].0 - 1.0)
  reach = (right - left) / 4.0
  "M{left} {ys[0]}C{left + reach} {peak} {right - reach} {peak} {right} {ys[ys.size - 1]}"
}
