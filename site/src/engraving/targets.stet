// Where a click chooses each note. Every head has a box that takes in its own marks, and some of
// the blank space round them.
import ./heights { middle_line, step_y }
import ./systems { System }

// How far a flag or a dot reaches to the right of its head, as views/ draws them.
const flag_reach = 13.5

// It reaches from the top of the system down to `bottom`. `x` is the middle of its head.
pub data Target {
  note: Size,
  start: Int,
  is_tied: Bool,
  x: F64,
  left: F64,
  right: F64,
  bottom: F64,
}

pub fn targets(system: System) -> List<Target> {
  var found = List<Target>()
  for column in system.columns {
    head = column.head else continue
    var left = column.x - if head.accidental is none { 13.0 } else { 20.0 }
    if edit found.last() is some(before) {
      left = max(left, before.x + flag_reach)
      before.right = min(before.right, left)
    }

    found.push(Target {
      note: column.note,
      start: column.start,
      is_tied: head.is_tied(),
      x: column.x,
      left,
      right: column.x + 15.0,
      bottom: max(98.0, step_y(head.step else middle_line) + 14.0),
    })
  }

  found
}
