// Where a click chooses each note. Every head has a box that takes in its own marks, and some of
// the blank space round them.
import ./heights { middle_line, step_y }
import ./sizes { flag_reach }
import ./systems { System }

// How far a box reaches from the middle of its head, unless a neighbor is in the way.
const reach_left = 13.0
const reach_past_accidental = 20.0
const reach_right = 15.0
const reach_down = 14.0

// Every box goes down at least this far, which is past the stems and short of the words.
const usual_bottom = 98.0

// It reaches from the top of the system down to `bottom`. `x` is the middle of its head.
pub data Target {
  note: Size,
  start: Int,
  is_tied: Bool,
  x: F64,
  left: F64,
  right: F64,
  bottom: F64,
}

pub fn targets(system: System) -> List<Target> {
  var found = List<Target>()
  for column in system.columns {
    head = column.head else continue
    var left = column.x - if head.accidental is none { reach_left } else { reach_past_accidental }
    if edit found.last() is some(before) {
      left = max(left, before.x + flag_reach)
      before.right = min(before.right, left)
    }

    found.push(Target {
      note: column.note,
      start: column.start,
      is_tied: head.is_tied(),
      x: column.x,
      left,
      right: column.x + reach_right,
      bottom: max(usual_bottom, step_y(head.step else middle_line) + reach_down),
    })
  }

  found
}
