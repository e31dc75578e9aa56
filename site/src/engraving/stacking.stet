// Puts each level of words under the one before it, and lower than usual only where it would
// otherwise touch something.
import ./columns { Column }
import ./heights { cue_lift, first_baseline, middle_line, row_height, step_y }
import ./slurs { Slur }
import ./systems { System }
import ./underlay { Row, notice_width }

const clearance = 3.0

// How far a word reaches from its baseline, with an accented capital and a "g".
const word_rise = 14.0
const word_drop = 4.0
const squiggle_drop = 7.0

const cue_rise = cue_lift + 15.0

// One edge of a mark that's drawn by views/. The sizes below are taken from those drawings.
data Edge { left: F64, right: F64, y: F64 }

pub fn stacked(system: System, slurs: [Slur], take rows: List<Row>) -> List<Row> {
  lowest = rows.map(row => row.level).max() else return rows
  var above = system.columns.flat_map(note_bottoms) + slurs.filter_map(slur_bottom)
  var baselines = List<F64>(), usual = first_baseline
  for level in 0..=lowest {
    sharing = rows.filter(row => row.level == level)
    baseline = clear_baseline(sharing.flat_map(tops), above, usual)
    baselines.push(baseline)
    above = sharing.flat_map(bottoms).map(edge => Edge { ..edge, y: baseline + edge.y })
    usual = baseline + row_height
  }

  for edit row in rows { row.baseline = baselines[row.level] }
  rows
}

// The highest baseline, from `usual` down, on which these edges are clear of those above.
fn clear_baseline(edges: [Edge], above: [Edge], usual: F64) -> F64 {
  var baseline = usual
  for top in edges {
    for bottom in above {
      if top.left < bottom.right + clearance and bottom.left < top.right + clearance {
        baseline = max(baseline, bottom.y + clearance - top.y)
      }
    }
  }

  baseline
}

// A rest is too high up to matter.
fn note_bottoms(column: Column) -> List<Edge> {
  step = column.head?.step else return []
  (x, y) = (column.x, step_y(step))
  drop = if step >= middle_line and column.head?.length != :whole { 31.0 } else { 6.0 }
  var found: List<Edge> = [Edge { left: x - 10.0, right: x + 14.0, y: y + drop }]
  if column.head?.accidental is some(shift) {
    found.push(Edge { left: x - 18.5, right: x - 9.5, y: y + if shift < 0 { 6.0 } else { 13.0 } })
  }

  found
}

fn slur_bottom(slur: Slur) -> Edge? {
  if slur.is_above() { return none }
  Edge { left: slur.heads[0].0, right: slur.heads[slur.heads.size - 1].0, y: slur.base() + 6.0 }
}

// These are measured from the row's baseline.
fn tops(row: Row) -> List<Edge> {
  var found = words(row).map(word => Edge { ..word, y: -word_rise })
  for label in row.labels {
    if label.cue is none { continue }
    found.push(Edge { left: label.x - 5.0, right: label.x + 6.0, y: -cue_rise })
  }

  found
}

fn bottoms(row: Row) -> List<Edge> {
  lines = row.extenders.map(((left, right)) => Edge { left, right, y: 1.0 })
  words(row) + lines
}

// The bottom of each word, from the baseline. A small rest takes the room of a short one. A verse
// that doesn't fit has a notice in their place.
fn words(row: Row) -> List<Edge> {
  if row.notice is some(x) {
    return [Edge { left: x, right: x + notice_width, y: word_drop }]
  }

  rests = row.rests.map(((x, _)) => Edge { left: x - 9.0, right: x + 9.0, y: word_drop })
  rests + row.labels.map(label => Edge {
    left: min(label.left(), label.x - 9.0),
    right: max(label.right(), label.x + 9.0),
    y: if label.is_misplaced { squiggle_drop } else { word_drop },
  })
}
