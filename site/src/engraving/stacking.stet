// Puts each level of words under the one before it, and lower than usual only where it would
// otherwise touch something.
import ./columns { Column }
import ./heights { first_baseline, middle_line, row_height, step_y }
import ./sizes
import ./slurs { Slur }
import ./systems { System }
import ./underlay { Row, notice_width }

const clearance = 3.0

// The top or the bottom edge of a mark.
data Edge { left: F64, right: F64, y: F64 }

pub fn stacked(system: System, slurs: [Slur], take rows: List<Row>) -> List<Row> {
  lowest = rows.map(row => row.level).max() else return rows
  var above = system.columns.flat_map(note_bottoms) + slurs.filter_map(slur_bottom)
  var baselines = List<F64>(), usual = first_baseline
  for level in 0..=lowest {
    sharing = rows.filter(row => row.level == level)
    baseline = clear_baseline(sharing.flat_map(tops), above, usual)
    baselines.push(baseline)
    above = sharing.flat_map(bottoms).map(edge => Edge { ..edge, y: baseline + edge.y })
    usual = baseline + row_height
  }

  for edit row in rows { row.baseline = baselines[row.level] }
  rows
}

// The highest baseline, from `usual` down, on which these edges are clear of those above.
fn clear_baseline(edges: [Edge], above: [Edge], usual: F64) -> F64 {
  var baseline = usual
  for top in edges {
    for bottom in above {
      if top.left < bottom.right + clearance and bottom.left < top.right + clearance {
        baseline = max(baseline, bottom.y + clearance - top.y)
      }
    }
  }

  baseline
}

// A rest is too high up to matter.
fn note_bottoms(column: Column) -> List<Edge> {
  step = column.head?.step else return []
  (x, y) = (column.x, step_y(step))
  has_stem_down = step >= middle_line and column.head?.length != :whole
  drop = if has_stem_down { sizes.stem_drop } else { sizes.head_drop }
  var found: List<Edge> = [
    Edge { left: x - sizes.note_left, right: x + sizes.note_right, y: y + drop },
  ]
  if column.head?.accidental is some(shift) {
    found.push(Edge {
      left: x - sizes.accidental_far,
      right: x - sizes.accidental_near,
      y: y + sizes.accidental_drop(shift),
    })
  }

  found
}

fn slur_bottom(slur: Slur) -> Edge? {
  if slur.is_above() { return none }
  Edge {
    left: slur.heads[0].0,
    right: slur.heads[slur.heads.size - 1].0,
    y: slur.base() + sizes.arch_depth,
  }
}

// These are measured from the row's baseline.
fn tops(row: Row) -> List<Edge> {
  var found = words(row).map(word => Edge { ..word, y: -sizes.word_rise })
  for label in row.labels {
    if label.cue is none { continue }
    found.push(Edge {
      left: label.x - sizes.cue_left,
      right: label.x + sizes.cue_right,
      y: -sizes.cue_rise,
    })
  }

  found
}

fn bottoms(row: Row) -> List<Edge> {
  lines = row.extenders.map(((left, right)) => Edge { left, right, y: sizes.extender_drop })
  words(row) + lines
}

// The bottom of each word, from the baseline. A small rest takes the room of a short one. A verse
// that doesn't fit has a notice in their place.
fn words(row: Row) -> List<Edge> {
  if row.notice is some(x) {
    return [Edge { left: x, right: x + notice_width, y: sizes.word_drop }]
  }

  rests = row.rests.map(((x, _)) => Edge {
    left: x - sizes.small_rest_reach,
    right: x + sizes.small_rest_reach,
    y: sizes.word_drop,
  })

  rests + row.labels.map(label => Edge {
    left: min(label.left(), label.x - sizes.squiggle_reach),
    right: max(label.right(), label.x + sizes.squiggle_reach),
    y: if label.is_misplaced { sizes.squiggle_drop } else { sizes.word_drop },
  })
}
