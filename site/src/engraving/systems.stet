// Breaks the bars into systems, which are the lines of a score, and spreads each to the full width.
import ../fitting/rules { Place }
import ../fitting/setting { Setting }
import ../music/tune { Part, Tune }
import ./columns { Bar, Column }

pub const clef_width = 38.0
pub const sign_width = 9.0
const meter_width = 24.0
const bar_padding = 7.0

// A last system that would have to be spread further than this is left short.
const widest_spread = 2.0

// `left` is where the notes begin, after the clef and the signatures. `width` is only more than was
// asked for if a single bar needs it.
pub data System {
  first_bar: Int,
  columns: List<Column>,
  barlines: List<F64>,
  left: F64,
  width: F64,
}

pub fn System.right(self) -> F64 { @barlines.last() else @width }

pub fn System.has_note(self, note: Int) -> Bool {
  not @columns.is_empty() and @columns[0].note <= note <= @columns[@columns.size - 1].note
}

pub fn System.has_part(self, part: Part) -> Bool { @columns.any(column => column.part == part) }

pub fn System.x_of(self, place: Place) -> F64? {
  if not @has_note(place.note) { return none }
  @columns.first_where(column => column.place == place)?.x
}

// The notes that are closed to these words count as well as the open places, so that a drop on one
// of those is refused, and doesn't land somewhere else.
pub fn System.nearest(self, places: [Place], words: Setting, x: F64) -> Place? {
  targets = @columns.filter(
    it => words.closed.has(it.note) or (it.place is some(place) and places.has(place))
  )
  column = try targets.min_by(it => (it.x - x).abs())
  column.place else Place { note: column.note }
}

// There's always a system, so that an empty tune has a staff to start on.
pub fn lay_out(tune: Tune, verses: [Setting], width: F64) -> List<System> {
  margin = clef_width + sign_width * F64(tune.key.abs())
  lines = balanced(columns.bars(tune, verses), width - margin - meter_width)
  List.filled_by(lines.size, at => {
    left = if at == 0 { margin + meter_width } else { margin }
    spread(lines[at], left, width, at == lines.size - 1)
  })
}

fn bar_width(bar: Bar) -> F64 { bar_padding + bar.columns.sum(it => it.left + it.right) }

// Uses as few systems as will do, and then evens them out so that the last isn't a stub.
fn balanced(bars: [Bar], room: F64) -> List<List<Bar>> {
  widths = bars.map(bar_width)
  fewest = breaks(widths, room).size
  var limit = room
  while limit > 0.0 and breaks(widths, limit - 8.0).size == fewest { limit -= 8.0 }
  edges = breaks(widths, limit)
  List.filled_by(edges.size - 1, at => bars[edges[at]..edges[at + 1]].map(bar => bar))
}

// The first bar of each system, and then the number of bars.
fn breaks(widths: [F64], room: F64) -> List<Int> {
  var edges: List<Int> = [0], used = 0.0
  for at, width in widths {
    if at > 0 and used + width > room {
      edges.push(at)
      used = 0.0
    }

    used += width
  }

  edges + [widths.size]
}

fn spread(bars: [Bar], left: F64, width: F64, is_last: Bool) -> System {
  natural = bars.sum(bar_width)
  needed = max((width - left) / natural, 1.0)
  scale = if is_last and needed > widest_spread { 1.3 } else { needed }
  var placed = List<Column>(), barlines = List<F64>(), x = left
  for bar in bars {
    x += bar_padding * scale
    for column in bar.columns {
      (before, after) = (column.left * scale, column.right * scale)
      placed.push(Column { ..column, x: x + before, left: before, right: after })
      x += before + after
    }

    barlines.push(x)
  }

  System {
    first_bar: bars.first()?.number else 1,
    columns: placed,
    barlines,
    left,
    width: max(width, left + natural),
  }
}
