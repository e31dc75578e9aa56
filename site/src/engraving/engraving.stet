// All that's drawn for a song at one width.
import ../fitting/setting { Setting }
import ../music/tune { Tune }
import ./slurs { Slur, joins, slurs_on }
import ./stacking { stacked }
import ./systems { System, lay_out }
import ./underlay { Row, row_under }
import ./heights

const heading_gap = 13.0

// `rows` has one row for each verse, unless all the line's notes are the refrain's. `refrain` is
// there if any are, and is level with the first of `rows`.
pub data Line {
  key index: Int,
  system: System,
  slurs: List<Slur>,
  rows: List<Row> = [],
  refrain: Row? = none,
  is_last: Bool,
}

pub fn engrave(tune: Tune, verses: [Setting], refrain: Setting, width: F64) -> List<Line> {
  stanzas = verses + [refrain]
  (laid_out, strokes) = (lay_out(tune, stanzas, width), joins(tune, stanzas))
  List.filled_by(laid_out.size, index => {
    system = laid_out[index]
    var line = Line {
      index,
      system,
      slurs: slurs_on(system, strokes),
      is_last: index == laid_out.size - 1,
    }

    line.add_words(tune, verses, refrain)
    line
  })
}

fn Line.add_words(edit self, tune: Tune, verses: [Setting], refrain: Setting) {
  if not @system.has_part(:refrain) {
    @rows = stacked(@system, @slurs, verses.map(verse => row_under(tune, @system, verse)))
    return
  }

  own = row_under(tune, @system, refrain)
  if verses.is_empty() or not @system.has_part(:verses) {
    @refrain = stacked(@system, @slurs, [own])[0]
    return
  }

  // The row has no room for a second notice, so an unfitted refrain only has one on its own lines.
  var rows = verses.map(verse => row_under(tune, @system, verse))
  var sharing = Row { ..own, notice: none }
  rows[0].move_notice_off_refrain(@system)
  @rows = stacked(@system, @slurs, rows, refrain: sharing)
  sharing.baseline = @rows[0].baseline
  @refrain = sharing
}

pub fn Line.top(self) -> F64 {
  if @system.columns.any(column => column.has_heading) {
    @high_heading() - heights.room_over_heading
  } else {
    @over_slurs(0.0, 6.0)
  }
}

pub fn Line.high_heading(self) -> F64 { @over_slurs(heights.high_heading, heading_gap) }

// A slur that goes round an accidental can be higher than is usually allowed for.
fn Line.over_slurs(self, usual: F64, gap: F64) -> F64 {
  min(usual, @slurs.map(slur => slur.base() - gap).min() else usual)
}

// Without the editor's marks, "Refrain" only has to clear the breaths and this line's notes.
pub fn Line.low_heading(self) -> F64 {
  highest = @system.columns.filter_map(column => column.head?.step).max() else 0
  @over_slurs(heights.step_y(max(highest, heights.top_line)) - 20.0, heading_gap)
}

pub fn Line.height(self) -> F64 {
  heights.system_height(if @rows.last() is some(row) { row.baseline } else { @refrain?.baseline })
    - @top()
}
