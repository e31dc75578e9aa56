// All that's drawn for a song at one width.
import ../fitting/setting { Setting }
import ../fitting/stanza { Stanza }
import ../music/tune { Tune }
import ./sizes { arch_depth }
import ./slurs { Slur, slurs_on }
import ./stacking { stacked }
import ./systems { System, lay_out }
import ./underlay { Row, rows_under }
import ./heights

const heading_gap = 13.0

// `rows` has the words of each stanza that's on the line, with the refrain's last.
pub data Line { key index: Int, system: System, slurs: List<Slur>, rows: List<Row>, is_last: Bool }

pub fn engrave(tune: Tune, verses: [Setting], refrain: Setting, width: F64) -> List<Line> {
  stanzas = verses + [refrain]
  laid_out = lay_out(tune, stanzas, width)
  List.filled_by(laid_out.size, index => {
    system = laid_out[index]
    slurs = slurs_on(system)
    rows = stacked(system, slurs, rows_under(tune, system, stanzas))
    Line { index, system, slurs, rows, is_last: index == laid_out.size - 1 }
  })
}

pub fn Line.row_of(self, stanza: Stanza) -> read Row? {
  @rows.first_where(row => row.stanza == stanza)
}

pub fn Line.top(self) -> F64 {
  if @system.columns.any(column => column.has_heading) {
    @high_heading() - heights.room_over_heading
  } else {
    @over_slurs(0.0, arch_depth)
  }
}

pub fn Line.high_heading(self) -> F64 { @over_slurs(heights.high_heading, heading_gap) }

// A slur that goes round an accidental can be higher than is usually allowed for.
fn Line.over_slurs(self, usual: F64, gap: F64) -> F64 {
  min(usual, @slurs.map(slur => slur.base() - gap).min() else usual)
}

// Without the editor's marks, "Refrain" only has to clear the breaths and this line's notes.
pub fn Line.low_heading(self) -> F64 {
  highest = @system.columns.filter_map(column => column.head?.step).max() else 0
  @over_slurs(heights.step_y(max(highest, heights.top_line)) - 20.0, heading_gap)
}

pub fn Line.height(self) -> F64 {
  heights.system_height(@rows.max_by(row => row.level)?.baseline) - @top()
}
