// All that's drawn for a song at one width.
import ../fitting/setting { Setting }
import ../music/tune { Tune }
import ./slurs { Slur, joins, slurs_on }
import ./stacking { stacked }
import ./systems { System, lay_out }
import ./underlay { Row }
import ./heights

// `rows` has one row for each verse.
pub data Line { key index: Int, system: System, slurs: List<Slur>, rows: List<Row>, is_last: Bool }

pub fn engrave(tune: Tune, verses: [Setting], width: F64) -> List<Line> {
  (laid_out, strokes) = (lay_out(tune, verses, width), joins(tune, verses))
  List.filled_by(laid_out.size, index => {
    system = laid_out[index]
    slurs = slurs_on(system, strokes)
    rows = stacked(system, slurs, verses.map(verse => underlay.row_under(tune, system, verse)))
    Line { index, system, slurs, rows, is_last: index == laid_out.size - 1 }
  })
}

pub fn Line.height(self) -> F64 { heights.system_height(@rows.last()?.baseline) }
