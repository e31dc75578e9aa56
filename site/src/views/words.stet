// The parts of a row of words that the editor and the printed sheet share.
import ../engraving/heights { cue_lift }
import ../engraving/underlay { Label, Row }
import ../music/tune { Length }
import ./glyphs { At, NoteSign, RestSign }

// A row's number, hyphens, extenders and small rests. The refrain has no number.
pub view RowMarks(row: Row) {
  y = row.baseline

  <g aria-hidden="true">
    if row.stanza is :verse(at) { <text class="verse-number" x="8" y={y}>"{at + 1}."</text> }
    for at, x in row.hyphens key at { <path class="hyphen" d="M{x - 2.5} {y - 4.0}h5"/> }
    for at, line in row.extenders key at { <path class="extender" d="M{line.0} {y}H{line.1}"/> }
    for at, rest in row.rests key at { <SmallRest x={rest.0} baseline={y} length={rest.1}/> }
  </g>
}

// Off the staff, only a line tells a whole rest, which hangs from it, from a half, which sits on
// it.
view SmallRest(x: F64, baseline: F64, length: Length) {
  <g class="small-rest {length.name}">
    <At x={x} y={baseline - 5.0} scale={0.55}>
      <RestSign length={length}/>
      if length.ticks >= 8 {
        <path class="pen" d="M-10 {if length == :whole { -10 } else { 0 }}h20"/>
      }
    </At>
  </g>
}

pub view Lettering(label: Label, baseline: F64) {
  <text class="lyric" x={label.x} y={baseline}>{label.text}</text>
  if label.cue is some(length) {
    <g class="cue">
      <At x={label.x - 1.0} y={baseline - cue_lift} scale={0.42}>
        <NoteSign length={length}/>
      </At>
    </g>
  }
}
