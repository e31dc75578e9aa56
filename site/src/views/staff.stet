// One system's staff and notes. The editor and the printed sheet both draw it.
import ../engraving/columns { Column, Head }
import ../engraving/engraving { Line }
import ../engraving/heights { bottom_line, ledger_steps, middle_line, step_y, top_line }
import ../engraving/systems { clef_width, sign_width }
import ../music/tune { Tune }
import ./glyphs { Accidental, At, Clef, NoteSign, RestSign }

const sharp_steps = [10, 7, 11, 8, 5, 9]
const flat_steps = [6, 9, 5, 8, 4, 7]

pub view Staff(tune: Tune, line: Line, heading_y: F64) {
  system = line.system
  (top, bottom) = (step_y(top_line), step_y(bottom_line))

  <g class="staff" aria-hidden="true">
    for step in bottom_line..=top_line by 2 {
      <path class="staff-line" d="M0 {step_y(step)}H{system.right()}"/>
    }
    for at, x in system.barlines key at { <path class="barline" d="M{x - 0.5} {top}V{bottom}"/> }
    if line.is_last {
      <path d="M{system.right()} {top}V{bottom}h-4V{top}m-3 0V{bottom}h-1V{top}"/>
    }
    <At x={17.0} y={step_y(4)}><Clef/></At>
    <KeySignature sharps={tune.key}/>
    if line.index == 0 {
      <text class="meter" x={system.left - 12.0} y={step_y(middle_line) - 1.0}>
        {tune.meter.upper}
      </text>
      <text class="meter" x={system.left - 12.0} y={bottom - 1.0}>{tune.meter.lower}</text>
    } else {
      <text class="bar-number" x="0" y={top - 12.0}>{system.first_bar}</text>
    }
    for at, column in system.columns key at {
      if column.head is some(head) { <Written x={column.x} head={head}/> }
      if column.has_breath { <Breath column={column}/> }
      if column.has_heading {
        <text class="passage" x={column.x - 8.0} y={heading_y}>"Refrain"</text>
      }
    }
    for at, slur in line.slurs key at {
      <path class="pen slur {slur.stroke.name}" d={slur.path()}/>
    }
  </g>
}

view KeySignature(sharps: Int) {
  for at in 0..sharps.abs() {
    step = if sharps > 0 { sharp_steps[at] } else { flat_steps[at] }
    <At x={clef_width + sign_width * F64(at)} y={step_y(step)}><Accidental shift={sharps}/></At>
  }
}

view Written(x: F64, head: Head) {
  if head.step is some(step) {
    for line in ledger_steps(step) { <path class="barline" d="M{x - 9.5} {step_y(line)}h19"/> }
    if head.accidental is some(shift) {
      <At x={x - 14.0} y={step_y(step)}><Accidental shift={shift}/></At>
    }
    <g class="head">
      <At x={x} y={step_y(step)}>
        <NoteSign
          length={head.length}
          is_stem_down={step >= middle_line}
          is_on_line={step % 2 == 0}
        />
      </At>
    </g>
  } else {
    <At x={x} y={step_y(middle_line)}><RestSign length={head.length}/></At>
  }
}

view Breath(column: Column) {
  <path
    class="breath"
    d="M{column.x + column.right - 7.0} {step_y(top_line) - 10.0}a3 3 0 1 1 3-3q0 6-5 9q3-3 2-6Z"
  />
}
