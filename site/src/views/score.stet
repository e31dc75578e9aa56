// The score that's edited on the screen.
import ../engraving/engraving { Line }
import ../engraving/lettering { text_width }
import ../engraving/underlay { Label, Row }
import ../state/carrying
import ../state/editor
import ../state/layout
import ../state/player
import ../state/selection
import ./note_buttons { NoteButtons }
import ./staff { Staff }
import ./words { Lettering, RowMarks }

pub view Score() {
  <div
    class="score"
    id="score"
    tabindex="-1"
    class.playing={player.is_playing}
    class.carrying={carrying.is_lifted}
    on.touchmove={if carrying.is_lifted { event.prevent_default() }}
  >
    for line in layout.lines {
      <svg
        class="system"
        id="system-{line.index}"
        viewBox="0 0 {line.system.width} {line.height()}"
        role="group"
        aria-label="Line {line.index + 1}"
      >
        <NoteButtons system={line.system}/>
        <Staff tune={editor.tune} line={line}/>
        for at, row in line.rows key at { <VerseRow line={line} row={row} verse={at}/> }
        <Ball line={line}/>
      </svg>
    }
  </div>
}

view Ball(line: Line) {
  if player.ball is some(ball)
      and ball.line == line.index
      and line.rows.get(selection.verse) is some(row) {
    <circle class="ball" cx={ball.x} cy={row.baseline - 20.0 - ball.lift} r="7"/>
  }
}

view VerseRow(line: Line, row: Row, verse: Int) {
  <g class="verse-row verse-{verse % 6}" class.active={verse == selection.verse}>
    <rect class="band" y={row.baseline - 17.0} width={line.system.right()} height="24" rx="6"/>
    <RowMarks row={row} number={verse + 1}/>
    if row.is_unfitted {
      <text class="unfitted" x="34" y={row.baseline}>"This verse doesn’t fit yet."</text>
    }
    for label in row.labels {
      <SyllableButton label={label} verse={verse} y={row.baseline}/>
    }
    if carrying.is_lifted and verse == selection.verse {
      <Landings line={line} verse={verse} y={row.baseline}/>
    }
  </g>
}

// The places where the dragged syllable could be dropped, and a copy of it at the nearest.
view Landings(line: Line, verse: Int, y: F64) {
  text = editor.settings[verse].syllables[selection.syllable else return].text
  half = text_width(text) / 2.0 + 6.0

  for at, place in carrying.places key at {
    x = line.system.x_of(place) else continue
    <circle class="spot" class.divides={place.is_second} cx={x} cy={y - 19.0} r="2.5"/>
  }
  if carrying.target is some(place) and line.system.x_of(place) is some(x) {
    <g class="landing">
      <path d="M{x} 20V{y - 16.0}"/>
      <rect x={x - half} y={y - 16.0} width={2.0 * half} height="22" rx="5"/>
      <text x={x} y={y}>{text}</text>
    </g>
  }
}

view SyllableButton(label: Label, verse: Int, y: F64) {
  live is_chosen = selection.verse == verse and selection.syllable == label.syllable
  live is_sung = selection.verse == verse and player.syllable == label.syllable

  <g
    id="syllable-{verse}-{label.syllable}"
    class="syllable"
    class.singing={@is_sung}
    class.stressed={label.is_stressed}
    class.misplaced={label.is_misplaced}
    role="button"
    aria-label="{label.text}, verse {verse + 1}"
    aria-pressed={@is_chosen}
    tabindex={if label.syllable == 0 { 0 } else { -1 }}
    on.pointerdown={carrying.press(verse, label.syllable, event)}
    on.click={selection.choose_syllable(:verse(verse), label.syllable)}
    on.keydown.enter={selection.choose_syllable(:verse(verse), label.syllable)}
  >
    <rect x={label.left() - 4.0} y={y - 16.0} width={label.width + 8.0} height="22" rx="5"/>
    <Lettering label={label} baseline={y}/>
    if label.is_pinned {
      <g class="pin" transform="translate({label.right() + 3.0} {y - 18.0})">
        <path d="M0 0l-4 8"/><circle r="3.4"/>
      </g>
    }
    if label.is_misplaced {
      <path class="squiggle" d="M{label.x - 9.0} {y + 5.0}q1.5-3 3 0t3 0t3 0t3 0t3 0t3 0"/>
    }
  </g>
}
