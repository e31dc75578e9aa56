// The score that's edited on the screen.
import ../engraving/engraving { Line }
import ../engraving/lettering { text_width }
import ../engraving/underlay { Label, Row }
import ../fitting/stanza { Stanza }
import ../state/carrying
import ../state/editor
import ../state/layout
import ../state/player
import ../state/selection
import ./note_buttons { NoteButtons }
import ./staff { Staff }
import ./words { Lettering, RowMarks }

pub view Score() {
  <div
    class="score"
    id="score"
    tabindex="-1"
    class.playing={player.is_playing}
    class.carrying={carrying.is_lifted}
    on.touchmove={if carrying.is_lifted { event.prevent_default() }}
  >
    for line in layout.lines {
      <svg
        class="system"
        id="system-{line.index}"
        viewBox="0 {line.top()} {line.system.width} {line.height()}"
        role="group"
        aria-label="Line {line.index + 1}"
      >
        <NoteButtons system={line.system}/>
        <Staff tune={editor.tune} line={line} heading_y={line.high_heading()}/>
        for row in line.rows key row.stanza.id() {
          match row.stanza {
            :verse(at) => <VerseRow line={line} row={row} verse={at}/>
            :refrain => <RefrainRow line={line} row={row}/>
          }
        }
        <Ball line={line}/>
      </svg>
    }
  </div>
}

view Ball(line: Line) {
  if player.ball is some(ball) and ball.line == line.index {
    <circle class="ball" cx={ball.x} cy={ball.baseline - 20.0 - ball.lift} r="7"/>
  }
}

view VerseRow(line: Line, row: Row, verse: Int) {
  <g class="verse-row verse-{verse % 6}" class.active={verse == selection.verse}>
    <rect class="band" y={row.baseline - 17.0} width={line.system.right()} height="24" rx="6"/>
    <RowMarks row={row}/>
    <Words line={line} row={row} notice="This verse doesn’t fit yet."/>
  </g>
}

view RefrainRow(line: Line, row: Row) {
  <g class="refrain-row refrain">
    <RowMarks row={row}/>
    <Words line={line} row={row} notice="The refrain doesn’t fit yet."/>
  </g>
}

view Words(line: Line, row: Row, notice: Str) {
  if row.notice is some(x) {
    <text class="unfitted" x={x} y={row.baseline}>{notice}</text>
  }
  for label in row.labels {
    <SyllableButton label={label} stanza={row.stanza} y={row.baseline}/>
  }
  if carrying.is_lifted and row.stanza == selection.stanza {
    <Landings line={line} stanza={row.stanza} y={row.baseline}/>
  }
}

// The places where the dragged syllable could be dropped, and a copy of it at the nearest.
view Landings(line: Line, stanza: Stanza, y: F64) {
  set = editor.setting_of(stanza) else return
  text = set.syllables[selection.syllable else return].text
  half = text_width(text) / 2.0 + 6.0

  for at, place in carrying.places key at {
    x = line.system.x_of(place) else continue
    <circle class="spot" class.divides={place.is_second} cx={x} cy={y - 19.0} r="2.5"/>
  }
  if carrying.target is some(place) and line.system.x_of(place) is some(x) {
    <g class="landing">
      <path d="M{x} 20V{y - 16.0}"/>
      <rect x={x - half} y={y - 16.0} width={2.0 * half} height="22" rx="5"/>
      <text x={x} y={y}>{text}</text>
    </g>
  }
}

view SyllableButton(label: Label, stanza: Stanza, y: F64) {
  live is_chosen = selection.stanza == stanza and selection.syllable == label.syllable
  live is_sung = player.syllable == label.syllable and player.stanza == stanza

  name = if stanza is :verse(at) { "verse {at + 1}" } else { "refrain" }

  <g
    id="syllable-{stanza.id()}-{label.syllable}"
    class="syllable"
    class.singing={@is_sung}
    class.stressed={label.is_stressed}
    class.misplaced={label.is_misplaced}
    role="button"
    aria-label="{label.text}, {name}"
    aria-pressed={@is_chosen}
    tabindex={if label.syllable == 0 { 0 } else { -1 }}
    on.pointerdown={carrying.press(stanza, label.syllable, event)}
    on.click={selection.choose_syllable(stanza, label.syllable)}
    on.keydown.enter={selection.choose_syllable(stanza, label.syllable)}
  >
    <rect x={label.left() - 4.0} y={y - 16.0} width={label.width + 8.0} height="22" rx="5"/>
    <Lettering label={label} baseline={y}/>
    if label.is_pinned {
      <g class="pin" transform="translate({label.right() + 3.0} {y - 18.0})">
        <path d="M0 0l-4 8"/><circle r="3.4"/>
      </g>
    }
    if label.is_misplaced {
      <path class="squiggle" d="M{label.x - 9.0} {y + 5.0}q1.5-3 3 0t3 0t3 0t3 0t3 0t3 0"/>
    }
  </g>
}
