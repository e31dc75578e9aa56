// The score that's edited on the screen.
import ../engraving/engraving { Line }
import ../engraving/heights { baseline, row_height, row_top }
import ../engraving/underlay { Label, Row }
import ../state/editor
import ../state/layout
import ../state/selection
import ./note_buttons { NoteButtons }
import ./staff { Staff }
import ./words { Lettering, RowMarks }

pub view Score() {
  <div class="score" id="score" tabindex="-1">
    for line in layout.lines {
      <svg
        class="system"
        id="system-{line.index}"
        viewBox="0 0 {line.system.width} {line.height()}"
        role="group"
        aria-label="Line {line.index + 1}"
      >
        <NoteButtons system={line.system}/>
        <Staff tune={editor.tune} line={line}/>
        for at, row in line.rows key at { <VerseRow line={line} row={row} verse={at}/> }
      </svg>
    }
  </div>
}

view VerseRow(line: Line, row: Row, verse: Int) {
  <g class="verse-row verse-{verse % 6}" class.active={verse == selection.verse}>
    <rect
      class="band"
      y={row_top(verse) + 10.0}
      width={line.system.right()}
      height={row_height - 10.0}
      rx="6"
    />
    <RowMarks row={row} position={verse} number={verse + 1}/>
    if editor.settings.get(verse)?.obstacle() is not none {
      <text class="unfitted" x="34" y={baseline(verse)}>"This verse doesn’t fit yet."</text>
    }
    for label in row.labels { <SyllableButton label={label} verse={verse}/> }
  </g>
}

view SyllableButton(label: Label, verse: Int) {
  live is_chosen = selection.verse == verse and selection.syllable == label.syllable

  y = baseline(verse)

  <g
    id="syllable-{verse}-{label.syllable}"
    class="syllable"
    class.stressed={label.is_stressed}
    class.misplaced={label.is_misplaced}
    role="button"
    aria-label="{label.text}, verse {verse + 1}"
    aria-pressed={@is_chosen}
    tabindex={if label.syllable == 0 { 0 } else { -1 }}
    on.click={selection.choose_syllable(verse, label.syllable)}
    on.keydown.enter={selection.choose_syllable(verse, label.syllable)}
  >
    <rect x={label.left() - 4.0} y={y - 16.0} width={label.width + 8.0} height="22" rx="5"/>
    <Lettering label={label} position={verse}/>
    if label.is_misplaced {
      <path class="squiggle" d="M{label.x - 9.0} {y + 5.0}q1.5-3 3 0t3 0t3 0t3 0t3 0t3 0"/>
    }
  </g>
}
