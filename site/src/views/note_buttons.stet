// What the editor adds to the staff: a target for each note, and marks for its accent and limits.
import ../engraving/columns { Column }
import ../engraving/systems { System }
import ../fitting/wording { describe_note }
import ../state/editor
import ../state/melody
import ../state/selection

pub view NoteButtons(system: System) {
  for column in system.columns.filter(it => it.place?.is_second == false) key column.note {
    <NoteButton column={column}/>
  }
}

view NoteButton(column: Column) {
  note = editor.tune.notes.get(column.note) else return

  <g
    id="note-{column.note}"
    class="note"
    role="button"
    aria-label={describe_note(editor.tune, column.note)}
    aria-pressed={selection.note == column.note}
    tabindex={if column.note == 0 { 0 } else { -1 }}
    on.click={melody.pick(column.note)}
    on.keydown.enter={melody.pick(column.note)}
  >
    <rect x={column.x - 13.0} y="0" width="28" height="98" rx="7"/>
    if not note.is_rest() and editor.tune.accent(column.start, note.length) == :strong {
      <circle class="strong-beat" cx={column.x} cy="7" r="2.2"/>
    }
    if not note.may_divide {
      <Limit x={column.x + 8.0} sign="÷" meaning="Never divided"/>
    }
    if note.stretch == :forbidden {
      <Limit x={column.x - 8.0} sign="~" meaning="Never stretched onto"/>
    }
  </g>
}

view Limit(x: F64, sign: Str, meaning: Str) {
  <g class="limit" data-tip={meaning}>
    <text x={x} y="18">{sign}</text>
    <path d="M{x - 4.0} 19l8-10"/>
  </g>
}
