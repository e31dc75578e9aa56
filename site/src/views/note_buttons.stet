// What the editor adds to the staff: a target for each head, and marks for its accent and limits.
import ../engraving/systems { System }
import ../engraving/targets { Target, targets }
import ../fitting/wording { describe_note }
import ../state/editor
import ../state/melody
import ../state/selection

pub view NoteButtons(system: System) {
  all = targets(system)

  for target in all.filter(it => not it.is_tied) key target.note { <NoteButton target={target}/> }
  for at, target in all.filter(it => it.is_tied) key at { <TiedHead target={target}/> }
}

// The keys and a screen reader have the note's first head, so this is only for a pointer.
view TiedHead(target: Target) {
  <g
    class="tied-head"
    class.chosen={selection.note == target.note}
    role="presentation"
    on.click={melody.pick(target.note)}
  >
    <Backing target={target}/>
  </g>
}

view Backing(target: Target) {
  <rect x={target.left} y="0" width={target.right - target.left} height={target.bottom} rx="7"/>
}

view NoteButton(target: Target) {
  note = editor.tune.notes.get(target.note) else return

  <g
    id="note-{target.note}"
    class="note"
    role="button"
    aria-label={describe_note(editor.tune, target.note)}
    aria-pressed={selection.note == target.note}
    tabindex={if target.note == 0 { 0 } else { -1 }}
    on.click={melody.pick(target.note)}
    on.keydown.enter={melody.pick(target.note)}
  >
    <Backing target={target}/>
    if not note.is_rest() and editor.tune.accent(target.start, note.length) == :strong {
      <circle class="strong-beat" cx={target.x} cy="7" r="2.2"/>
    }
    if not note.may_divide {
      <Limit x={target.x + 8.0} sign="÷" meaning="Never divided"/>
    }
    if note.stretch == :forbidden {
      <Limit x={target.x - 8.0} sign="~" meaning="Never stretched onto"/>
    }
  </g>
}

view Limit(x: F64, sign: Str, meaning: Str) {
  <g class="limit" data-tip={meaning}>
    <text x={x} y="18">{sign}</text>
    <path d="M{x - 4.0} 19l8-10"/>
  </g>
}
