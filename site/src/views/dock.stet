// The strip under the score, which says what's chosen and has the tools for it.
import ../fitting/wording { describe_note }
import ../state/editor
import ../state/selection
import ./note_tools { NoteTools }
import ./syllable_tools { SyllableTools }

pub view Dock() {
  if selection.syllable is some(at) and editor.setting_of(selection.stanza) is some(set) {
    <SyllableTools set={set} at={at}/>
  } else {
    <NoteGuide/>
    <NoteTools/>
  }
}

view NoteGuide() {
  <p class="guide" role="status">
    if selection.note is some(at) {
      <strong>"{describe_note(editor.tune, at)}."</strong>
      " The buttons change it, and the piano adds a note after it."
    } else if editor.tune.notes.is_empty() {
      <strong>"Start with the tune."</strong> " Play the keys below, or type the letters A to G."
    } else {
      "Click a note to change it, or drag a syllable to pin it. The piano adds to the end."
    }
  </p>
}
