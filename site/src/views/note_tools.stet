// The tools for entering the tune.
import icons { Icon }
import widgets/menus
import ../music/pitch { Pitch, highest_pitch, lowest_pitch, spell }
import ../music/tune { Length, plain_lengths }
import ../state/editor
import ../state/melody
import ../state/piano
import ./glyphs { NoteSign, RestSign }
import ./tool { Tool }

pub view NoteTools() {
  plain: Length? = if melody.length.is_dotted {
    melody.length.with_dot_toggled()
  } else {
    melody.length
  }

  <div class="tools">
    <div class="tool-group">
      for length in plain_lengths {
        <Tool does={:length(length)} is_on={plain == length}>
          <svg viewBox="-14 -37 32 45" aria-hidden="true"><NoteSign length={length}/></svg>
        </Tool>
      }
      <Tool does={:dot} is_on={melody.length.is_dotted}>"•"</Tool>
      <Tool does={:add_rest}>
        <svg viewBox="-14 -20 28 40" aria-hidden="true"><RestSign length={:quarter}/></svg>
      </Tool>
    </div>
    <div class="tool-group">
      <Tool does={:step(1)}><Icon name={icons.arrow_up}/></Tool>
      <Tool does={:step(-1)}><Icon name={icons.arrow_down}/></Tool>
      <Tool does={:semitone(1)}>"♯"</Tool>
      <Tool does={:semitone(-1)}>"♭"</Tool>
      <Tool does={:add_before}><Icon name={icons.copy_plus}/></Tool>
      <Tool does={:remove_note}><Icon name={icons.delete}/></Tool>
    </div>
    <div class="tool-group">
      <Tool does={:breath} is_on={melody.chosen?.has_breath == true}>"Breath"</Tool>
      <Tool does={:slur} is_on={melody.chosen?.stretch == :required}>"Slur"</Tool>
      <Permissions/>
    </div>
    <div class="tool-group part">
      <Tool does={:leave_out} is_on={melody.is_left_out}>"Leave out"</Tool>
      <Tool does={:refrain} is_on={melody.chosen?.part() == :refrain}>"Refrain"</Tool>
    </div>
  </div>
  <Piano/>
}

view Permissions() {
  <menus.Menu class="ghost tool" disabled={melody.chosen?.pitch is none}>
    view label() { "Allow…" }
    <menus.CheckboxItem
      checked={melody.chosen?.may_divide == true}
      on.click={melody.change(note => note.may_divide = not note.may_divide)}
    >
      "Dividing this note"
    </menus.CheckboxItem>
    <menus.CheckboxItem
      checked={melody.chosen?.stretch != :forbidden}
      on.click={melody.change(
        note => note.stretch = if note.stretch == :forbidden { :allowed } else { :forbidden }
      )}
    >
      "Stretching onto this note"
    </menus.CheckboxItem>
  </menus.Menu>
}

view Piano() {
  <div class="piano" role="group" aria-label="Piano">
    for number in lowest_pitch..=highest_pitch { <PianoKey sounds={number}/> }
  </div>
}

view PianoKey(sounds: Pitch) {
  is_black = spell(0, sounds).shift != 0
  written = spell(if is_black { editor.tune.key } else { 0 }, sounds)

  <button
    id="piano-{sounds}"
    class="plain"
    class.black={is_black}
    class.chosen={melody.chosen?.pitch == sounds}
    aria-label="Add {written.name()}"
    tabindex={if sounds == piano.stop { 0 } else { -1 }}
    on.focus={piano.set_stop(sounds)}
    on.click={melody.add(sounds)}
  >
    if not is_black { {written.letter()} }
  </button>
}
