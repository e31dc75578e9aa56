// What the keys and the buttons do. One list feeds the shortcuts, the tooltips and the help.
// keys.stet says when a key is a command's.
import widgets/shortcuts { Command }
import ../music/pitch { letters }
import ../music/tune { Length, plain_lengths }
import ./editor
import ./melody
import ./pinning
import ./player
import ./selection

pub type Action =
  | play
  | undo
  | redo
  | deselect
  | select(Int)
  | add_letter(Int)
  | add_rest
  | add_before
  | length(Length)
  | dot
  | step(Int)
  | semitone(Int)
  | breath
  | slur
  | leave_out
  | refrain
  | remove_note
  | nudge(Int)
  | pin
  | stress

pub const all = list_commands()

fn command(id: Action, keys: shortcuts.Keys, label: Str) -> Command<Action> {
  Command { id, keys, label }
}

fn list_commands() -> List<Command<Action>> {
  var found: List<Command<Action>> = [
    command(:play, "space", "Sing along, or stop"),
    command(:undo, "mod+z", "Undo"),
    command(:redo, "mod+shift+z", "Redo"),
    command(:redo, "mod+y", "Redo"),
    command(:select(-1), "left", "Previous note or syllable"),
    command(:select(1), "right", "Next note or syllable"),
    command(:deselect, "escape", "Deselect"),
    command(:nudge(-1), "shift+left", "Pin it earlier"),
    command(:nudge(1), "shift+right", "Pin it later"),
    command(:pin, "p", "Pin or unpin"),
    command(:stress, "*", "Stressed"),
    command(:step(1), "up", "Up a step"),
    command(:step(-1), "down", "Down a step"),
    command(:semitone(1), "shift+up", "Up a semitone"),
    command(:semitone(-1), "shift+down", "Down a semitone"),
    command(:breath, ",", "Breath after"),
    command(:slur, "s", "Slur from the note before"),
    command(:leave_out, "l", "Leave out of the verse to sing"),
    command(:refrain, "shift+r", "Refrain for this phrase"),
    command(:remove_note, "backspace", "Delete the note"),
    command(:remove_note, "delete", "Delete the note"),
    command(:add_rest, "r", "Add a rest"),
    command(:add_before, "i", "Insert a note before"),
    command(:dot, ".", "Dotted"),
  ]
  for at, length in plain_lengths {
    found.push(command(:length(length), "{at + 1}", "Length: {length.label}"))
  }

  for at, letter in letters {
    found.push(command(:add_letter(at), letter.lower_ascii(), "Add the nearest {letter}"))
  }

  found
}

pub fn is_possible(action: Action) -> Bool {
  match action {
    :play => player.can_play
    :undo => editor.can_undo
    :redo => editor.can_redo
    :select(_) => not editor.tune.notes.is_empty()
    :deselect => selection.note is not none or selection.syllable is not none
    :add_letter(_) | :add_rest | :length(_) => selection.syllable is none
    :dot => selection.syllable is none and melody.length.with_dot_toggled() is not none
    :step(_) | :semitone(_) | :breath | :refrain => melody.chosen?.pitch is not none
    :slur => selection.note is some(at)
      and melody.chosen?.pitch is not none
      and not editor.tune.starts_phrase(at)
    :leave_out => melody.chosen?.part() == :verses
    :add_before | :remove_note => selection.note is not none
    :nudge(_) | :pin | :stress => selection.syllable is not none
  }
}

pub fn run(action: Action) {
  match action {
    :play => player.toggle()
    :undo => editor.step_back()
    :redo => editor.step_forward()
    :select(way) => selection.move(way)
    :deselect => selection.clear()
    :add_letter(letter) => melody.add_letter(letter)
    :add_rest => melody.add(none)
    :add_before => melody.add_before()
    :length(length) => melody.set_length(length)
    :dot => melody.set_length(melody.length.with_dot_toggled() else return)
    :step(way) => melody.move_by_step(way)
    :semitone(way) => melody.move_by_semitone(way)
    :breath => melody.change(note => note.has_breath = not note.has_breath)
    :slur => melody.change(
      note => note.stretch = if note.stretch == :required { :allowed } else { :required }
    )
    :leave_out => melody.toggle_left_out()
    :refrain => melody.toggle_refrain()
    :remove_note => melody.remove()
    :nudge(way) => pinning.nudge(way)
    :pin => pinning.toggle_pin()
    :stress => pinning.toggle_stress()
  }
}
