// Correcting a fit by pinning syllables to notes.
import widgets/toasts
import ../fitting/fitter { Obstacle }
import ../fitting/rules { Place }
import ../fitting/wording { explain }
import ../songs/nudging
import ./editor
import ./selection

pub fn pin_to(place: Place) {
  var next = copy editor.current
  at = selection.syllable else return
  next.pin(:verse(selection.verse), at, place) catch obstacle { return refuse(obstacle) }
  editor.save(next)
}

// Moves the chosen syllable, earlier for -1 or later for 1.
pub fn nudge(way: Int) {
  (some(at), some(from)) = (selection.syllable, chosen_place()) else return
  match nudging.nudge(editor.current, :verse(selection.verse), at, from, way) {
    :pinned(next) => editor.save(next)
    :refused(obstacle) => refuse(obstacle)
    :at_end => toasts.show("The tune goes no further.")
  }
}

pub fn toggle_pin() {
  (row, some(at)) = (selection.verse, selection.syllable) else return
  if editor.settings[row].is_pinned(at) {
    editor.change(song => song.verses[row].pins.retain(pin => pin.syllable != at))
  } else {
    pin_to(chosen_place() else return)
  }
}

pub fn toggle_stress() {
  at = selection.syllable else return
  editor.change(song => song.verses[selection.verse].toggle_stress(at))
}

fn chosen_place() -> Place? {
  editor.settings[selection.verse].sound_of(try selection.syllable)?.place
}

fn refuse(obstacle: Obstacle) {
  reason = explain(obstacle, editor.tune, editor.settings[selection.verse].syllables)
  toasts.show("It can’t go there. {reason}", kind: :warning)
}
