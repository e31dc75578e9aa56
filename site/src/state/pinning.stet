// Correcting a fit by pinning syllables to notes.
import widgets/toasts
import ../fitting/fitter { Obstacle }
import ../fitting/rules { Place }
import ../fitting/wording { explain_refusal, part_name }
import ../songs/nudging
import ../songs/pins { add_pin }
import ./editor
import ./selection

pub fn pin_to(place: Place) {
  var next = copy editor.current
  at = selection.syllable else return
  add_pin(edit next, selection.stanza, at, place) catch obstacle { return refuse(obstacle, place) }
  editor.save(next)
}

// Moves the chosen syllable, earlier for -1 or later for 1.
pub fn nudge(way: Int) {
  (some(at), some(from)) = (selection.syllable, selection.sound?.place) else return
  match nudging.nudge(editor.current, selection.stanza, at, from, way) {
    :pinned(next) => editor.save(next)
    :refused(obstacle, place) => refuse(obstacle, place)
    :at_end if editor.setting_of(selection.stanza)?.silent_notes().is_empty() == false =>
      toasts.show("There are no more notes for this verse that way.")
    :at_end if editor.tune.has_refrain() =>
      toasts.show("There are no more notes for {part_name(selection.stanza.part())} that way.")
    :at_end => toasts.show("The tune goes no further.")
  }
}

pub fn toggle_pin() {
  (stanza, some(at)) = (selection.stanza, selection.syllable) else return
  if editor.setting_of(stanza)?.is_pinned(at) == true {
    editor.change(song => song.words(stanza).pins.retain(pin => pin.syllable != at))
  } else {
    pin_to(selection.sound?.place else return)
  }
}

pub fn toggle_stress() {
  at = selection.syllable else return
  editor.change(song => song.words(selection.stanza).toggle_stress(at))
}

fn refuse(obstacle: Obstacle, place: Place) {
  set = editor.setting_of(selection.stanza) else return
  reason = explain_refusal(obstacle, editor.tune, set, place)
  toasts.show("It can’t go there. {reason}", kind: :warning)
}
