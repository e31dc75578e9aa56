// Correcting a fit by pinning syllables to notes.
import widgets/toasts
import ../fitting/fitter { Obstacle }
import ../fitting/rules { Place, open_places }
import ../fitting/wording { explain }
import ./editor
import ./selection

// A nudge steps over places that can't work, but gives up before it has jumped far.
const furthest_nudge = 6

pub fn pin_to(place: Place) {
  if try_pin(place) is some(obstacle) { refuse(obstacle) }
}

// Pins the chosen syllable at the nearest place that works, earlier for -1 or later for 1.
pub fn nudge(way: Int) {
  places = open_places(editor.tune)
  here = places.find(chosen_place() else return) else panic("a syllable is on an open place")
  var first_obstacle: Obstacle? = none
  for distance in 1..=furthest_nudge {
    place = places.get(here + way * distance) else break
    obstacle = try_pin(place) else return
    if first_obstacle is none { first_obstacle = obstacle }
  }

  if first_obstacle is some(obstacle) {
    refuse(obstacle)
  } else {
    toasts.show("The tune goes no further.")
  }
}

pub fn toggle_pin() {
  (row, some(at)) = (selection.verse, selection.syllable) else return
  if editor.settings[row].is_pinned(at) {
    editor.change(song => song.verses[row].pins.retain(pin => pin.syllable != at))
  } else {
    pin_to(chosen_place() else return)
  }
}

pub fn toggle_stress() {
  at = selection.syllable else return
  editor.change(song => song.verses[selection.verse].toggle_stress(at))
}

fn chosen_place() -> Place? {
  editor.settings[selection.verse].sound_of(try selection.syllable)?.place
}

// Returns what's in the way, if anything is.
fn try_pin(place: Place) -> Obstacle? {
  var next = copy editor.current
  next.pin(selection.verse, try selection.syllable, place) catch obstacle { return obstacle }
  editor.save(next)
  none
}

fn refuse(obstacle: Obstacle) {
  reason = explain(obstacle, editor.tune, editor.settings[selection.verse].syllables)
  toasts.show("It can’t go there. {reason}", kind: :warning)
}
