// Moves a syllable earlier or later without a pointer.
import ../fitting/fitter { Obstacle }
import ../fitting/rules { Place, open_places }
import ../fitting/stanza { Stanza }
import ./pins { add_pin }
import ./song { Song }

// A refusal has what's in the way at the very next place, and that place.
pub type Nudge = pinned(Song) | refused(Obstacle, Place) | at_end

// Pins a syllable at the nearest place to `from` that works, earlier for -1 or later for 1. It
// passes over the other part's notes, and those that are left out.
pub fn nudge(song: Song, stanza: Stanza, syllable: Size, from: Place, way: Int) -> Nudge {
  places = open_places(song.words(stanza).own_tune(song.tune, stanza.part()))
  here = places.find(from) else panic("a syllable is on an open place")
  var next = copy song, outcome = Nudge.at_end
  for distance in 1..places.size {
    place = places.get(here + way * distance) else break
    add_pin(edit next, stanza, syllable, place) catch obstacle {
      if outcome is :at_end { outcome = :refused(obstacle, place) }

      // A broken word may be whole again further on. But if the notes on one side have too many
      // syllables or too few, going further only makes that worse.
      if obstacle is :pins and not place.is_second { break }
      continue
    }

    return :pinned(next)
  }

  outcome
}
