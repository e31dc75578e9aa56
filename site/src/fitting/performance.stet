// One verse and the refrain, as they're sung together.
import ../music/tune { Tune }
import ./sounds { Sound }

// A sound's syllable is counted within its own note's part. A refrain that doesn't fit has no
// sounds, and then the verse's own wordless ones are played on its notes.
pub fn with_refrain(tune: Tune, verse: [Sound], refrain: [Sound]) -> List<Sound> {
  claim if verse.is_empty() or refrain.is_empty() {
    result == verse
  } else {
    is_permutation(
      result,
      verse.filter(it => not is_refrains(tune, it)) + refrain.filter(it => is_refrains(tune, it)),
    ) and every at in 1..result.size { result[at - 1].start <= result[at].start }
  }

  // Whichever verse is sung, the refrain's notes get the refrain's own sounds and no others.
  claim if not verse.is_empty() and not refrain.is_empty() {
    every sound: Sound {
      if tune.notes.get(sound.place.note) is some(note) {
        result.has(sound)
          == if note.pitch is not none and note.is_refrain {
            refrain.has(sound)
          } else {
            verse.has(sound)
          }
      }
    }
  }

  if verse.is_empty() or refrain.is_empty() { return verse }
  own = verse.filter(sound => not is_refrains(tune, sound))
  (own + refrain.filter(sound => is_refrains(tune, sound))).sorted_by(sound => sound.start)
}

fn is_refrains(tune: Tune, sound: Sound) -> Bool { tune.notes[sound.place.note].part() == :refrain }
