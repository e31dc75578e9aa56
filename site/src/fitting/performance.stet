// One verse and the refrain, as they're sung together.
import ../music/tune { Tune }
import ./sounds { Sound }

// A sound's syllable is counted within its own note's part. A refrain that doesn't fit has no
// sounds, and then the verse's own wordless ones are played on its notes.
pub fn with_refrain(tune: Tune, verse: [Sound], refrain: [Sound]) -> List<Sound> {
  if verse.is_empty() or refrain.is_empty() { return verse }
  own = verse.filter(sound => not is_refrains(tune, sound))
  (own + refrain.filter(sound => is_refrains(tune, sound))).sorted_by(sound => sound.start)
}

fn is_refrains(tune: Tune, sound: Sound) -> Bool { tune.notes[sound.place.note].part() == :refrain }
