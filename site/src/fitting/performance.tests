import ../sketches { Sketch }
import ../songs/fits { refrain_setting, verse_settings }

test "every verse fills the tune's time, and has the same sounds on the refrain's notes" (
  sketch: Sketch,
  is_overfull: Bool,
) {
  var song = sketch.song_with_refrain().0
  if is_overfull {
    song.refrain.text = "la ".repeat(2 * song.tune.notes.size + 1)
  }

  var on_refrain = List<List<Sound>>()
  for verse in verse_settings(song) {
    sung = with_refrain(song.tune, verse.sounds(), refrain_setting(song).sounds())
    expect [0] + sung.map(it => it.end()) == sung.map(it => it.start) + [song.tune.ticks()]
    on_refrain.push(sung.filter(it => song.tune.notes[it.place.note].is_refrain))
    if is_overfull {
      expect on_refrain[on_refrain.size - 1].all(it => it.voice == :wordless)
    }
  }

  expect on_refrain[0] == on_refrain[1]
}
