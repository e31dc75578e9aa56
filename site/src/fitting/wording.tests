import ../music/meter { Meter }
import ../music/shorthand { notes }
import ../music/tune { Length, Note }
import ../sketches { Sketch }
import ../songs/fits { verse_settings }
import ../songs/song { Song }
import ../songs/verse { Verse }
import ./lyrics { syllables }
import ./rules { Pin, Problem }

fn remarks(melody: Str, text: Str, pins: [(Size, Size)] = []) -> List<Text> {
  tune = Tune { notes: notes(melody) }
  pinned = pins.map(((syllable, note)) => Pin { syllable, place: Place { note } })
  verse = verse_settings(Song { tune, verses: [Verse { id: 1, text, pins: pinned }] })[0]
  if verse.obstacle() is some(obstacle) { return [explain(obstacle, tune, verse)] }
  var said: List<Text> = [summarize(verse)]
  for at in verse.misplaced_stresses(tune) { said.push(describe_stress(verse, tune, at)) }
  said
}

expect remarks("C4:4 C4:4! C4:1 C4:4~ r:4", "a b c d")
  == ["4 syllables · 1 stretched · 1 note divided"]

expect remarks("C4:4 C4:4! C4:1 C4:4~ r:4", "a b c d e f")
  == ["It has 2 syllables more than the tune can carry."]

expect remarks("C4:4 C4:4 C4:4", "ah") == ["1 syllable · 1 stretched"]

test "a word that's stressed the wrong way round is reported once" {
  expect remarks("C4:4! C4:4!", "a-*way,")
    == ["2 syllables", "“way” in “a-way” is stressed, but falls on a weak beat in bar 1."]
  expect remarks("C4:16! C4:4!", "*o-ver")[1]
    == "“ver” in “o-ver” is light, but falls on a strong beat in bar 2."
}

test "a word that's stressed on the first beat may end in the middle of the bar" {
  expect remarks("C4:8 C4:8 C4:8 C4:4", "*glo-ry *glo-ry") == ["4 syllables"]
}

// No beat outweighs the first of a bar, whatever the time signature.
test "a word is reported if a light syllable has a first beat, and not if only its stress has" (
  meter: Meter,
  lengths: (Length, Length, Length),
) {
  melody =
    [lengths.0, lengths.1, lengths.2].map(length => Note { pitch: 60, length, may_divide: false })

  starts = [0, lengths.0.ticks, lengths.0.ticks + lengths.1.ticks]
  for pickup in 0..meter.bar_ticks {
    tune = Tune { notes: melody, meter, pickup }
    verse = Setting(:verse(0), Problem { tune, syllables: syllables("a-*maz-ing") })
    is_first_beat = starts.map(start => start % meter.bar_ticks == pickup)
    if is_first_beat[0] or is_first_beat[2] {
      expect verse.misplaced_stresses(tune).size == 1
    } else if is_first_beat[1] {
      expect verse.misplaced_stresses(tune) == []
    }
  }
}

test "a note is divided to keep a word clear of a breath" {
  expect remarks("C4:4 C4:4, C4:4", "go a-way") == ["3 syllables · 1 stretched · 1 note divided"]
}

test "the word that a breath has to break is named" {
  expect remarks("C4:8! C4:8!, C4:8! C4:8!, C4:4!", "o-ver and a-way")
    == ["The breath in bar 2 would break “a-way”."]
  expect remarks("C4:4! r:4 C4:4!", "a-way") == ["The rest in bar 1 would break “a-way”."]
}

test "a pin is never given up to make a fit" {
  expect remarks("C4:4 C4:4, C4:4", "go a-way", pins: [(2, 2)])
    == ["The breath in bar 1 would break “a-way”."]
  expect remarks("C4:4 C4:4 C4:4", "a b c", pins: [(1, 2), (2, 1)])
    == ["The pins would leave some notes with too many syllables, or too few."]
}

test "a pin on the other part's note is named, if it has a syllable" {
  expect remarks("C4:4 [C4:4]", "ah,", pins: [(0, 1)])
    == ["“ah” is pinned to a note that belongs to the refrain."]
  expect remarks("C4:4, [C4:4]", "", pins: [(0, 1)])
    == ["The pins would leave some notes with too many syllables, or too few."]
}

test "any problem gets a fit or a reason" (problem: Problem) {
  verse = Setting(:verse(0), problem)
  if verse.obstacle() is some(obstacle) {
    expect not explain(obstacle, problem.tune, verse).is_empty()
  } else {
    expect verse.sounds().count(it => it.begun() is not none) == problem.syllables.size
  }
}

test "the reason that's given for a verse that doesn't fit is true" (
  sketch: Sketch,
  other: Sketch,
  has_pins: Bool,
) {
  (tune, typed) = (sketch.song().0.tune, other.song().0.verses[0])
  problem = Problem {
    tune,
    syllables: syllables(typed.text),
    pins: if has_pins { typed.pins } else { [] },
  }

  obstacle = Setting(:verse(0), problem).obstacle() else return
  match obstacle {
    :too_many_syllables(extra) => {
      most = problem.syllables.size - extra
      expect extra > 0 and can_carry_words(tune, most) and not can_carry_words(tune, most + 1)
    }
    :broken_word(syllable, note) =>
      expect tune.ends_phrase(note) and not problem.syllables[syllable].ends_word
    :pins => expect not problem.pins.is_empty()
  }
}

fn can_carry_words(tune: Tune, count: Int) -> Bool {
  Setting(:verse(0), Problem { tune, syllables: syllables("la ".repeat(count)) }).obstacle() is none
}
