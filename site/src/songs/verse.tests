import ../fitting/rules { Place }

fn pinned(text: Str, positions: [Size]) -> Verse {
  Verse { id: 1, text, pins: positions.map(at => Pin { syllable: at, place: Place { note: at } }) }
}

fn Verse.pinned_syllables(self) -> List<Int> { @pins.map(pin => Int(pin.syllable)) }

fn after_typing(text: Str, positions: [Size], typed: Str) -> List<Int> {
  var verse = pinned(text, positions)
  _ = verse.retype(typed, caret: typed.size)
  verse.pinned_syllables()
}

expect after_typing("lit-tle star", [0, 2], "oh lit-tle star") == [1, 3]
expect after_typing("lit-tle star", [0, 2], "lit-tle red star") == [0, 3]
expect after_typing("lit-tle star", [0, 2], "star") == [0]
expect after_typing("lit-tle star", [0, 2], "Lit-tle moon") == [0, 2]
expect after_typing("lit-tle star", [0, 1, 2], "little star") == [0, 1]
expect after_typing("lit-tle star", [2], "") == []
expect after_typing("tŵr sêr", [1], "tŷr y sêr") == [2]

test "pins find their syllables in a verse that's pasted over them" {
  expect after_typing("the *sun is *bright to-*day", [1, 3], "oh the *sun is *bright *now")
    == [2, 4]
  expect after_typing("the sun, is", [1], "A *Sun! was here") == [1]
}

test "a paste doesn't take a pin to the same syllable in the next line" {
  (before, after) = ("oh\nsleep in peace\nsleep in peace", "ah\nrest you now\nsleep in calm")
  expect after_typing(before, [1], after) == [] and after_typing(before, [4], after) == [4]
}

test "a letter or a star that's shared by chance doesn't carry a pin away" {
  expect after_typing("sun is", [0], "so sun is") == [1]
  expect after_typing("my sun", [1], "a sun barn") == [1]
  expect after_typing("the *sun *is", [1], "the *is") == []
  expect after_typing("the sun is", [1], "the small moon is") == []
}

test "a pin doesn't pass to what takes the place of a syllable that has only moved" {
  expect after_typing("oh my sun is so bright", [2], "oh my moon is so bright sun") == []
  expect after_typing("sun and the moon", [0, 3], "moon and the sun") == []
}

test "a verse that's pasted over with other words of the same length loses its pins" {
  expect after_typing("one two three", [0, 1, 2], "un dau tri") == []
}

test "a pin stays behind a star that's given to a new word" {
  var verse = pinned("*sun", [0])
  for count in 1..=3 { _ = verse.retype("*{"oh "[..count]}sun", caret: 1 + count) }
  expect verse.pinned_syllables() == [1]
}

test "a pinned word that's rubbed out from the next word's side doesn't leave its pin there" {
  var verse = pinned("sun is", [0])
  for count in reverse 0..=3 { _ = verse.retype("{"sun"[..count]}is", caret: count) }
  expect verse.pins == []
}

test "a pin goes back to its half of a word that's joined, stressed and split again" {
  var verse = pinned("a-way", [1])
  _ = verse.retype("away", caret: 1)
  verse.toggle_stress(0)
  _ = verse.retype("*a-way", caret: 3)
  expect verse.pinned_syllables() == [1]
}

test "a pin stays on its syllable while a word is typed in front of it, and then rubbed out" {
  word = each("so ", "star ", "*a-ny ")
  var verse = pinned("the star", [1])
  for count in 1..=word.size {
    _ = verse.retype("the {word[..count]}star", caret: 4 + count)
  }

  expect verse.pinned_syllables() == [syllables(verse.text).size - 1]
  for count in reverse 0..word.size {
    _ = verse.retype("the {word[..count]}star", caret: 4 + count)
  }

  expect verse.pinned_syllables() == [1]
}

test "the caret tells repeated syllables apart" {
  (caret, expected) = each((3, 2), (8, 1))
  var verse = pinned("la la", [1])
  _ = verse.retype("la la la", caret: caret)
  expect verse.pinned_syllables() == [expected]
}

test "a stress is marked and unmarked in the typed text" {
  var verse = pinned("ˈa-way now", [1])
  verse.toggle_stress(0)
  verse.toggle_stress(1)
  expect verse.text == "a-*way now" and verse.pinned_syllables() == [1]
}

test "whatever is typed, each pin is on a syllable of its own" (
  first: Text,
  second: Text,
  caret: u8,
) {
  var verse = pinned("a b {first} c", [0, 1, 2])
  _ = verse.retype("a {second} c", caret: caret)
  expect verse.pins.all(pin => pin.syllable < syllables(verse.text).size)
  expect Set.of(verse.pinned_syllables()).size == verse.pins.size
}
