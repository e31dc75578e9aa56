expect spell(0, 60).name() == "C4"
expect spell(0, 59).name() == "B3"
expect spell(0, 70).name() == "B♭4"
expect spell(5, 70).name() == "A♯4"
expect spell(-6, 71).name() == "C♭5"
expect key_name(0) == "C major / A minor"
expect key_name(-3) == "E♭ major / C minor"
expect key_name(6) == "F♯ major / D♯ minor"

test "a note is written at the pitch that it sounds" {
  (key, pitch) = (each(-6..=6), each(55..=84))
  expect spell(key, pitch).pitch() == pitch and spell(key, pitch).shift.abs() <= 1
}

test "the notes of a key need no accidentals" {
  (key, step) = (each(-6..=6), each(0..7))
  pitch = pitch_at(key, step) else panic("in range")
  expect spell(key, pitch) == Spelling { step, shift: key_shift(key, step) }
}

test "a letter means the nearest such note of the key" {
  expect nearest_with_letter(1, 3, 67) == 66
  expect nearest_with_letter(0, 0, 69) == 72
  expect nearest_with_letter(0, 1, 84) == 74
}
