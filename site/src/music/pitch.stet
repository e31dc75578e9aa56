// Pitches, keys, and how a pitch is written in a key.

pub const lowest_pitch = 55
pub const highest_pitch = 84

// A MIDI note number, from the G below middle C to the C two octaves above it.
pub type Pitch = Int where lowest_pitch <= it <= highest_pitch

// The number of sharps in a key signature. Flats are negative.
pub type KeySignature = Int where -6 <= it <= 6

// `step` counts lines and spaces up from middle C. `shift` is 1 for a sharp, and -1 for a flat.
pub data Spelling { step: Int, shift: Int }

pub const letters: List<Text> = ["C", "D", "E", "F", "G", "A", "B"]
const letter_semitones = [0, 2, 4, 5, 7, 9, 11]
const middle_c = 60

pub fn Spelling.pitch(self) -> Int {
  middle_c + 12 * @step.floor_div(7) + letter_semitones[@step.floor_mod(7)] + @shift
}

pub fn Spelling.letter(self) -> Text {
  sign = if @shift > 0 { "♯" } else if @shift < 0 { "♭" } else { "" }
  "{letters[@step.floor_mod(7)]}{sign}"
}

pub fn Spelling.name(self) -> Text { "{@letter()}{4 + @step.floor_div(7)}" }

// The sharp or flat that a key signature gives to a line or a space.
pub fn key_shift(key: KeySignature, step: Int) -> Int {
  // Sharps are added in the order F C G D A E B, and flats in the opposite order.
  order = (2 * step + 1).floor_mod(7)
  if order < key { 1 } else if order >= 7 + key { -1 } else { 0 }
}

// The pitch of a line or a space in this key, or none if that's out of range.
pub fn pitch_at(key: KeySignature, step: Int) -> Pitch? {
  Pitch.of(Spelling { step, shift: key_shift(key, step) }.pitch())
}

// Picks the name that's nearest to the key on the circle of fifths, without double sharps or flats.
pub fn spell(key: KeySignature, pitch: Int) -> Spelling {
  flattest = (key - 3).clamp(-8, 1)
  fifths = flattest + (7 * pitch - flattest).floor_mod(12)
  shift = (fifths + 1).floor_div(7)
  octave = (pitch - shift - middle_c).floor_div(12)
  Spelling { step: 7 * octave + (4 * fifths).floor_mod(7), shift }
}

// The pitch in this key that has the given letter, where C is 0, and is closest to `near`.
pub fn nearest_with_letter(key: KeySignature, letter: Int, near: Pitch) -> Pitch {
  choices = [-7, 0, 7, 14].filter_map(octave => pitch_at(key, letter + octave))
  choices.min_by(pitch => (pitch - near).abs()) else panic("the range has every letter")
}

pub fn key_name(key: KeySignature) -> Text {
  tonic = middle_c + (7 * key).floor_mod(12)
  "{spell(key, tonic).letter()} major / {spell(key, tonic - 3).letter()} minor"
}
