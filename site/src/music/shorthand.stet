// A short way to write notes in the source, for the sample songs and the tests.
//
// "F#4:6" is an F sharp of six ticks, and "r:4" is a quarter rest. Any of these may follow:
// "," for a breath, "!" for never divided, "^" for never stretched onto, and "~" for slurred onto.
// Square brackets go round the refrain's notes.
import ./pitch { Pitch, Spelling, letters }
import ./tune { Length, Note }

pub fn notes(text: Str) -> List<Note> {
  var found = List<Note>(), is_refrain = false
  for word in text.words() {
    if word.starts_with("[") { is_refrain = true }
    read = note(word.strip_prefix("[") else word) else panic("a note is misspelled")
    found.push(Note { ..read, is_refrain })
    if word.has(']') { is_refrain = false }
  }

  found
}

fn note(word: Str) -> Note? {
  (name, some(rest)) = word.cut(':') else return none
  ticks = try rest.first_bytes(rest.bytes.count(byte => byte.is_digit())).to_int()
  Note {
    pitch: if name == "r" { none } else { try named_pitch(name) },
    length: try Length.all.first_where(length => length.ticks == ticks),
    has_breath: rest.has(','),
    may_divide: not rest.has('!'),
    stretch: if rest.has('~') { :required } else if rest.has('^') { :forbidden } else { :allowed },
  }
}

fn named_pitch(name: Str) -> Pitch? {
  letter = try letters.find_where(it => name.starts_with(it))
  octave = try (try name.bytes.last()).to_digit(10)
  shift = if name.has('#') { 1 } else if name.has('b') { -1 } else { 0 }
  Pitch.of(Spelling { step: letter + 7 * (Int(octave) - 4), shift }.pitch())
}

expect notes("F#4:6,! r:4") == [
  Note { pitch: 66, length: :dotted_quarter, has_breath: true, may_divide: false },
  Note { pitch: none, length: :quarter },
]

expect notes("C4:4 [D4:4 E4:4], F4:4").map(it => it.is_refrain) == [false, true, true, false]
