// Reads a verse as it's typed, such as "*twin-kle, *lit-tle *star".
import unicode

// A free syllable sits well on any beat.
pub type Stress = stressed | unstressed | free

// `from` and `to` are its place in the typed verse, in bytes.
pub data Syllable {
  text: Text,
  stress: Stress = :free,
  ends_word: Bool = true,
  ends_line: Bool = false,
  from: Int = 0,
  to: Int = 0,
}

pub fn syllables(verse: Str) -> List<Syllable> {
  var reader = Reader {}
  var from = 0
  for (at, char) in unicode.char_indices(verse) {
    if char is not (' ' | '\t' | '\r' | '\n' | '\u{a0}' | '\u{3000}' | '-' | '‐' | '=') { continue }
    reader.read_piece(verse[from..at], from)
    reader.read_separator(char)
    from = at + "{char}".size
  }

  reader.read_piece(verse[from..], from)
  reader.finish()
}

// `opening` is punctuation that's waiting for a syllable to go in front of.
type Reader { found: List<Syllable> = [], opening: Text = "" }

fn Reader.read_piece(edit self, piece: Str, from: Int) {
  text = without_marks(piece).replace("_", "‿")
  if text.is_empty() { return }
  if is_punctuation(text) { return @read_punctuation(text) }

  @found.push(Syllable {
    text: @opening + text,
    stress: if without_marks(piece) != piece { :stressed } else { :free },
    from,
    to: from + piece.size,
  })

  @opening = ""
}

// An apostrophe is a letter in many languages, so it can't be the mark for a stress.
pub fn without_marks(piece: Str) -> Text { piece.replace("*", "").replace("ˈ", "") }

// Where each letter of a typed syllable is, in bytes. Its marks and punctuation are left out.
pub fn letter_offsets(piece: Str) -> List<Int> {
  var offsets = List<Int>()
  for (at, char) in unicode.char_indices(piece) {
    if char != 'ˈ' and not unicode.is_punctuation_or_symbol(char) { offsets.push(at) }
  }

  offsets
}

fn is_punctuation(text: Str) -> Bool {
  unicode.trim_where(text, unicode.is_punctuation_or_symbol).is_empty()
}

// Punctuation that stands alone isn't sung, so it joins a neighbor.
fn Reader.read_punctuation(edit self, text: Str) {
  opens = text is "«" | "„" | "“" | "(" | "¿" | "¡" or not @opening.is_empty()
  if not opens and edit @found.last() is some(last) and not last.ends_line {
    last.text.add(" {text}")
  } else {
    @opening.add("{text} ")
  }
}

fn Reader.read_separator(edit self, separator: Char) {
  edit last = @found.last() else return
  match separator {
    '-' | '‐' => last.ends_word = false
    '=' => {
      last.ends_word = false
      last.text.add("-")
    }
    '\n' => last.ends_line = true
    else => {}
  }
}

fn Reader.finish(take self) -> List<Syllable> {
  var found = take @found
  if edit found.last() is some(last) {
    last.ends_word = true
    last.ends_line = true
  }

  // Only the neighbors of a stress are light. The end of "*mer-ri-ly" can bear a strong beat.
  for at in 1..found.size {
    if found[at - 1].ends_word { continue }
    match (found[at - 1].stress, found[at].stress) {
      (:stressed, :free) => found[at].stress = :unstressed
      (:free, :stressed) => found[at - 1].stress = :unstressed
      else => {}
    }
  }

  found
}

// The first syllable of the word that a syllable is in.
pub fn word_start(verse: [Syllable], at: Int) -> Int {
  verse[..at].find_last_where(syllable => syllable.ends_word).map(last => last + 1) else 0
}

// The whole word that a syllable is in, as in "twin-kle".
pub fn word_at(verse: [Syllable], at: Int) -> Text {
  last = at + (verse[at..].find_where(syllable => syllable.ends_word) else 0)
  verse[word_start(verse, at)..last + 1].map(syllable => syllable.bare()).join("-")
}

// Its text without the punctuation round it, to quote in a sentence.
pub fn Syllable.bare(self) -> Text {
  unicode.trim_where(
    @text,
    char => char is not ('\'' | '’') and (char == ' ' or unicode.is_punctuation_or_symbol(char)),
  )
}
