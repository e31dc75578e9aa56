// Reads a verse as it's typed, such as "*twin-kle, *lit-tle *star".
//
// A saved pin names its syllable by counting, so changing what counts as one here moves the pins in
// songs that are already saved. Such a change needs a new version of `Verse`, whose upgrade counts
// the pins again, as those in songs/older_verses.stet do.
import unicode

// A free syllable sits well on any beat.
pub type Stress = stressed | unstressed | free

// `from` and `to` are its place in the typed verse, in bytes.
pub data Syllable {
  text: Text,
  stress: Stress = :free,
  ends_word: Bool = true,
  ends_line: Bool = false,
  from: Int = 0,
  to: Int = 0,
}

// A dash or an ellipsis between two words is read as if a space followed it.
pub fn syllables(verse: Str) -> List<Syllable> {
  breaks = word_breaks(verse)
  if breaks.is_empty() { return split_at_separators(verse) }
  var spaced = "", added = List<Size>()
  for (at, char) in unicode.char_indices(verse) {
    if breaks.get(added.size) == at {
      added.push(spaced.size)
      spaced.push(' ')
    }

    spaced.push_char(char)
  }

  split_at_separators(spaced).map(found => {
    shift = added.partition_point(at => at < found.from)
    Syllable { ..found, from: found.from - shift, to: found.to - shift }
  })
}

// Where each em dash, en dash or ellipsis ends that has something sung on both sides, with no
// separator between them. Of several between the same two words, it's the last.
pub fn word_breaks(verse: Str) -> List<Int> {
  var breaks = List<Int>(), follows_word = false, dots = 0, pending: Int? = none
  for (at, char) in unicode.char_indices(verse) {
    if char is '*' | 'ˈ' { continue }
    dots = if char == '.' { min(dots + 1, 3) } else { 0 }
    if as_separator(char) is not none {
      (follows_word, pending) = (false, none)
    } else if not is_silent(char) {
      if pending.take() is some(end) { breaks.push(end) }
      follows_word = true
    } else if follows_word and (char is '—' | '–' | '…' or dots == 3) {
      pending = at + "{char}".size
    }
  }

  breaks
}

// Every verse is read by this, which only splits at spaces, line ends and hyphens. So "grace—how"
// is one syllable here, unless `syllables` has put a space in it.
//
// Don't change what this, `word_breaks` or their helpers find, even for a new version of `Verse`.
// The upgrades use them to count as the older pages did, so that would move those songs' pins, and
// `stet check` refuses it. Add a new rule in `syllables`, where the one for dashes is.
pub fn split_at_separators(verse: Str) -> List<Syllable> {
  var reader = Reader {}
  var from = 0, dash_end = 0
  for (at, char) in unicode.char_indices(verse) {
    separator = as_separator(char) else continue

    // A dash's hyphens don't separate anything, so they're read as punctuation.
    if separator == :hyphen and at >= dash_end { dash_end = at + dash_size(verse, at) }
    if at < dash_end { continue }
    reader.read_piece(verse[from..at], from)
    reader.read_separator(separator)
    from = at + "{char}".size
  }

  reader.read_piece(verse[from..], from)
  reader.finish()
}

type Separator = space | line_end | hyphen | spelled_hyphen

// Text that's pasted from a word processor or a web page has other forms of these.
fn as_separator(char: Char) -> Separator? {
  match char {
    '-' | '\u{2010}' | '\u{2011}' | '\u{fe63}' | '\u{ff0d}' => :hyphen
    '=' => :spelled_hyphen
    '\n' | '\u{b}' | '\u{c}' | '\u{85}' | '\u{2028}' | '\u{2029}' => :line_end
    else => if char.is_space() { :space } else { none }
  }
}

// The bytes in the dash that begins here, or 0 if there's none. A dash is one or more hyphens that
// stand alone, first or last on their line.
fn dash_size(verse: Str, at: Int) -> Int {
  (earlier, gap_before) = unicode.split_suffix_where(verse[..at], is_blank)
  before = neighbor(gap_before, earlier)
  if before == :touching { return 0 }
  (hyphens, rest) = unicode.split_prefix_where(verse[at..], is_hyphen_or_unseen)
  (gap_after, later) = unicode.split_prefix_where(rest, is_blank)
  match (before, neighbor(gap_after, later)) {
    (:absent, :absent | :apart) | (:apart, :absent) => hyphens.size
    else => 0
  }
}

// What's on one side of a hyphen, on its own line.
type Neighbor = absent | apart | touching

fn neighbor(gap: Str, beyond: Str) -> Neighbor {
  if beyond.is_empty() or not is_all(gap, it => as_separator(it) != :line_end) { return :absent }
  if is_all(gap, it => as_separator(it) is none) { :touching } else { :apart }
}

fn is_blank(char: Char) -> Bool { char.is_space() or is_invisible(char) }

fn is_hyphen_or_unseen(char: Char) -> Bool {
  if as_separator(char) is some(separator) { separator == :hyphen } else { is_invisible(char) }
}

// `opening` is punctuation that's waiting for a syllable to go in front of.
type Reader { found: List<Syllable> = [], opening: Text = "" }

fn Reader.read_piece(edit self, piece: Str, from: Int) {
  text = without_marks(piece).replace("_", "‿")
  if is_all(text, is_invisible) { return }
  if is_all(text, is_silent) { return @read_punctuation(text) }

  @found.push(Syllable {
    text: @opening + text,
    stress: if without_marks(piece) != piece { :stressed } else { :free },
    from,
    to: from + piece.size,
  })

  @opening = ""
}

// An apostrophe is a letter in many languages, so it can't be the mark for a stress.
pub fn without_marks(piece: Str) -> Text { piece.replace("*", "").replace("ˈ", "") }

// Where each letter of a typed syllable is, in bytes. Its marks and punctuation are left out.
pub fn letter_offsets(piece: Str) -> List<Int> { offsets_where(piece, is_letter) }

pub fn sign_offsets(piece: Str) -> List<Int> { offsets_where(piece, is_and_sign) }

fn offsets_where(piece: Str, is_kind: fn(Char) -> Bool) -> List<Int> {
  var offsets = List<Int>()
  for (at, char) in unicode.char_indices(piece) {
    if is_kind(char) { offsets.push(at) }
  }

  offsets
}

fn is_invisible(char: Char) -> Bool {
  unicode.is_default_ignorable(char) or char is '\u{0}'..='\u{1f}' | '\u{7f}'..='\u{9f}'
}

fn is_and_sign(char: Char) -> Bool { char is '&' | '⁊' }

fn is_silent(char: Char) -> Bool {
  (unicode.is_punctuation_or_symbol(char) and not is_and_sign(char)) or is_invisible(char)
}

fn is_letter(char: Char) -> Bool {
  char is not (' ' | 'ˈ') and not is_silent(char) and not is_and_sign(char)
}

fn is_all(text: Str, is_kind: fn(Char) -> Bool) -> Bool {
  unicode.trim_where(text, is_kind).is_empty()
}

// Punctuation that stands alone isn't sung, so it joins a neighbor.
fn Reader.read_punctuation(edit self, text: Str) {
  opens = text is "«" | "„" | "“" | "(" | "¿" | "¡" or not @opening.is_empty()
  if not opens and edit @found.last() is some(last) and not last.ends_line {
    last.text.add(" {text}")
  } else {
    @opening.add("{text} ")
  }
}

fn Reader.read_separator(edit self, separator: Separator) {
  edit last = @found.last() else return
  match separator {
    :hyphen => last.ends_word = false
    :spelled_hyphen => {
      last.ends_word = false
      last.text.add("-")
    }
    :line_end => last.ends_line = true
    :space => {}
  }
}

fn Reader.finish(take self) -> List<Syllable> {
  var found = take @found
  if edit found.last() is some(last) {
    last.ends_word = true
    last.ends_line = true
    if not @opening.is_empty() { last.text.add(" {@opening.trim()}") }
  }

  // Only the neighbors of a stress are light. The end of "*mer-ri-ly" can bear a strong beat.
  for at in 1..found.size {
    if found[at - 1].ends_word { continue }
    match (found[at - 1].stress, found[at].stress) {
      (:stressed, :free) => found[at].stress = :unstressed
      (:free, :stressed) => found[at - 1].stress = :unstressed
      else => {}
    }
  }

  found
}

// The first syllable of the word that a syllable is in.
pub fn word_start(verse: [Syllable], at: Int) -> Int {
  verse[..at].find_last_where(syllable => syllable.ends_word).map(last => last + 1) else 0
}

// The whole word that a syllable is in, as in "twin-kle".
pub fn word_at(verse: [Syllable], at: Int) -> Text {
  last = at + (verse[at..].find_where(syllable => syllable.ends_word) else 0)
  verse[word_start(verse, at)..last + 1].map(syllable => syllable.bare()).join("-")
}

// Whether it's an "&" or a "⁊" that has no letters with it.
pub fn Syllable.is_sign(self) -> Bool { is_all(@text, it => not is_letter(it)) }

// Its text without the punctuation round it, to quote in a sentence.
pub fn Syllable.bare(self) -> Text {
  unicode.trim_where(@text, char => char is not ('\'' | '’') and (char == ' ' or is_silent(char)))
}
