// Pins are taken through drawn edits, and compared with where the edit itself says they belong.
import ../fitting/rules { Place }
import ./verse { Verse }

fn pin_on(syllable: Size, note: Size) -> Pin { Pin { syllable, place: Place { note } } }

fn pairs(pins: [Pin]) -> List<(Int, Int)> {
  pins.map(pin => (Int(pin.syllable), Int(pin.place.note))).sorted()
}

type Fate = kept | deleted | inserted

// Each of these is typed round a syllable without changing which syllable it is.
table Dress | before: Str | after: Str {
  plain     | ""          | " "
  starred   | "*"         | " "
  joined    | ""          | "-"
  quoted    | "“*"        | ",” "
  line_end  | ""          | "!\n"
  dashed    | ""          | "—"
}

data Slot { fate: Fate, is_pinned: Bool, was: Dress, now: Dress }

test "a paste keeps the pins of the syllables that it keeps, and accounts for the rest" (
  slots: List<Slot>,
) {
  var verse = Verse { id: 1 }, pasted = ""
  var old_count = 0, new_count = 0, expected = List<Pin>(), passed = 0

  // These are the slots since the last syllable that was kept.
  var gap = List<(Int, Slot)>()
  for at, slot in slots + [Slot { fate: :kept, is_pinned: false, was: :plain, now: :plain }] {
    // No two are spelled alike, but all begin and end alike.
    spelling = "s{at}{if slot.fate == :inserted { "x" } else { "ŵ" }}{at}n"
    if slot.fate == :kept {
      if gap.size == 2 and gap[0].1.fate != gap[1].1.fate {
        for (note, lost) in gap.filter(it => it.1.fate == :deleted and it.1.is_pinned) {
          expected.push(pin_on(new_count - 1, note))
          passed += 1
        }
      }

      gap.clear()
      if slot.is_pinned { expected.push(pin_on(new_count, at)) }
    } else {
      gap.push((at, slot))
    }

    if slot.fate != :inserted {
      if slot.is_pinned { verse.pins.push(pin_on(old_count, at)) }
      verse.text.add("{slot.was.before}{spelling}{slot.was.after}")
      old_count += 1
    }

    if slot.fate != :deleted {
      pasted.add("{slot.now.before}{spelling}{slot.now.after}")
      new_count += 1
    }
  }

  expect verse.retype(pasted, caret: pasted.size) == passed
  expect pairs(verse.pins) == pairs(expected)
}

// What a paste does to a line of three like syllables.
table Rewrite | text: Str  | kept: List<Int> {
  untouched   | "la la la" | [0, 1, 2]
  first       | "x la la"  | [1, 2]
  middle      | "la x la"  | [0, 2]
  last        | "la la x"  | [0, 1]
  shorter     | "x x"      | []
  longer      | "x x x x"  | []
}

test "a paste that rewrites some of a refrain leaves the rest of its pins where they were" (
  lines: List<Rewrite>,
) {
  var verse = Verse { id: 1, text: "oh\n{"la la la\n".repeat(lines.size)}end" }
  var expected = List<Pin>(), start = 1
  for row, line in lines {
    for at in 0..3 {
      note = 1 + 3 * row + at
      verse.pins.push(pin_on(note, note))
      if line.kept.has(at) { expected.push(pin_on(start + at, note)) }
    }

    start += syllables(line.text).size
  }

  pasted = "ah\n{lines.map(it => "{it.text}\n").join("")}stop"
  _ = verse.retype(pasted, caret: pasted.size)
  found = syllables(pasted)
  expect pairs(verse.pins.filter(pin => found[pin.syllable].text == "la")) == pairs(expected)
}

// There are few, and they overlap, so that a syllable is often next to its like.
table Word | text: Str {
  la       | "la"
  a        | "a"
  lala     | "lala"
  starred  | "*la"
  accent   | "ŵa,"
  and_sign | "&"
}

// The ways to add or rub out a word, a key at a time, along with the space on one side of it.
type Edit =
  | type_before(u8, Word)
  | type_after(u8, Word)
  | backspace_from_next(u8)
  | delete_from_previous(u8)
  | backspace_from_end(u8)
  | toggle_stress(u8)

// `note` is where it's pinned.
data Entry { text: Text, note: Size? = none }

fn press(edit verse: Verse, from: Int, to: Int, typed: Str) {
  text = "{verse.text[..from]}{typed}{verse.text[to..]}"
  expect verse.retype(text, caret: from + typed.size) == 0
}

fn type_at(edit verse: Verse, start: Int, text: Str) {
  for (at, char) in unicode.char_indices(text) {
    press(edit verse, start + at, start + at, "{char}")
  }
}

fn backspace(edit verse: Verse, start: Int, text: Str) {
  for (at, char) in reverse unicode.char_indices(text).list() {
    press(edit verse, start + at, start + at + "{char}".size, "")
  }
}

fn delete(edit verse: Verse, start: Int, text: Str) {
  for char in text.chars { press(edit verse, start, start + "{char}".size, "") }
}

fn pins_of(entries: [Entry]) -> List<Pin> {
  var pins = List<Pin>()
  for at, entry in entries {
    if entry.note is some(note) { pins.push(pin_on(at, note)) }
  }

  pins
}

fn text_of(entries: [Entry]) -> Text { entries.map(it => "{it.text} ").join("") }

test "pins follow words that are typed and rubbed out a key at a time" (
  words: List<(Word, Bool)>,
  edits: List<Edit>,
) {
  var model = List.filled_by(words.size, at => Entry {
    text: words[at].0.text,
    note: if words[at].1 { at } else { none },
  })

  var verse = Verse { id: 1, text: text_of(model), pins: pins_of(model) }
  for step in edits {
    if model.is_empty() { break }
    at = step.target() % model.size
    (start, own) = (text_of(model[..at]).size, copy model[at].text)
    match step {
      :type_before(_, word) => {
        type_at(edit verse, start, "{word.text} ")
        model.insert(at, Entry { text: word.text })
      }
      :type_after(_, word) => {
        type_at(edit verse, start + own.size, " {word.text}")
        model.insert(at + 1, Entry { text: word.text })
      }
      :backspace_from_next(_) => {
        backspace(edit verse, start, "{own} ")
        join_and_remove(edit model, at, at + 1)
      }
      :delete_from_previous(_) => if at > 0 {
        delete(edit verse, start - 1, " {own}")
        join_and_remove(edit model, at, at - 1)
      }
      :backspace_from_end(_) => {
        backspace(edit verse, start, own)
        delete(edit verse, start, " ")
        _ = model.remove(at)
      }
      :toggle_stress(_) => {
        verse.toggle_stress(at)
        model[at].text = own.strip_prefix("*") else "*{own}"
      }
    }

    expect verse.text == text_of(model)
    expect pairs(verse.pins) == pairs(pins_of(model))
  }
}

fn Edit.target(self) -> Int {
  match self {
    :type_before(at, _) | :type_after(at, _) => at
    :backspace_from_next(at)
      | :delete_from_previous(at)
      | :backspace_from_end(at)
      | :toggle_stress(at) => at
  }
}

// The word was joined to its neighbor on the way, and then only the older of their pins could stay.
fn join_and_remove(edit model: List<Entry>, at: Int, neighbor: Int) {
  if model[at].note is some(own) and model.get(neighbor)?.note is some(other) and own < other {
    model[neighbor].note = none
  }

  _ = model.remove(at)
}

table Piece | text: Str {
  la        | "la"
  accent    | "Ŵ"
  space     | " "
  hyphen    | "-"
  star      | "*"
  mark      | "ˈ"
  comma     | ","
  dash      | "—"
  dot       | "."
  dots      | ".."
}

fn pinned_throughout(pieces: [Piece]) -> Verse {
  text = pieces.map(it => it.text).join("")
  Verse { id: 1, text, pins: List.filled_by(syllables(text).size, at => pin_on(at, at)) }
}

test "no edit puts pins out of order" (
  start: List<Piece>,
  was: List<Piece>,
  now: List<Piece>,
  end: List<Piece>,
  caret: u8,
) {
  var verse = pinned_throughout(start + was + end)
  _ = verse.retype((start + now + end).map(it => it.text).join(""), caret: caret)
  expect pairs(verse.pins).map(it => it.1) == verse.pins.map(pin => Int(pin.place.note))
}

test "marking a stress changes no other stress, no syllable and no pin" (
  pieces: List<Piece>,
  choice: u8,
) {
  before = pinned_throughout(pieces + [Piece.space, :la])
  var verse = copy before
  toggled = choice % before.pins.size
  verse.toggle_stress(toggled)
  expect pairs(verse.pins) == pairs(before.pins)
  (was, now) = (syllables(before.text), syllables(verse.text))
  expect now.map(it => (it.text, it.ends_word)) == was.map(it => (it.text, it.ends_word))
  for at in 0..was.size {
    expect ((was[at].stress == :stressed) != (now[at].stress == :stressed)) == (at == toggled)
  }
}

test "a pin stays on an “&” that a word is typed against, and on a word that one is split from" {
  var sign = Verse { id: 1, text: "&", pins: [pin_on(0, 0)] }
  for at, typed in ["a", " "] { press(edit sign, at, at, typed) }
  expect sign.text == "a &" and pairs(sign.pins) == [(1, 0)]

  var word = Verse { id: 1, text: "&wine", pins: [pin_on(0, 0)] }
  press(edit word, 1, 1, " ")
  expect pairs(word.pins) == [(1, 0)]
}
