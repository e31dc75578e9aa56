// Measures what Chromium draws, to see that the marks keep clear of each other.
import test_tabs { BoundingBox, BrowserTab, css }
import unicode
import ./helpers { open_saved, open_song }
import ./music/pitch { KeySignature }
import ./music/tune { Note, Tune }
import ./songs/song { Song }
import ./songs/verse { Verse }

with test_tabs

fn boxes(tab: BrowserTab, part: Str, marks: Str) -> List<BoundingBox> {
  target = css("{part} :is({marks})")
  if tab.count(target) == 0 { [] } else { tab.bounding_boxes(target) }
}

// Whether there's less than half a pixel between them.
fn touch(a: BoundingBox, b: BoundingBox) -> Bool {
  a.x - 0.5 < b.x + b.width
    and b.x - 0.5 < a.x + a.width
    and a.y - 0.5 < b.y + b.height
    and b.y - 0.5 < a.y + a.height
}

fn expect_apart(marks: [BoundingBox], others: [BoundingBox]) {
  for mark in marks { expect others.filter(other => touch(mark, other)) == [] }
}

fn expect_clear(tab: BrowserTab, part: Str) {
  // A ledger line is drawn as a barline.
  music = boxes(tab, part, ".head, .barline, .sharp, .flat, .natural, .slur")
  words = boxes(tab, part, ".lyric, .unfitted")
  expect_apart(words, music)
  expect_apart(
    boxes(tab, part, ".cue"),
    music + words + boxes(tab, part, ".extender, .hyphen, .squiggle"),
  )
  for at, word in words { expect_apart([word], words[at + 1..]) }
}

fn expect_clear_on_screen_and_sheet(tab: BrowserTab) {
  expect_clear(tab, ".score")
  tab.click("Print sheet")
  expect_clear(tab, ".printout")
  tab.click("Large print")
  expect_clear(tab, ".printout")
}

test "small notes are clear of low notes and the verse above, and a low sharp of the words" {
  tab = open_song("A3:4 A3:4 G#3:4 A3:4", ["la ".repeat(8), "gy ".repeat(8), "py ".repeat(8)])
  expect boxes(tab, ".score", ".cue").size == 24 and boxes(tab, ".score", ".sharp").size == 1
  expect boxes(tab, ".score", ".barline").size == 9
  expect_clear_on_screen_and_sheet(tab)
}

test "the marks are clear of each other at every pitch" {
  set_time_limit(180s)

  // Between them, these keys give the lowest notes a sharp, a flat and a natural.
  pitch = each(55..=84)
  key = if pitch < 60 { each(-2, 0, 3) } else { 0 }
  notes = [Note { pitch, length: :dotted_eighth }, Note { pitch, length: :half }]
  verses = [Verse { id: 1, text: "Ŵy ".repeat(4) }, Verse { id: 2, text: "Él Él" }]
  tab = open_saved(Song { tune: Tune { notes, key }, verses })
  expect_clear_on_screen_and_sheet(tab)

  // Now the first row has no small notes.
  tab.click(css(".options label:first-child input"))
  expect_clear(tab, ".printout")
}

// Between them, these are stretched, divided, misplaced and refused.
table Words | text: Str {
  blank     | ""
  one       | "jy"
  few       | "Ŵy-*gy Ål"
  many      | "*py-*gy *py-*gy *py-*gy"
}

// Each of these is measured in Chromium, so they're small.
data Drawn { notes: List<Note>, key: KeySignature, verses: (Words, Words, Words) }
  where 1 <= notes.size <= 4

test "the marks are clear of each other in any song" (drawn: Drawn) {
  set_time_limit(180s)
  texts = [drawn.verses.0.text, drawn.verses.1.text, drawn.verses.2.text]
  verses = List.filled_by(3, at => Verse { id: at + 1, text: texts[at] })
  tab = open_saved(Song { tune: Tune { notes: drawn.notes, key: drawn.key }, verses })
  expect_clear_on_screen_and_sheet(tab)
}

test "wide letters don't run into the next syllable" {
  tab = open_song("G4:1 ".repeat(32), ["ᙱᙱᖅ ᙵᖅ ᖄᖅ ᙳᖅ ".repeat(8)])
  expect boxes(tab, ".score", ".lyric").size == 32
  expect_clear_on_screen_and_sheet(tab)
}

// The layout keeps the boxes round the syllables from overlapping, so each has to stay in its own.
fn expect_within_their_boxes(words: [Text]) {
  tab = open_song("G4:1 ".repeat(words.size), [words.map(word => "*{word}").join(" ")])
  (drawn, rooms) = (boxes(tab, ".score", ".lyric"), boxes(tab, ".syllable", "rect"))
  expect drawn.size == words.size
  var too_wide = List<Text>()
  for at, word in words {
    if drawn[at].width >= rooms[at].width { too_wide.push(word) }
  }

  expect too_wide == []
}

fn letters_in(script: unicode.Script) -> List<Text> {
  List
    .filled_by(0x2e00, code => Char.of(u32(code)) else panic("it's a character"))
    .filter(char => unicode.is_letter(char) and unicode.script(char) == script)
    .map(char => "{char}")
}

test "every letter of a script has room, even in bold and three at a time" {
  set_time_limit(180s)
  script: unicode.Script =
    each(:canadian_aboriginal, :armenian, :georgian, :arabic, :ogham, :tifinagh)
  expect_within_their_boxes(letters_in(script).map(letter => letter.repeat(3)))
}

test "Latin, Greek and Cyrillic have room for any letter, and for wide words" {
  set_time_limit(180s)
  script: unicode.Script = each(:latin, :greek, :cyrillic)
  expect_within_their_boxes(letters_in(script) + ["ЖМЫШЬ", "ЩЮШ", "ÆŴŒ", "шьющ", "ψωμ"])
}
