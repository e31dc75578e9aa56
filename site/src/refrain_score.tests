// The refrain on the score and the sheet.
import test_tabs { BrowserTab, css }
import ./helpers { mark_refrain, open_hey_ho, open_song, refrain_underlaid, strict, underlaid }

with test_tabs

// The number of the head that each mark begins at or is centered on, counting from 1.
fn heads_at(tab: BrowserTab, part: Str, marks: Str) -> List<Int> {
  var found = List<Int>(), earlier = 0
  for line in 1..=tab.count(css("{part} .system")) {
    system = "{part} .system[aria-label='Line {line}']"
    heads = tab.bounding_boxes(css("{system} .head"))
    if tab.count(css("{system} {marks}")) > 0 {
      for mark in tab.bounding_boxes(css("{system} {marks}")) {
        at = heads.find_where(head => mark.x < head.x + head.width and head.x < mark.x + mark.width)
        found.push(earlier + 1 + (at else panic("it's in line with a head")))
      }
    }

    earlier += heads.size
  }

  found
}

fn expect_hey_ho(tab: BrowserTab, part: Str) {
  expect tab.texts(css("{part} .refrain-row .lyric")).join(" ") == "hey ho hey ho sing it a gain"
  expect heads_at(tab, part, ".refrain-row .lyric") == [5, 6, 7, 8, 13, 14, 15, 16]
  expect tab.texts(css("{part} .passage")) == ["Refrain", "Refrain"]
  expect heads_at(tab, part, ".passage") == [5, 13]
}

test "the refrain is written once, under its notes, whichever verses are ticked" {
  set_time_limit(120s)
  tab = open_hey_ho()
  expect_hey_ho(tab, ".score")
  expect tab.count(css(".score .lyric")) == 24
  tab.click("Print sheet")
  expect_hey_ho(tab, ".printout")
  expect heads_at(tab, ".printout", "> .lyric").sorted()
    == [1, 1, 2, 2, 3, 3, 4, 4, 9, 9, 10, 10, 11, 11, 12, 12]
  for (verse, lyrics) in [(1, 16), (2, 8)] {
    tab.click(css(".options label:nth-child({verse}) input"))
    expect_hey_ho(tab, ".printout")
    expect tab.count(css(".printout .lyric")) == lyrics
  }

  expect tab.count(css(".printout .verse-number, .alert")) == 0
}

test "a refrain that doesn't fit is left off with a warning, and the verses are printed" {
  tab = open_hey_ho()
  tab.type("Refrain", "la ".repeat(9))
  expect refrain_underlaid(tab) == "" and tab.count(css(".score .lyric")) == 16
  tab.click("Print sheet")
  expect tab.count(css(".printout .lyric")) == 16 and tab.count(css(".printout .unfitted")) == 0
  expect tab.texts(css(".alert"))
    == ["The refrain doesn’t fit its notes yet, so it’s left off the sheet."]
  tab.click("Close")
  for note in [4, 12] { mark_refrain(tab, note) }
  tab.click("Print sheet")
  expect tab.texts(css(".alert")) == ["The refrain has no notes yet, so it’s left off the sheet."]
}

test "a verse that doesn't fit leaves the refrain where it was" {
  tab = open_hey_ho()
  tab.type("Verse 1", "la ".repeat(9))
  expect refrain_underlaid(tab) == "hey5 ho6 hey7 ho8 sing13 it14 a15 gain16"
  expect underlaid(tab, 0) == "" and tab.is_visible(css("#system-0 .verse-0 .unfitted"))
}

test "rests alone don't end a passage" {
  tab = open_song("[C4:4] r:4 [D4:4], [E4:4] r:4 F4:4 r:4 [G4:4]", ["one"], refrain: "a b c d")
  expect heads_at(tab, ".score", ".passage") == [1, 5]
}

test "the refrain's stretches have solid slurs, and its small notes are drawn once" {
  tab = open_song("A4:4, [A4:8, G4:4! F4:4!]", ["one", "one two"], refrain: "hey ho\nah")
  expect refrain_underlaid(tab) == "hey2 ho+ ah3"
  tab.click("Print sheet")
  for part in [".score", ".printout"] {
    expect tab.count(css("{part} .refrain-row .cue")) == 2 and tab.count(css("{part} .cue")) == 4
    expect tab.count(css("{part} .slur.solid")) == 1 and tab.count(css("{part} .slur")) == 1
  }

  tab.click(css(".options label:nth-child(2) input"))
  expect tab.texts(css(".footnote")) == ["Small notes show how the words below them divide a note."]
}

const long_refrain = strict("{"G4 ".repeat(15)}G4, [{"G4 ".repeat(47)}G4]")

fn expect_long_refrain(tab: BrowserTab, part: Str) {
  words = tab.texts(css("{part} .lyric"))
  expect (words.count(it => it == "la"), words.count(it => it == "lo")) == (64, 48)
  expect tab.texts(css("{part} .passage")) == ["Refrain"]
  lines = tab.count(css("{part} .system"))
  for line in 1..=lines {
    system = "{part} .system[aria-label='Line {line}']"
    bottoms = tab.bounding_boxes(css("{system} .lyric")).map(it => (it.y + it.height).round())
    has_verses = tab.texts(css("{system} .lyric")).has("la")
    expect Set.of(bottoms.map(it => it.to_int())).size == if has_verses { 4 } else { 1 }
    expect tab.count(css("{system} .verse-number")) == if has_verses { 4 } else { 0 }
    expect line < lines or not has_verses
  }
}

test "a line with only the refrain has one row and no numbers, and a mixed one gains no row" {
  set_time_limit(120s)
  tab = open_song(long_refrain, List.filled(4, "la ".repeat(16)), refrain: "lo ".repeat(48))
  expect_long_refrain(tab, ".score")
  tab.click("Print sheet")
  expect_long_refrain(tab, ".printout")
  tab.click("Large print")
  expect_long_refrain(tab, ".printout")
}

test "a refrain that doesn't fit only has a notice on the lines that it has to itself" {
  tab = open_song(long_refrain, ["la ".repeat(16)], refrain: "lo ".repeat(49))
  tab.resize(1400, 900)
  expect tab.count(css(".score .system")) == 3 and tab.count(css("#system-0 .lyric")) == 16
  expect tab.texts(css("#system-0 :is(.passage, .verse-number, .unfitted)")) == ["Refrain", "1."]
  for line in [1, 2] {
    expect tab.texts(css("#system-{line} :is(.verse-number, .unfitted)"))
      == ["The refrain doesn’t fit yet."]
  }
}
