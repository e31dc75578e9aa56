// Giving notes to the refrain, and editing the tune round it.
import test_tabs { BrowserTab, css }
import ./helpers { mark_refrain, open_song, quarters, saved_song, underlaid }
import ./music/shorthand { notes }

with test_tabs

fn expect_tune(tab: BrowserTab, pitches: Str) {
  expect saved_song(tab).tune.notes == notes(quarters(pitches))
}

test "Refrain gives the chosen note's phrase to the refrain, and back" {
  tab = open_song(quarters("C4 D4, E4 F4 G4, A4"), ["one two three"])
  expect tab.is_disabled("Refrain for this phrase")
  mark_refrain(tab, 3)
  expect_tune(tab, "C4 D4, [E4 F4 G4], A4")
  expect underlaid(tab, 0) == "one1 two2 three6"
  expect tab.attribute("Refrain for this phrase", "aria-pressed") == "true"
  expect tab.has_text(css(".guide"), "F4, quarter, in bar 1, in the refrain.")
  tab.press("shift+r")
  expect_tune(tab, "C4 D4, E4 F4 G4, A4")
  tab.click("Undo")
  expect_tune(tab, "C4 D4, [E4 F4 G4], A4")
}

test "a rest can't be given to the refrain" {
  tab = open_song("C4:4 r:4", [""])
  tab.click(css("#note-1"))
  expect tab.is_disabled("Refrain for this phrase")
}

test "a new note joins the part before it, and an inserted one joins the chosen note's" {
  set_time_limit(120s)
  (chosen, key, expected) = each(
    (0, "i", "C4 C4 D4, [E4 F4 G4]"),
    (1, "a", "C4 D4, A3 [E4 F4 G4]"),
    (2, "i", "C4 D4, [E4 E4 F4 G4]"),
    (3, "a", "C4 D4, [E4 F4 A4 G4]"),
    (4, "a", "C4 D4, [E4 F4 G4 A4]"),
  )
  tab = open_song(quarters("C4 D4, [E4 F4 G4]"), [""])
  tab.click(css("#note-{chosen}"))
  tab.press(key)
  expect_tune(tab, expected)
}

test "a new note looks past rests for its part" {
  tab = open_song("r:4 [C4:4]", [""])
  for key in ["r", "d", "escape", "right", "e"] { tab.press(key) }
  expect saved_song(tab).tune.notes == notes("r:4 E4:4 [C4:4] r:4 [D4:4]")
}

test "the breath where the parts meet outlasts its mark and its note" {
  tab = open_song(quarters("C4 D4, [E4 F4 G4]"), ["one"])
  tab.click(css("#note-1"))
  tab.click(each("Breath after", "Delete the note"))
  expect not saved_song(tab).tune.notes.any(note => note.has_breath)
  breath = tab.bounding_box(css(".breath"))
  heads = tab.bounding_boxes(css(".head"))
  expect heads[heads.size - 4].x < breath.x < heads[heads.size - 3].x
  tab.click(css("#note-{heads.size - 3}"))
  expect tab.is_disabled("Slur from the note before")
}
