import test_tabs { css, open_tab }
import ./helpers { four_notes, open_song, open_stored, pinned, underlaid }

with test_tabs

test "a verse is fitted as it's typed, and dividing a note leaves the other verse alone" {
  tab = open_song(four_notes, ["*star *shin-ing", ""])
  expect underlaid(tab, 0) == "star1 shin3 ing4"
  tab.type("Verse 2", "*mer-ri-ly *row-ing")
  expect underlaid(tab, 1) == "mer1 ri+ ly2 row3 ing4"
  expect underlaid(tab, 0) == "star1 shin3 ing4" and tab.count(css(".head")) == 4
  expect tab.texts(css(".tally")) == ["3 syllables · 1 stretched", "5 syllables · 1 note divided"]
  expect tab.texts(css(".badge")) == ["Fits", "Fits"]
}

test "a misplaced stress is marked, and its remark leads to it" {
  tab = open_song("C4:4! D4:4! E4:8!", ["a-*way *now"])
  expect tab.texts(css(".misplaced")) == ["a", "way"]
  expect tab.texts(css(".badge")) == ["1 misplaced stress"]
  tab.click("“way” in “a-way” is stressed, but falls on a weak beat in bar 1.")
  expect tab.texts(css(".syllable[aria-pressed=true]")) == ["way"]
}

test "a word that a breath would break is named, and the verse isn't set" {
  tab = open_song("C4:4! D4:4!, E4:8!", ["go a-way"])
  expect tab.texts(css(".remark")) == ["The breath in bar 1 would break “a-way”."]
  expect tab.texts(css(".badge")) == ["Doesn’t fit"] and underlaid(tab, 0) == ""
  tab.type("Verse 1", "a-way now")
  expect underlaid(tab, 0) == "a1 way2 now3"
}

test "a verse that's too short says how many notes are left" {
  tab = open_song("C4:4 D4:4, E4:4 r:4 F4:4", ["go on"])
  expect tab.texts(css(".badge, .remark")) == ["Ends early", "2 notes have no words yet."]
}

test "verses are added and deleted, and each step can be undone" {
  tab = open_song(four_notes, ["one"])
  expect tab.is_disabled("Delete verse 1") and tab.is_disabled("Undo")
  tab.click("Add a verse")
  expect tab.is_focused("Verse 2")
  tab.type("Verse 2", "tw")
  tab.press("o")
  tab.click("Delete verse 1")
  expect tab.value("Verse 1") == "two"
  tab.click("Undo")
  tab.click("Undo")
  expect (tab.value("Verse 1"), tab.value("Verse 2")) == ("one", "")
  tab.click("Redo")
  tab.reload()
  expect tab.value("Verse 2") == "two"
}

test "verses are put in order from the keyboard" {
  tab = open_song(four_notes, ["one", "two"])
  tab.press("right")
  tab.focus(css(".cards li:first-child > button"))
  for key in ["space", "down", "space"] { tab.press(key) }
  expect tab.texts(css(".lyric")) == ["two", "one"]
  expect tab.has_text(css(".guide"), "C4, quarter")
}

test "undo can't erase another tab's work" {
  first = open_song(four_notes, ["one"])
  first.type("Title", "Mine")
  open_tab("/").type("Verse 1", "theirs")
  expect first.value("Verse 1") == "theirs" and first.is_disabled("Undo")
}

test "a saved song that's damaged is reported" {
  tab = open_stored("nonsense")
  expect tab.has_text(css(".alert"), "couldn’t be read")
}

const two_phrases = "C4:4! D4:4! E4:4! F4:4!, G4:4! F4:4! E4:4! D4:4!"

test "a dash that's typed with hyphens is shown, and doesn't move the breath" {
  (typed, middle) = each(
    ("I love you so -\nyou love me too", "so -4 you5"),
    ("I love you so --\nyou love me too", "so --4 you5"),
    ("I love you so\n- you love me too", "so4 - you5"),
  )
  expect underlaid(open_song(two_phrases, [typed]), 0) == "I1 love2 you3 {middle} love6 me7 too8"
}

test "a hyphen joins a word, unless it stands alone at either end of a line" {
  tab = open_song(two_phrases, [
    "I love you be-\nyond the deep sea",
    "I love you be - yond the deep sea",
    "A - maz - ing grace\nhow sweet the sound",
  ])
  expect tab.texts(css(".remark")) == List.filled(2, "The breath in bar 1 would break “be-yond”.")
  expect underlaid(tab, 2) == "A1 maz2 ing3 grace4 how5 sweet6 the7 sound8"
  expect tab.count(css(".verse-2 .hyphen")) == 2
}

test "an “&” that has no letters with it is sung, and other lone signs aren't" {
  (typed, count, shown) = each(
    ("bread & wine too", 4, "bread1 &2 wine3 too4"),
    ("bread ⁊ wine too", 4, "bread1 ⁊2 wine3 too4"),
    ("bread *&, wine too", 4, "bread1 &,2 wine3 too4"),
    ("bread + wine too", 3, "bread +1 wine2 too3"),
    ("R&B wine too", 3, "R&B1 wine2 too3"),
  )
  tab = open_song("C4:4! D4:4! E4:4! F4:4!", [typed])
  expect underlaid(tab, 0) == shown and tab.has_text(css(".tally"), "{count} syllables")
}

test "an “&” takes a star and a pin, and is named in what's said of it" {
  tab = open_song(four_notes, ["bread &, wine too"])
  tab.click("&,, verse 1")
  for key in ["p", "*"] { tab.press(key) }
  expect tab.value("Verse 1") == "bread *&, wine too"
  expect pinned(tab) == ["&,"]
  expect tab.texts(css(".remark")) == ["“&” is stressed, but falls on a weak beat in bar 1."]
}

test "a dash or an ellipsis between two words ends the first" {
  mark = each("—", "–", "…", "...")
  tab = open_song(four_notes, [""])
  tab.type("Verse 1", "*grace{mark}how *sweet it")
  expect underlaid(tab, 0) == "grace{mark}1 how2 sweet3 it4" and tab.count(css(".hyphen")) == 0
  expect tab.texts(css(".badge, .tally")) == ["Fits", "4 syllables"]
}

test "a breath can fall after a dash" {
  tab = open_song("C4:8 D4:8, E4:8 F4:8", ["*Come *home—*come *soon"])
  expect underlaid(tab, 0) == "Come1 home—2 come3 soon4" and tab.texts(css(".badge")) == ["Fits"]
}
