// The refrain's words, and what the cards say of each part.
import test_tabs { BrowserTab, css }
import ./helpers {
  four_bars, hey_ho, mark_refrain, open_hey_ho, open_song, said, saved_song, strict, underlaid,
}
import ./music/shorthand { notes }

with test_tabs

const second_verse = "red1 green2 blue3 white4 black9 brown10 yel11 low12"

fn expect_all_fit(tab: BrowserTab) {
  expect saved_song(tab).tune.notes == notes(strict(four_bars))
  expect tab.texts(css(".badge, .remark")) == ["Fits", "Fits", "Fits"]
  expect underlaid(tab, 0) == "one1 two2 three3 four4 five9 six10 sev11 en12"
  expect underlaid(tab, 1) == second_verse and tab.value("Refrain") == hey_ho
}

test "the refrain has one card, which can't be moved or deleted" {
  tab = open_hey_ho()
  expect_all_fit(tab)
  expect tab.count(css(".verse-card")) == 3 and tab.count(css(".cards .verse-card")) == 2
  expect tab.count(css(".verse-card.refrain button")) == 0
}

test "the refrain's card is shown while it has notes or words, or its box has the focus" {
  tab = open_song("C4:4, D4:4", ["one"])
  expect not tab.is_visible(css("#words-refrain"))
  mark_refrain(tab, 1)
  tab.type("Refrain", "hey")
  mark_refrain(tab, 1)
  tab.focus("Refrain")
  for key in ["ctrl+a", "delete", "a"] { tab.press(key) }
  expect tab.value("Refrain") == "a" and saved_song(tab).tune.notes.size == 2
  tab.press("backspace")
  tab.focus("Verse 1")
  expect not tab.is_visible(css("#words-refrain"))
}

fn expect_first_verse_alone(tab: BrowserTab, remarks: [Text]) {
  expect said(tab, ".verse-0") == remarks
  expect said(tab, ".refrain") == ["Fits"] and underlaid(tab, 1) == second_verse
}

test "a verse is judged on the verses' notes, and leaves the refrain and the other verse alone" {
  tab = open_hey_ho()
  tab.type("Verse 1", "la ".repeat(9))
  expect_first_verse_alone(tab, ["Doesn’t fit", "It has 1 syllable more than the tune can carry."])
  tab.type("Verse 1", "one two three four")
  expect_first_verse_alone(tab, ["Ends early", "4 notes have no words yet."])
  tab.type("Verse 1", "one two three sev-en five six eight")
  expect_first_verse_alone(tab, ["Doesn’t fit", "The breath in bar 1 would break “sev-en”."])
  tab.click(css("#note-3"))
  tab.click("Breath after")
  expect not saved_song(tab).tune.notes[3].has_breath
  expect_first_verse_alone(tab, ["Doesn’t fit", "The breath in bar 1 would break “sev-en”."])
}

test "the refrain is judged on its own notes, and leaves the verses alone" {
  tab = open_hey_ho()
  (typed, verdict, remark) = each(
    ("la la la la la la la la la", "Doesn’t fit", "It has 1 syllable too many for its notes."),
    ("la la la la la", "Ends early", "3 notes have no words yet."),
    ("la la la a-gain", "Doesn’t fit", "The breath in bar 2 would break “a-gain”."),
  )
  tab.type("Refrain", typed)
  expect said(tab, ".refrain") == [verdict, remark]
  expect said(tab, ":not(.refrain)") == ["Fits", "Fits"] and underlaid(tab, 1) == second_verse
}

test "a refrain whose notes are given back keeps its words, and says so" {
  tab = open_hey_ho()
  for note in [4, 12] { mark_refrain(tab, note) }
  expect underlaid(tab, 0) == "one1 two2 three3 four4 five5 six6 sev7 en8"
  expect said(tab, ".verse-0") == ["Ends early", "8 notes have no words yet."]
  expect tab.value("Refrain") == hey_ho
    and said(tab, ".refrain") == [
      "Has no notes",
      "The refrain has no notes. To give it a phrase, choose a note and press Refrain.",
    ]
  for _ in 0..2 { tab.click("Undo") }
  expect_all_fit(tab)
}

test "each part's stresses are judged by the whole tune's beats, on its own card" {
  tab = open_song(
    strict("C4 D4 E4, [F4 G4 A4], B4 C5"),
    ["*one and *two\n*riv-er"],
    refrain: "a-*way now",
  )
  expect tab.texts(css(".badge, .remark")) == ["Fits", "Fits"]
  tab.type("Refrain", "*o-ver now")
  remark = "“o” in “o-ver” is stressed, but falls on a weak beat in bar 1."
  expect said(tab, ".refrain") == ["1 misplaced stress", remark]
  expect said(tab, ".verse-0") == ["Fits"]
  tab.click(remark)
  tab.click("Stressed")
  expect tab.value("Refrain") == "o-ver now" and tab.value("Verse 1") == "*one and *two\n*riv-er"
}

test "Ctrl+Z in the refrain's box takes back a run of typing, and puts the caret there" {
  tab = open_song("C4:4, [D4:4]", ["one"], refrain: "ho")
  for key in ["end", "s"] { tab.press_in("Verse 1", key) }
  for key in ["home", "a", "b", "ctrl+z", "o"] { tab.press_in("Refrain", key) }
  expect tab.value("Refrain") == "oho" and tab.value("Verse 1") == "ones"
}
