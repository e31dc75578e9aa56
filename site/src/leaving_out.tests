// Leaving a note out of one verse, and what the cards and the score show of it.
import test_tabs { BrowserTab, css }
import ./helpers {
  drop_on, four_notes, leave_out, leave_out_button, mark_refrain, open_o_come, open_saved,
  open_song, pinned, quarters, refrain_underlaid, said, saved_song, strict, underlaid,
}

with test_tabs

fn tallies(tab: BrowserTab) -> List<Text> { tab.texts(css(".tally")) }

fn is_on(tab: BrowserTab) -> Bool { tab.attribute(leave_out_button, "aria-pressed") == "true" }

// All that's shown of a verse's fit.
fn fit_of(tab: BrowserTab, row: Int) -> List<Text> {
  [underlaid(tab, row), tallies(tab)[row]] + said(tab, ".verse-{row}")
}

// The score's only small rest is this one, and it's under this head.
fn expect_one_rest(tab: BrowserTab, selector: Str, head: Int) {
  expect tab.count(css(".small-rest")) == 1
  (rest, note) = (tab.bounding_box(css(selector)), tab.bounding_boxes(css(".head"))[head])
  expect note.x < rest.x + rest.width / 2.0 < note.x + note.width and rest.y > note.y + note.height
}

test "leaving the pickup out cures a misplaced stress, in that verse alone" {
  tab = open_o_come()
  (first, second) = (fit_of(tab, 0), fit_of(tab, 1))
  expect said(tab, ".verse-1")[0] == "1 misplaced stress" and tab.is_disabled(leave_out_button)
  leave_out(tab, 2, 0)
  expect fit_of(tab, 1) == ["Sing,2 choirs3 of4 an5 gels6", "5 syllables · 1 note left out", "Fits"]
  expect fit_of(tab, 0) == first and is_on(tab)
  expect_one_rest(tab, ".verse-1 .small-rest.quarter", 0)
  tab.type("Verse to sing", "verse 1")
  expect not is_on(tab)
  tab.type("Verse to sing", "verse 2")
  tab.click(each(leave_out_button, "Undo"))
  expect fit_of(tab, 1) == second and not is_on(tab) and tab.count(css(".small-rest")) == 0
}

test "L leaves a note out or gives it back, and each press is one step of Undo" {
  tab = open_song(strict("C4 D4 E4"), ["one"])
  tab.click(css("#note-0"))
  for key in ["l", "right", "l", "l"] { tab.press(key) }
  for expected in ["one2", "one3", "one2"] {
    expect underlaid(tab, 0) == expected
    tab.click("Undo")
  }

  expect underlaid(tab, 0) == "one1" and tab.is_disabled("Undo")
}

test "neither a rest nor a note of the refrain can be left out" {
  tab = open_song("C4:4 r:4 [D4:4]", ["one"], refrain: "hey")
  tab.click(css("#note-{each(1, 2)}"))
  tab.press("l")
  expect tab.is_disabled(leave_out_button) and tab.is_disabled("Undo")
}

fn open_three_and_four_words() -> BrowserTab {
  open_song(strict("C4 D4 E4 F4"), ["one two three", "red green blue white"])
}

test "a note that's left out isn't short of words, and can't carry any" {
  tab = open_three_and_four_words()
  expect said(tab, ".verse-0") == ["Ends early", "1 note has no words yet."]
  leave_out(tab, 1, 1)
  fitted: List<Text> = ["one1 two3 three4", "3 syllables · 1 note left out", "Fits"]
  expect fit_of(tab, 0) == fitted
  leave_out(tab, 2, 1)
  expect said(tab, ".verse-1") == ["Doesn’t fit", "It has 1 syllable more than the tune can carry."]
  expect fit_of(tab, 0) == fitted and tallies(tab)[1] == "4 syllables · 1 note left out"
  expect_one_rest(tab, ".verse-0 .small-rest.quarter", 1)
}

test "a verse divides the notes that it has left, and may leave out every one" {
  tab = open_song(quarters("C4 D4"), ["one two"])
  leave_out(tab, 1, 0)
  expect fit_of(tab, 0) == ["one2 two+", "2 syllables · 1 note divided · 1 note left out", "Fits"]
  leave_out(tab, 1, 1)
  expect said(tab, ".verse-0")
    == ["Doesn’t fit", "It has 2 syllables more than the tune can carry."]
  expect tallies(tab) == ["2 syllables · 2 notes left out"]
}

test "the word that would be broken by a note that's left out is named" {
  tab = open_song(strict("C4 D4 E4"), ["a-way"])
  leave_out(tab, 1, 1)
  expect said(tab, ".verse-0")
    == ["Doesn’t fit", "The note that’s left out in bar 1 would break “a-way”."]
}

// The pitches that each verse leaves out.
fn left_out(tab: BrowserTab) -> List<List<Int?>> {
  song = saved_song(tab)
  song.verses.map(verse => verse.left_out.map(at => song.tune.notes[at].pitch.map(it => Int(it))))
}

fn open_without_d4() -> BrowserTab {
  tab = open_three_and_four_words()
  leave_out(tab, 1, 1)
  tab
}

test "a note stays left out when another is inserted before it" {
  tab = open_without_d4()
  tab.click(css("#note-0"))
  tab.click("Insert a note before")
  expect left_out(tab) == [[62], []] and tallies(tab)[0].ends_with("1 note left out")
}

test "a note stays left out when its verse is retyped" {
  tab = open_without_d4()
  tab.type("Verse 1", "four five six")
  expect left_out(tab) == [[62], []] and underlaid(tab, 0) == "four1 five3 six4"
}

test "a note stays left out of the same verse when that's moved" {
  tab = open_without_d4()
  tab.focus("Move one two three")
  for key in ["space", "down", "space"] { tab.press(key) }
  expect left_out(tab) == [[], [62]] and underlaid(tab, 1) == "one1 two3 three4"
}

test "a small rest follows the length of the note that's left out" {
  tab = open_without_d4()
  tab.click("Length: half")
  expect_one_rest(tab, ".verse-0 .small-rest.half", 1)
}

test "the choice to leave a note out goes with the note or the verse, and Undo brings both back" {
  tab = open_without_d4()
  for button in each(["Delete the note", "Add a verse"], ["Delete verse 1", "Add a verse"]) {
    tab.click(button)
  }

  expect left_out(tab).all(it => it.is_empty()) and not tab.has_text(css(".verses"), "left out")
  for _ in 0..2 { tab.click("Undo") }
  expect left_out(tab) == [[62], []] and underlaid(tab, 0) == "one1 two3 three4"
}

test "the choice to leave a note out is set aside for as long as the note is the refrain's" {
  tab = open_song(strict("C4, D4 E4"), ["one"], refrain: "hey ho")
  leave_out(tab, 1, 1)
  mark_refrain(tab, 1)
  expect refrain_underlaid(tab) == "hey2 ho3" and tallies(tab) == ["2 syllables", "1 syllable"]
  expect not is_on(tab) and tab.count(css(".small-rest")) == 0
  mark_refrain(tab, 1)
  expect is_on(tab) and tallies(tab)[1] == "1 syllable · 1 note left out"
}

test "a drag to a note that's left out is refused, in that verse alone" {
  tab = open_song(four_notes, ["one two", "red blue"])
  leave_out(tab, 1, 2)
  before = saved_song(tab)
  drop_on(tab, "0-1", 2)
  expect tab.has_text(css(".toast"), "It can’t go there. That note is left out of this verse.")
  expect saved_song(tab) == before
  drop_on(tab, "1-1", 2)
  expect pinned(tab) == ["blue"] and underlaid(tab, 1) == "red1 blue3"
}

test "a nudge passes over a note that's left out, and stops before one at the end" {
  tab = open_song(quarters("C4 D4 E4 F4 G4", limits: "!"), ["one two"])
  for note in [2, 4] { leave_out(tab, 1, note) }
  drop_on(tab, "0-1", 1)
  for _ in 0..2 { tab.click("Pin it later") }
  expect underlaid(tab, 0) == "one1 two4" and pinned(tab) == ["two"]
  expect tab.has_text(css(".toast"), "There are no more notes for this verse that way.")
}

test "neither the tally nor a nudge speaks of a note that was left out and is now the refrain's" {
  tab = open_song(quarters("C4 D4, E4 F4", limits: "!"), ["one two"], refrain: "hey ho")
  leave_out(tab, 1, 3)
  mark_refrain(tab, 3)
  expect tab.texts(css(".verse-0 .tally")) == ["2 syllables"]
  tab.click("two, verse 1")
  tab.click("Pin it later")
  expect tab.has_text(css(".toast"), "There are no more notes for the verses that way.")
}

test "a rest that a hand-written file leaves out isn't counted, but refuses a drag" {
  var song = saved_song(open_song("C4:4! D4:4! r:4 E4:4!", ["one two"]))
  song.verses[0].toggle_note(2)
  tab = open_saved(song)
  expect not tab.has_text(css(".tally"), "left out") and tab.count(css(".small-rest")) == 0
  drop_on(tab, "0-1", 2)
  expect tab.has_text(css(".toast"), "It can’t go there. The pins would leave some notes")
  expect saved_song(tab) == song
}

test "a pin on a note that's then left out blocks its verse, until one of them goes" {
  tab = open_song(strict("C4 D4 E4"), ["one two"])
  drop_on(tab, "0-1", 1)
  leave_out(tab, 1, 1)
  expect said(tab, ".verse-0")
    == ["Doesn’t fit", "“two” is pinned to a note that is left out of this verse."]
  expect tallies(tab) == ["2 syllables · 1 note left out · 1 pin"]
  if each(true, false) {
    tab.click(leave_out_button)
    expect underlaid(tab, 0) == "one1 two2" and pinned(tab) == ["two"]
  } else {
    tab.click("Remove the 1 pin in the way")
    expect underlaid(tab, 0) == "one1 two3" and pinned(tab) == []
  }
}
