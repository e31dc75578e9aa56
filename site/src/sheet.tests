import test_tabs { css }
import ./helpers { leave_out, open_o_come, open_song }

with test_tabs

test "the sheet has the verses that fit, aligned and with their pins kept" {
  tab = open_song("C4:4! D4:4! E4:8!", ["one two", "far too man-y", "a-way now", ""])
  tab.click("two, verse 1")
  tab.press("shift+left")
  tab.click("Print sheet")
  expect tab.texts(css(".printout .lyric")) == ["one", "two", "a", "way", "now"]
  expect tab.texts(css(".printout .verse-number")) == ["1.", "3."]
  expect tab.attribute(css(".printout .lyric", text: "two"), "x")
    == tab.attribute(css(".printout .lyric", text: "way"), "x")
  expect tab.texts(css(".alert"))
    == ["Verse 2 doesn’t fit the tune yet, so it’s left off the sheet."]
}

test "a verse that's unticked takes its small notes and their footnote off the sheet" {
  tab = open_song("C4:16", ["a-way", "go"])
  tab.click("Print sheet")
  expect tab.count(css(".printout .cue")) == 2 and tab.has_text(css(".printout"), "Small notes")
  tab.click(css(".options label:first-child input"))
  expect tab.texts(css(".printout .lyric")) == ["go"]
  expect tab.count(css(".printout .cue")) == 0 and not tab.has_text(css(".printout"), "Small notes")
}

test "large print takes more lines, and only the sheet reaches the paper" {
  tab = open_song("C4:4 ".repeat(20), ["la"])
  tab.click("Print sheet")
  expect tab.count(css(".printout .system")) == 1
  tab.click("Large print")
  tab.set_printing(true)
  expect tab.count(css(".printout .system")) == 2
  expect not tab.is_visible("Large print") and not tab.is_visible(css("#score"))
}

test "both sizes of sheet have a small rest and its footnote, unless its verse is unticked" {
  tab = open_o_come()
  leave_out(tab, 2, 0)
  tab.click("Print sheet")
  if each(false, true) { tab.click("Large print") }
  expect tab.count(css(".printout .small-rest.quarter")) == 1
    and tab.count(css(".printout .head")) == 6
  expect tab.has_text(
    css(".footnote"),
    "A small rest shows that its verse leaves out the note above it.",
  )
  tab.click(css(".options label:nth-child(2) input"))
  expect tab.count(css(".printout .small-rest")) == 0
    and not tab.has_text(css(".printout"), "small rest")
}
