// The piano from the keyboard, with no mouse and no Latin letters.
import test_tabs { BrowserTab, css, open_tab }
import ./helpers { open_song, saved_song }

with test_tabs

fn is_on_piano(tab: BrowserTab) -> Bool { tab.count(css(".piano :focus")) == 1 }

fn tab_to_piano(tab: BrowserTab) {
  for _ in 0..60 {
    if not is_on_piano(tab) { tab.press("tab") }
  }

  expect is_on_piano(tab) and tab.count(css(".piano :focus-visible")) == 1
}

fn pitches(tab: BrowserTab) -> List<Int> {
  saved_song(tab).tune.notes.filter_map(note => note.pitch).map(pitch => Int(pitch))
}

test "the piano is one stop for Tab, where the arrows pick a key and Enter adds it" {
  tab = open_tab("/")
  for button in ["Songs", "New song"] { tab.click(button) }
  tab_to_piano(tab)
  expect tab.is_focused("Add C4")
  for key in ["enter", "right", "right", "enter"] { tab.press(key) }
  expect pitches(tab) == [60, 62] and tab.is_focused("Add D4")
  tab.press("tab")
  expect not is_on_piano(tab)
  tab.press("shift+tab")
  expect tab.is_focused("Add D4")
  tab.press("shift+tab")
  expect not is_on_piano(tab)
}

test "the arrows stop at the ends of the piano, and leave the chosen note alone" {
  (key, end) = each(("left", "Add G3"), ("right", "Add C6"))
  tab = open_song("C4:4 D4:4 E4:4", [""])
  tab.click(css("#note-1"))
  tab_to_piano(tab)
  for _ in 0..26 { tab.press(key) }
  expect tab.is_focused(end) and tab.has_text(css(".guide"), "D4, quarter")
}

test "after a click on the piano, the arrows move the choice in the score" {
  tab = open_song("C4:4 D4:4", [""])
  tab.click("Add A4")
  tab.press("left")
  expect tab.has_text(css(".guide"), "D4, quarter") and tab.is_focused("Add A4")
  tab.press("enter")
  tab.press("left")
  expect pitches(tab) == [60, 62, 69, 69] and tab.has_text(css(".guide"), "D4, quarter")
}
