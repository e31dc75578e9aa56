import test_tabs
import ./helpers { open_song }

with test_tabs

const four_notes = "C4:4 D4:4 E4:4 F4:4"

test "Undo brings back a verse that was wiped just after it was typed" {
  tab = open_song(four_notes, [""])
  tab.type("Verse 1", "one two three")
  for key in ["ctrl+a", "x"] { tab.press(key) }
  tab.click("Undo")
  expect tab.value("Verse 1") == "one two three"
}
