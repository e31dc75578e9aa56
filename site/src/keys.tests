import test_tabs { css }
import ./helpers { open_song, saved_song }
import ./music/shorthand { notes }

with test_tabs

const four_notes = "C4:4 D4:4 E4:4 F4:4"

test "the arrows on the tempo slider set the tempo, and leave the chosen note alone" {
  tab = open_song(four_notes, ["one"])
  tab.click(css("#note-1"))
  for key in ["up", "right"] { tab.press_in("Tempo", key) }
  expect saved_song(tab).tune.notes == notes(four_notes) and tab.value("Tempo") == "98"
}

test "Backspace in an open menu doesn't delete the chosen note" {
  tab = open_song(four_notes, ["one"])
  tab.click(css("#note-1"))
  tab.click("Songs")
  tab.press("backspace")
  expect saved_song(tab).tune.notes == notes(four_notes)
}
