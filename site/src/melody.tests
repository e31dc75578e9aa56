import test_tabs { BrowserTab, css }
import ./helpers { four_notes, open_song, underlaid }

with test_tabs

fn written(tab: BrowserTab) -> List<Text> {
  List.filled_by(
    tab.count(css(".note")),
    at => tab.attribute(css("#note-{at}"), "aria-label") else "",
  )
}

test "a tune is entered with the piano and the length buttons" {
  tab = open_song("", ["la"])
  expect tab.texts(css(".badge")) == ["Needs a tune"] and tab.is_disabled("Delete the note")
  for button in ["Length: half", "Add E4", "Add F♯4", "Dotted", "Add a rest", "Length: eighth"] {
    tab.click(button)
  }

  expect written(tab)
    == ["E4, half, in bar 1", "F♯4, dotted half, in bar 1", "Rest, eighth, in bar 2"]

  // The E is on the bottom line, and the F sharp is tied over the barline.
  expect tab.attribute(css(".staff > :nth-child(1 of .head) > g"), "transform")?.contains(" 72.0)")
    == true
  expect tab.attribute(css(".staff-line:first-child"), "d")?.starts_with("M0 72") == true
  expect tab.count(css(".head")) == 3
}

test "a tune is typed and corrected with the keys" {
  tab = open_song("", [""])
  for key in ["g", "b", "d", "2", "left", "up", "left", "a", "shift+down", "left", "backspace"] {
    tab.press(key)
  }

  expect written(tab) == ["G♯4, quarter, in bar 1", "C5, quarter, in bar 1", "D5, eighth, in bar 1"]
}

test "letters that are typed in a verse aren't notes" {
  tab = open_song("C4:4", [""])
  tab.click(css("#note-0"))
  for key in ["a", "backspace"] { tab.press_in("Verse 1", key) }
  expect written(tab) == ["C4, quarter, in bar 1"]
}

test "undoing the chosen note leaves nothing chosen" {
  tab = open_song("C4:4", [""])
  for key in ["d", "ctrl+z", "backspace", "up"] { tab.press(key) }
  expect written(tab) == ["C4, quarter, in bar 1"]
}

test "a new breath moves a word out of its way, as far as the notes allow" {
  tab = open_song("C4:4 D4:4 E4:8", ["go a-way"])
  expect underlaid(tab, 0) == "go1 a2 way3" and tab.count(css(".strong-beat")) == 2
  tab.click(css("#note-1"))
  tab.click("Breath after")
  expect underlaid(tab, 0) == "go1 a3 way+"
  tab.click(css("#note-2"))
  tab.click("Allow…")
  tab.click("Dividing this note")
  expect underlaid(tab, 0) == "go1 a+ way2"
}

test "a note can be made to carry a syllable on, or to take a new one" {
  tab = open_song(four_notes, ["one two three"])
  expect underlaid(tab, 0) == "one1 two2 three3"
  tab.click(css("#note-2"))
  tab.click("Slur from the note before")
  expect underlaid(tab, 0) == "one1 two2 three4"
  tab.click("Undo")
  tab.click(css("#note-3"))
  tab.click("Allow…")
  tab.press("down")
  tab.click("Stretching onto this note")
  expect underlaid(tab, 0) == "one1 two3 three4" and written(tab)[3] == "F4, quarter, in bar 1"
}

test "the time signature and the pickup decide which stresses are misplaced" {
  tab = open_song("C4:4! D4:4! E4:4! F4:4!", ["a-*way a-*gain"])
  expect tab.texts(css(".badge")) == ["2 misplaced stresses"]
  tab.type("Pickup", "1 quarter")
  expect tab.texts(css(".badge")) == ["Fits"]
  tab.type("Time", "3/4")
  expect tab.texts(css(".misplaced")) == ["gain"] and tab.texts(css(".meter")) == ["3", "4"]
}

test "a new key only respells the notes, and transposing moves them as far as they can go" {
  tab = open_song("F#4:4 B5:4", [""])
  tab.type("Key", "A♭ major / F minor")
  expect written(tab)[0] == "G♭4, quarter, in bar 1"
  tab.click("Transpose up")
  expect written(tab) == ["G4, quarter, in bar 1", "C6, quarter, in bar 1"]
  expect tab.texts(css(".settings option:checked"))[2] == "A major / F♯ minor"
  expect tab.is_disabled("Transpose up")
}

test "a forgotten first note is put in front of the tune" {
  tab = open_song("G4:4,", [""])
  for key in ["right", "i", "down"] { tab.press(key) }
  expect written(tab) == ["F4, quarter, in bar 1", "G4, quarter, in bar 1"]
  expect tab.count(css(".breath")) == 1
}
