import test_tabs { css, open_tab }
import ./helpers { open_song, underlaid }

with test_tabs

test "a sample is replaced at once, but her own work only if she agrees" {
  tab = open_tab("/")
  for button in ["Songs", "New song", "Add C4", "Songs", "Amazing Grace", "Cancel"] {
    tab.click(button)
  }

  expect tab.count(css(".note")) == 1
  for button in ["Songs", "Amazing Grace", "Replace"] { tab.click(button) }
  expect tab.value("Title") == "Amazing Grace"
  tab.click("Undo")
  expect tab.count(css(".note")) == 1
}

test "a song is saved to a file, and opens in another browser with its pins" {
  tab = open_song("C4:4 D4:4", ["one two"])
  tab.click("two, verse 1")
  for button in ["Pin it earlier", "Songs", "Save to a file"] { tab.click(button) }
  other = open_tab("/", browser: "friend")
  other.add_file("Song.json", "application/json", tab.downloads()[0].body)
  other.type(css("input[type=file]"), "Song.json")
  expect underlaid(other, 0) == "one1 two+"
}

test "a file that isn't a song is refused" {
  tab = open_tab("/")
  text = each("hello", "\{}", `{"verses":[]}`, `{"verses":[{"id":1}],"tune":{"tempo":0}}`)
  tab.add_file("odd.json", "application/json", text.bytes)
  tab.type(css("input[type=file]"), "odd.json")
  expect tab.has_text(css(".toast"), "isn’t a song") and tab.value("Title") == "Silent Night"
}

test "a file with values that the page never writes can be worked on like any other" {
  (most, least, furthest) = (Int.max_value(), Int.min_value(), Size.largest())
  pins = [
    `{"syllable":0,"place":{"note":0},"letter":FAR,"last_letter":0}`,
    `{"syllable":0,"place":{"note":1}}`,
    `{"syllable":1,"place":{"note":FAR}}`,
    `{"syllable":FAR,"place":{"note":1}}`,
  ]
  text = `{"tune":{"notes":[NOTE,NOTE],"pickup":23},"verses":[{"id":MOST,"text":"one\r\ntwo","pins":[PINS]},{"id":LEAST}]}`
    .replace("NOTE", `{"pitch":60,"length":"quarter"}`)
    .replace("PINS", pins.join(","))
    .replace("FAR", "{furthest}")
    .replace("MOST", "{most}")
    .replace("LEAST", "{least}")
  tab = open_tab("/")
  tab.add_file("odd.json", "application/json", text.bytes)
  tab.type(css("input[type=file]"), "odd.json")
  tab.click("Add a verse")
  expect tab.count(css("textarea")) == 3
  expect underlaid(tab, 0) == "one1 two2" and tab.texts(css(".syllable:has(.pin)")) == ["one"]
  tab.click(css("#note-0"))
  tab.press("i")
  for key in ["ctrl+home", "a", "space"] { tab.press_in("Verse 1", key) }
  tab.click("Delete verse 2")
  tab.reload()

  // The pickup is cut to 7 ticks, so the second note is tied over the barline and has two heads.
  expect underlaid(tab, 0) == "a1 one2 two4" and tab.texts(css(".syllable:has(.pin)")) == ["one"]
  expect tab.count(css("textarea")) == 2
}
