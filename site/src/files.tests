import json
import test_tabs { BrowserTab, TestFile, css, open_tab }
import ./helpers {
  leave_out, lit_in_turn, open_hey_ho, open_o_come, open_song, open_stored, pinned,
  refrain_underlaid, saved_song, underlaid,
}

with test_tabs

// The browser isn't the one that `open_song` uses, so it has no song of hers to replace.
fn open_file(body: [u8], browser: Str = "friend") -> BrowserTab {
  tab = open_tab("/", browser: browser)
  tab.add_file("Song.json", "application/json", body)
  tab.type(css("input[type=file]"), "Song.json")
  tab
}

// The test runs twice, with the text in a file and in the browser's storage.
fn open_each_way(text: Str) -> BrowserTab {
  if each(false, true) { open_file(text.bytes, browser: "hers") } else { open_stored(text) }
}

fn save_to_file(tab: BrowserTab) -> TestFile {
  for button in ["Songs", "Save to a file"] { tab.click(button) }
  tab.downloads()[0]
}

test "a sample is replaced at once, but her own work only if she agrees" {
  tab = open_tab("/")
  for button in ["Songs", "New song", "Add C4", "Songs", "Amazing Grace", "Cancel"] {
    tab.click(button)
  }

  expect tab.count(css(".note")) == 1
  for button in ["Songs", "Amazing Grace", "Replace"] { tab.click(button) }
  expect tab.value("Title") == "Amazing Grace"
  tab.click("Undo")
  expect tab.count(css(".note")) == 1
}

test "a song is saved to a file, and opens in another browser with its pins" {
  tab = open_song("C4:4 D4:4", ["one two"])
  tab.click("two, verse 1")
  tab.click("Pin it earlier")
  other = open_file(save_to_file(tab).body)
  expect underlaid(other, 0) == "one1 two+"
}

test "a saved file is named after the song's title, if it has one" {
  (title, name) = each((" Suo Gân ", "Suo Gân.json"), ("", "Song.json"))
  tab = open_tab("/")
  tab.type("Title", title)
  expect save_to_file(tab).name == name
}

test "a file that isn't a song is refused" {
  text = each("hello", "\{}", `{"verses":[]}`, `{"verses":[{"id":1}],"tune":{"tempo":0}}`)
  tab = open_file(text.bytes)
  expect tab.has_text(css(".toast"), "isn’t a song") and tab.value("Title") == "Silent Night"
}

test "a file with values that the page never writes can be worked on like any other" {
  (most, least, furthest) = (Int.max_value(), Int.min_value(), Size.largest())
  pins = [
    `{"syllable":0,"place":{"note":0},"letter":FAR,"last_letter":0}`,
    `{"syllable":0,"place":{"note":1}}`,
    `{"syllable":1,"place":{"note":FAR}}`,
    `{"syllable":FAR,"place":{"note":1}}`,
  ]
  text = `{"tune":{"notes":[NOTE,NOTE],"pickup":23},"verses":[{"id":MOST,"text":"one\r\ntwo","pins":[PINS]},{"id":LEAST}]}`
    .replace("NOTE", `{"pitch":60,"length":"quarter"}`)
    .replace("PINS", pins.join(","))
    .replace("FAR", "{furthest}")
    .replace("MOST", "{most}")
    .replace("LEAST", "{least}")
  tab = open_file(text.bytes)
  tab.click("Add a verse")
  expect tab.count(css("textarea")) == 3
  expect underlaid(tab, 0) == "one1 two2" and pinned(tab) == ["one"]
  tab.click(css("#note-0"))
  tab.press("i")
  for key in ["ctrl+home", "a", "space"] { tab.press_in("Verse 1", key) }
  tab.click("Delete verse 2")
  tab.reload()

  // The pickup is cut to 7 ticks, so the second note is tied over the barline and has two heads.
  expect underlaid(tab, 0) == "a1 one2 two4" and pinned(tab) == ["one"]
  expect tab.count(css("textarea")) == 2
}

// This is what the page saved when it didn't sing "&", with "wine" pinned to E4.
const bread_and_wine = `{"title":"","credit":"","tune":{"notes":[NOTES],"meter":"four_four","pickup":0,"key":0,"tempo":96},"verses":[{"id":1,"text":"bread & wine too","pins":[{"syllable":1,"place":{"note":2,"is_second":false},"letter":0}]}]}`.replace(
  "NOTES",
  [60, 62, 64, 65].map(pitch => saved_note.replace("PITCH", "{pitch}")).join(","),
)

const saved_note =
  `{"pitch":PITCH,"length":"quarter","has_breath":false,"may_divide":false,"stretch":"allowed"}`

fn expect_pin_on_wine(tab: BrowserTab) {
  expect underlaid(tab, 0) == "bread1 &2 wine3 too4"
  expect pinned(tab) == ["wine"]
}

test "a pin that was saved before “&” was sung stays on its syllable, through any saves" {
  tab = open_each_way(bread_and_wine)
  expect_pin_on_wine(tab)
  for title in ["Bread", "Wine"] {
    tab.type("Title", title)
    tab.reload()
    expect_pin_on_wine(tab)
  }

  other = open_file(save_to_file(tab).body)
  expect_pin_on_wine(other)
  other.reload()
  expect_pin_on_wine(other)
}

test "a refrain and its pin are still there after a reload, and in a file" {
  set_time_limit(120s)
  first = open_hey_ho()
  first.click("sing, refrain")
  first.click("Pin or unpin")
  file = save_to_file(first)
  tab = if each(false, true) { open_file(file.body) } else { open_tab("/") }
  tab.reload()
  expect saved_song(tab) == saved_song(first) and pinned(tab) == ["sing"]
  expect tab.texts(css(".badge, .passage")) == ["Refrain", "Refrain", "Fits", "Fits", "Fits"]
  expect refrain_underlaid(tab) == "hey5 ho6 hey7 ho8 sing13 it14 a15 gain16"
  tab.type("Verse to sing", "verse 2")
  expect lit_in_turn(tab, 16)
    == "red green blue white hey ho hey ho black brown yel low sing it a gain"
}

// This is what the page saved before it had refrains. It showed "one1 two3 three4".
const before_refrains = `{"title":"","credit":"","tune":{"notes":[{"pitch":60,"length":"quarter","has_breath":false,"may_divide":true,"stretch":"allowed"},{"pitch":62,"length":"quarter","has_breath":true,"may_divide":true,"stretch":"allowed"},{"pitch":64,"length":"quarter","has_breath":false,"may_divide":true,"stretch":"allowed"},{"pitch":65,"length":"quarter","has_breath":false,"may_divide":true,"stretch":"allowed"}],"meter":"four_four","pickup":0,"key":0,"tempo":96},"verses":[{"stet_version":2,"id":1,"text":"one two three","pins":[{"syllable":1,"place":{"note":2,"is_second":false},"letter":0}]}]}`

test "a song from before refrains opens with the same fit and pin, and no refrain" {
  tab = open_each_way(before_refrains)
  expect underlaid(tab, 0) == "one1 two3 three4" and pinned(tab) == ["two"]
  expect tab.count(css(".verse-card")) == 1 and tab.count(css(".passage, .refrain-row")) == 0
}

test "a note is still left out of its own verse after a reload, and in a file" {
  first = open_o_come()
  leave_out(first, 2, 0)
  file = save_to_file(first)
  tab = if each(false, true) { open_file(file.body) } else { first }
  tab.reload()
  expect tab.texts(css(".tally")) == ["6 syllables", "5 syllables · 1 note left out"]
  expect underlaid(tab, 0) == "O1 come,2 all3 ye4 faith5 ful6"
  expect underlaid(tab, 1) == "Sing,2 choirs3 of4 an5 gels6"
}

// This is what the page saved before notes could be left out. It showed "one1 two3" and "hey4 ho6".
const before_leaving_out = `{"title":"","credit":"","tune":{"notes":[{"pitch":60,"length":"quarter","has_breath":false,"may_divide":false,"stretch":"allowed","is_refrain":false},{"pitch":62,"length":"quarter","has_breath":false,"may_divide":false,"stretch":"allowed","is_refrain":false},{"pitch":64,"length":"quarter","has_breath":true,"may_divide":false,"stretch":"allowed","is_refrain":false},{"pitch":65,"length":"quarter","has_breath":false,"may_divide":false,"stretch":"allowed","is_refrain":true},{"pitch":67,"length":"quarter","has_breath":false,"may_divide":false,"stretch":"allowed","is_refrain":true},{"pitch":69,"length":"quarter","has_breath":false,"may_divide":false,"stretch":"allowed","is_refrain":true}],"meter":"four_four","pickup":0,"key":0,"tempo":96},"verses":[{"stet_version":2,"id":1,"text":"one two","pins":[{"syllable":1,"place":{"note":2,"is_second":false},"letter":0}]}],"refrain":{"stet_version":2,"id":0,"text":"hey ho","pins":[{"syllable":1,"place":{"note":5,"is_second":false},"letter":0}]}}`

test "an older song with pins and a refrain opens with the same fits, and nothing left out" {
  tab = open_each_way(before_leaving_out)
  expect underlaid(tab, 0) == "one1 two3" and refrain_underlaid(tab) == "hey4 ho6"
  expect tab.texts(css(".tally")) == List.filled(2, "2 syllables · 1 stretched · 1 pin")
  expect pinned(tab) == ["two", "ho"] and tab.count(css(".small-rest")) == 0
}

// This is what the page saved when "grace—how" was one syllable, pinned to C4, with "it" on G4.
const grace_how = `{"stet_version":2,"id":1,"text":"grace—how sweet it","pins":[{"syllable":0,"place":{"note":0,"is_second":false},"letter":0},{"syllable":2,"place":{"note":4,"is_second":false},"letter":0}],"left_out":[5]}`

fn six_notes(is_refrain: Bool) -> Text {
  notes = [60, 62, 64, 65, 67, 69].map(
    pitch => json.fill(`{"pitch":?,"length":"quarter","is_refrain":?}`, pitch, is_refrain)
  )
  `{"notes":[NOTES]}`.replace("NOTES", notes.join(","))
}

test "a song from before a dash ended a word keeps its pins and choices, through any saves" {
  saved =
    `{"tune":TUNE,"verses":[WORDS]}`.replace("TUNE", six_notes(false)).replace("WORDS", grace_how)
  first = open_each_way(saved)
  second = open_file(save_to_file(first).body)
  second.reload()
  for tab in [first, second] {
    expect tab.value("Verse 1") == "grace—how sweet it" and pinned(tab) == ["grace—", "it"]
    expect underlaid(tab, 0) == "grace—1 how2 sweet3 it5"
    expect tab.texts(css(".tally")) == ["4 syllables · 1 stretched · 1 note left out · 2 pins"]
  }
}

test "a refrain keeps its pins from before a dash ended a word, or before “&” was sung" {
  saved = `{"tune":TUNE,"verses":[{"id":1}],"refrain":WORDS}`
    .replace("TUNE", six_notes(true))
    .replace("WORDS", grace_how)
  older = saved.replace(`"stet_version":2,`, "").replace("how sweet", "how & sweet")
  tab = open_stored(each(saved, older))
  expect pinned(tab) == ["grace—", "it"]
  expect refrain_underlaid(tab).starts_with("grace—1") and refrain_underlaid(tab).ends_with("it5")
}

fn expect_rescued(tab: BrowserTab, text: Str) {
  expect tab.has_text(css(".alert"), "An edit will replace it")
  tab.click("Download the saved text")
  expect tab.downloads().last()?.body == text.bytes
  expect tab.stored(:unsent, "song") == text and tab.count(css(".alert")) == 1
}

const cut_off = `{"title":"My work","verses":[{"id":1,"text":"precious"`

test "a saved song that can't be read can be downloaded, until an edit replaces it" {
  tab = open_stored(cut_off)
  expect tab.value("Title") == "Silent Night"
  expect_rescued(tab, cut_off)
  tab.type("Title", "Mine")
  expect tab.count(css(".alert")) == 0
}

test "any saved text that can't be read is downloaded byte for byte" (
  before: Text,
  cut: u8,
  after: Text,
) {
  set_time_limit(120s)
  text = "{before}{bread_and_wine.first_bytes(cut)}{after}"
  expect_rescued(open_stored(text), text)
}

test "saved text that's odd, or that's JSON but not a song, is downloaded byte for byte" {
  text = each(
    "",
    "\u{feff} a\r\nb\r\u{0}星🎵\n",
    `{ "verses": [] }`,
    `{"verses":[{"stet_version":4,"id":1}]}`,
  )
  expect_rescued(open_stored(text), text)
}

test "looking and listening leave an unreadable song stored, and its newest text is downloaded" {
  tab = open_stored("older")
  tab.store(:unsent, "song", cut_off)
  tab.click(css("#note-1"))
  for button in ["Sing along", "Stop", "Print sheet", "Close"] { tab.click(button) }
  tab.focus("Verse 1")
  expect_rescued(tab, cut_off)
}
