import test_tabs { BrowserTab, css, open_tab }
import ./fitting/rules { Pin, Place }
import ./helpers { four_notes, open_saved, open_song, saved_song }
import ./music/shorthand { notes }
import ./music/tune { Tune }
import ./songs/song { Song }
import ./songs/verse { Verse }
import ./state/commands

with test_tabs

test "the arrows on the tempo slider set the tempo, and leave the chosen note alone" {
  tab = open_song(four_notes, ["one"])
  tab.click(css("#note-1"))
  for key in ["up", "right"] { tab.press_in("Tempo", key) }
  expect saved_song(tab).tune.notes == notes(four_notes) and tab.value("Tempo") == "98"
}

test "Backspace in an open menu doesn't delete the chosen note" {
  tab = open_song(four_notes, ["one"])
  tab.click(css("#note-1"))
  tab.click("Songs")
  tab.press("backspace")
  expect saved_song(tab).tune.notes == notes(four_notes)
}

const fields: List<Text> = [
  "Verse to sing", "Tempo", "Title", "Credit", "Time", "Pickup", "Key", "Verse 1", "Refrain",
]

const menus: List<Text> = ["Songs", "Allow…"]

test "no shortcut changes the notes from inside a field or a menu" {
  set_time_limit(120s)
  control = each(fields + menus)
  tab = open_song(four_notes, ["one"], refrain: "hey")

  // A control that's added to the page has to be added to the lists above.
  expect tab.count(css("input:not([type=file]), select, textarea")) == fields.size
  expect tab.count(css("[aria-haspopup=menu]")) == menus.size

  tab.click(css("#note-1"))
  if menus.has(control) { tab.click(control) } else { tab.focus(control) }

  // Space and Escape would leave a menu.
  for command in commands.all.filter(it => it.keys != "space" and it.keys != "escape") {
    tab.press(command.keys.replace("mod", "ctrl"))
    expect saved_song(tab).tune.notes == notes(four_notes)
  }
}

fn expect_space_only_sings(tab: BrowserTab) {
  before = tab.stored(:unsent, "song")
  for _ in 0..2 {
    was_singing = tab.is_visible("Stop")
    tab.press("space")
    expect tab.is_visible("Stop") != was_singing and tab.stored(:unsent, "song") == before
    expect tab.count(css("dialog, [aria-expanded=true]")) == 0
  }
}

test "after a click on a button, Space starts and stops the singing, and doesn't press it again" {
  (clicked, note_count): (List<Text>, Int) = each(
    (["Delete the note"], 45),
    (["Add C4"], 47),
    (["Transpose up"], 46),
    (["Add C4", "Add C4", "Undo"], 47),
  )

  tab = open_tab("/")
  tab.click(css("#note-3"))
  for button in clicked { tab.click(button) }
  expect_space_only_sings(tab)
  expect tab.count(css(".note")) == note_count
}

test "if the verse doesn't fit, Space after a click does nothing" {
  tab = open_song(four_notes, ["la ".repeat(9)])
  tab.click(css("#note-1"))
  tab.click("Delete the note")
  before = saved_song(tab)
  tab.press("space")
  expect saved_song(tab) == before and before.tune.notes.size == 3 and tab.is_disabled("Sing along")
}

test "Space presses a button that Tab has reached, and types in a verse's box" {
  tab = open_song(four_notes, ["one"])
  tab.click(css("#note-1"))
  tab.click("Up a semitone")
  for _ in 0..3 { tab.press("tab") }
  expect tab.is_focused("Delete the note")
  tab.press("space")
  expect saved_song(tab).tune.notes == notes("C4:4 E4:4 F4:4")
  tab.click("Add a verse")
  tab.press("space")
  expect tab.value("Verse 2") == " " and tab.count(css(".ball")) == 0
}

test "Space sings after a click in a dialog or a menu that she opened by a click" {
  tab = open_song(four_notes, ["one"])
  tab.click(css("#note-1"))
  for button in each(["Help", "Close"], ["Songs", "Save to a file"]) { tab.click(button) }
  expect_space_only_sings(tab)
}

test "Space drops a verse that she picked up by a click and has moved by the arrows" {
  tab = open_song(four_notes, ["one", "two"])
  tab.click("Move one")
  for key in ["down", "space"] { tab.press(key) }
  expect saved_song(tab).verses.map(it => it.text) == ["two", "one"]
    and tab.is_visible("Sing along")
}

// Every button can be pressed here, and the first verse still fits afterward.
fn open_with_every_button() -> BrowserTab {
  pins: List<Pin> = [Pin { syllable: 1, place: Place { note: 0 } }]
  tab = open_saved(Song {
    tune: Tune { notes: notes("C4:4! D4:4!, E4:4 F4:4") },
    verses: [Verse { id: 1, text: "a-*way" }, Verse { id: 2, text: "go now", pins }],
  })

  for button in ["Transpose up", "Transpose up", "Undo"] { tab.click(button) }
  tab.click(css("#note-3"))
  tab
}

const syllable_tools: List<Text> = [
  "Pin it earlier", "Pin or unpin", "Pin it later", "Stressed", "Deselect",
]

// All but "Add a verse", which leaves her in a field, and the piano's keys, for which one stands.
const buttons: List<Text> = [
  "Sing along",
  "Undo",
  "Redo",
  "Songs",
  "Open a file",
  "Help",
  "Print sheet",
  "Transpose down",
  "Transpose up",
  "Length: sixteenth",
  "Length: eighth",
  "Length: quarter",
  "Length: half",
  "Length: whole",
  "Dotted",
  "Add a rest",
  "Up a step",
  "Down a step",
  "Up a semitone",
  "Down a semitone",
  "Insert a note before",
  "Delete the note",
  "Breath after",
  "Slur from the note before",
  "Allow…",
  "Leave out of the verse to sing",
  "Refrain for this phrase",
  "Add C4",
  "Move a-*way",
  "Move go now",
  "Delete verse 2",
  "“way” in “a-way” is stressed, but falls on a weak beat in bar 1.",
  "Remove the 1 pin in the way",
  "Remove pins",
]

test "whichever button she has clicked, Space sings and leaves the song alone" {
  set_time_limit(120s)
  button = each(buttons + syllable_tools)
  tab = open_with_every_button()

  // A button that's added to the page has to be added to the lists above. The other 31 are the rest
  // of the piano, "Add a verse" and "Delete verse 1".
  expect tab.count(css("button")) == buttons.size + 31
  if syllable_tools.has(button) {
    tab.click("way, verse 1")
    expect tab.count(css(".dock button")) == syllable_tools.size
  }

  tab.click(button)
  if tab.count(css("dialog, [aria-expanded=true]")) > 0 { tab.press("escape") }
  expect_space_only_sings(tab)
}

test "in an open menu or a dialog, Space presses what has the focus, even after a click" {
  tab = open_song(four_notes, ["one"])
  tab.click(css("#note-1"))
  tab.click("Allow…")
  tab.press_in("Dividing this note", "space")
  expect saved_song(tab).tune.notes == notes("C4:4 D4:4! E4:4 F4:4")
  tab.press("escape")
  tab.click("Help")
  tab.press_in("Close", "space")
  expect tab.count(css("dialog")) == 0 and tab.is_visible("Sing along")
}
