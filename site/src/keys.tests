import test_tabs { BrowserTab, css, open_tab }
import ./helpers { open_song, saved_song }
import ./music/shorthand { notes }
import ./state/commands

with test_tabs

const four_notes = "C4:4 D4:4 E4:4 F4:4"

test "the arrows on the tempo slider set the tempo, and leave the chosen note alone" {
  tab = open_song(four_notes, ["one"])
  tab.click(css("#note-1"))
  for key in ["up", "right"] { tab.press_in("Tempo", key) }
  expect saved_song(tab).tune.notes == notes(four_notes) and tab.value("Tempo") == "98"
}

test "Backspace in an open menu doesn't delete the chosen note" {
  tab = open_song(four_notes, ["one"])
  tab.click(css("#note-1"))
  tab.click("Songs")
  tab.press("backspace")
  expect saved_song(tab).tune.notes == notes(four_notes)
}

const fields: List<Text> = [
  "Verse to sing", "Tempo", "Title", "Credit", "Time", "Pickup", "Key", "Verse 1", "Refrain",
]

const menus: List<Text> = ["Songs", "Allow…"]

test "no shortcut changes the notes from inside a field or a menu" {
  set_time_limit(120s)
  control = each(fields + menus)
  tab = open_song(four_notes, ["one"], refrain: "hey")

  // A control that's added to the page has to be added to the lists above.
  expect tab.count(css("input:not([type=file]), select, textarea")) == fields.size
  expect tab.count(css("[aria-haspopup=menu]")) == menus.size

  tab.click(css("#note-1"))
  if menus.has(control) { tab.click(control) } else { tab.focus(control) }

  // Space and Escape would leave a menu.
  for command in commands.all.filter(it => it.keys != "space" and it.keys != "escape") {
    tab.press(command.keys.replace("mod", "ctrl"))
    expect saved_song(tab).tune.notes == notes(four_notes)
  }
}

fn expect_space_only_sings(tab: BrowserTab) {
  before = tab.stored(:unsent, "song")
  for label in ["Stop", "Sing along"] {
    tab.press("space")
    expect tab.texts(css(".transport button")) == [label] and tab.stored(:unsent, "song") == before
  }
}

test "after a click on a button, Space starts and stops the singing, and doesn't press it again" {
  (buttons, note_count): (List<Text>, Int) = each(
    (["Delete the note"], 45),
    (["Add C4"], 47),
    (["Transpose up"], 46),
    (["Add C4", "Add C4", "Undo"], 47),
  )

  tab = open_tab("/")
  tab.click(css("#note-3"))
  for button in buttons { tab.click(button) }
  expect_space_only_sings(tab)
  expect tab.count(css(".note")) == note_count
}

test "if the verse doesn't fit, Space after a click does nothing" {
  tab = open_song(four_notes, ["la ".repeat(9)])
  tab.click(css("#note-1"))
  tab.click("Delete the note")
  before = tab.screen()
  tab.press("space")
  expect tab.screen() == before and tab.count(css(".note")) == 3 and tab.is_disabled("Sing along")
}

test "Space presses a button that Tab has reached, and types in a verse's box" {
  tab = open_song(four_notes, ["one"])
  tab.click(css("#note-1"))
  tab.click("Up a semitone")
  for _ in 0..3 { tab.press("tab") }
  expect tab.is_focused("Delete the note")
  tab.press("space")
  expect saved_song(tab).tune.notes == notes("C4:4 E4:4 F4:4")
  tab.click("Add a verse")
  tab.press("space")
  expect tab.value("Verse 2") == " " and tab.count(css(".ball")) == 0
}
