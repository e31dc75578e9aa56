import test_tabs { css }
import ./helpers { open_song, saved_song }
import ./music/shorthand { notes }
import ./state/commands

with test_tabs

const four_notes = "C4:4 D4:4 E4:4 F4:4"

test "the arrows on the tempo slider set the tempo, and leave the chosen note alone" {
  tab = open_song(four_notes, ["one"])
  tab.click(css("#note-1"))
  for key in ["up", "right"] { tab.press_in("Tempo", key) }
  expect saved_song(tab).tune.notes == notes(four_notes) and tab.value("Tempo") == "98"
}

test "Backspace in an open menu doesn't delete the chosen note" {
  tab = open_song(four_notes, ["one"])
  tab.click(css("#note-1"))
  tab.click("Songs")
  tab.press("backspace")
  expect saved_song(tab).tune.notes == notes(four_notes)
}

const fields: List<Text> = [
  "Verse to sing", "Tempo", "Title", "Credit", "Time", "Pickup", "Key", "Verse 1", "Refrain",
]

const menus: List<Text> = ["Songs", "Allow…"]

test "no shortcut changes the notes from inside a field or a menu" {
  set_time_limit(120s)
  control = each(fields + menus)
  tab = open_song(four_notes, ["one"], refrain: "hey")

  // A control that's added to the page has to be added to the lists above.
  expect tab.count(css("input:not([type=file]), select, textarea")) == fields.size
  expect tab.count(css("[aria-haspopup=menu]")) == menus.size

  tab.click(css("#note-1"))
  if menus.has(control) { tab.click(control) } else { tab.focus(control) }

  // Space and Escape would leave a menu.
  for command in commands.all.filter(it => it.keys != "space" and it.keys != "escape") {
    tab.press(command.keys.replace("mod", "ctrl"))
    expect saved_song(tab).tune.notes == notes(four_notes)
  }
}
