// Pins in a song that has a refrain.
import test_tabs { BrowserTab, css }
import ./helpers {
  drop_on, mark_refrain, open_song, pinned, quarters, refrain_underlaid, said, saved_song,
  underlaid,
}

with test_tabs

// "two" is pinned to E4.
fn open_around_hey() -> BrowserTab {
  tab = open_song(quarters("C4 D4 E4, [F4], G4 A4", limits: "!"), ["one two three"], refrain: "hey")
  drop_on(tab, "0-1", 2)
  expect pinned(tab) == ["two"] and underlaid(tab, 0) == "one1 two3 three5"
  tab
}

test "a drag to the other part's note is refused, and changes nothing" {
  (syllable, note, owner) = each(("0-1", 3, "the refrain"), ("refrain-0", 4, "the verses"))
  tab = open_around_hey()
  before = saved_song(tab)
  drop_on(tab, syllable, note)
  expect tab.has_text(css(".toast"), "It can’t go there. That note belongs to {owner}.")
  expect saved_song(tab) == before
}

test "a drag to the other part's slurred note is refused, though one of its own part is next to it" {
  tab = open_song("C4:4 [D4:8 E4:1~] F4:4", ["one two"], refrain: "hey")
  drop_on(tab, "0-1", 2)
  expect tab.has_text(css(".toast"), "That note belongs to the refrain.") and pinned(tab) == []
}

test "a nudge passes over the other part, and stops at the end of its own" {
  tab = open_around_hey()
  tab.click("Pin it later")
  expect underlaid(tab, 0) == "one1 two5 three6" and pinned(tab) == ["two"]
  (line, heads) = (tab.bounding_box(css(".extender")), tab.bounding_boxes(css(".head")))
  expect heads[2].x < line.x + line.width < heads[3].x
  tab.click("hey, refrain")
  tab.click("Pin it later")
  expect tab.has_text(css(".toast"), "There are no more notes for the refrain that way.")
}

test "a pin whose note changes part blocks its words, until it's removed or the note comes back" {
  tab = open_around_hey()
  tab.click("Pin it later")
  mark_refrain(tab, 4)
  expect said(tab, ".verse-0")
    == ["Doesn’t fit", "“two” is pinned to a note that belongs to the refrain."]
  expect tab.texts(css(".verse-0 .tally")) == ["3 syllables · 1 pin"]
  if each(true, false) {
    mark_refrain(tab, 5)
    expect underlaid(tab, 0) == "one1 two5 three6" and pinned(tab) == ["two"]
  } else {
    tab.click("Remove the 1 pin in the way")
    expect underlaid(tab, 0) == "one1 two2 three3" and pinned(tab) == []
  }
}

test "a pin whose note is given to the verses blocks the refrain, until it's removed" {
  tab = open_song(quarters("[C4 D4], [E4], F4"), ["one"], refrain: "hey ho")
  drop_on(tab, "refrain-1", 2)
  mark_refrain(tab, 2)
  expect said(tab, ".refrain")
    == ["Doesn’t fit", "“ho” is pinned to a note that belongs to the verses."]
  tab.click(each("Remove the 1 pin in the way", "Remove pins"))
  expect refrain_underlaid(tab) == "hey1 ho2" and pinned(tab) == []
}

// "ho" is pinned to G4.
fn open_pinned_refrain() -> BrowserTab {
  tab = open_song(quarters("C4 D4, [E4 F4 G4]"), ["one two"], refrain: "hey ho")
  drop_on(tab, "refrain-1", 4)
  expect_ho_on_g(tab)
  tab
}

fn expect_ho_on_g(tab: BrowserTab) {
  song = saved_song(tab)
  expect song.refrain.pins.map(pin => song.tune.notes[pin.place.note].pitch) == [67]
  expect pinned(tab) == ["ho"] and refrain_underlaid(tab).ends_with("ho{song.tune.notes.size}")
}

test "the refrain's pin follows edits of the notes" {
  set_time_limit(120s)
  (note, key) = each((0, "i"), (3, "a"), (2, "i"), (1, "backspace"))
  tab = open_pinned_refrain()
  tab.click(css("#note-{note}"))
  tab.press(key)
  expect_ho_on_g(tab)
  expect tab.count(css(".breath")) == 1 and tab.count(css(".toast")) == 0
}

test "the refrain's pin follows edits of its words, and goes with its syllable" {
  tab = open_pinned_refrain()
  for key in ["home", "o", "h", "space"] { tab.press_in("Refrain", key) }
  expect refrain_underlaid(tab) == "oh3 hey4 ho5"
  expect_ho_on_g(tab)
  tab.type("Refrain", "oh hey")
  expect tab.has_text(css(".toast"), "That also removed 1 pin.")
}

test "the refrain's pin goes with its note, with a notice, and Undo brings it back" {
  tab = open_pinned_refrain()
  tab.click(css("#note-4"))
  tab.click("Delete the note")
  expect tab.has_text(css(".toast"), "That also removed 1 pin.") and pinned(tab) == []
  tab.click("Undo")
  expect_ho_on_g(tab)
}

test "the refrain's syllables are chosen, stressed and unpinned with the keys" {
  tab = open_song(quarters("[C4], D4 [E4 F4]", limits: "!"), ["one"], refrain: "hey ho")
  tab.click("hey, refrain")
  expect tab.texts(css(".syllable[aria-pressed=true]")) == ["hey"]
  expect tab.has_text(css(".dock"), "Drag it to any note of the refrain,")
  for key in ["right", "p", "*"] { tab.press(key) }
  expect tab.value("Refrain") == "hey *ho" and pinned(tab) == ["ho"]
  tab.press("p")
  expect pinned(tab) == [] and saved_song(tab).verses[0].text == "one"
}
