import test_tabs { BrowserTab, css, wait }
import ./helpers { carry, four_notes, open_song, pinned, quarters, underlaid }

with test_tabs

fn type_and_in_front(tab: BrowserTab) {
  for key in ["home", "a", "n", "d", "space"] { tab.press_in("Verse 1", key) }
}

test "a nudge pins a syllable, and only its own verse moves" {
  tab = open_song(four_notes, ["one two three", "one two three"])
  tab.click("two, verse 1")
  tab.click("Pin it later")
  expect underlaid(tab, 0).contains("two3")
  for _ in 0..2 { tab.press("shift+left") }
  expect underlaid(tab, 0) == "one1 two+ three3" and pinned(tab) == ["two"]
  expect underlaid(tab, 1) == "one1 two2 three3"
  tab.click("Pin or unpin")
  expect underlaid(tab, 0) == "one1 two2 three3" and pinned(tab) == []
}

test "a pin outlasts typing, a new note and a reload" {
  tab = open_song(four_notes, ["one two three"])
  tab.click("two, verse 1")
  tab.press("p")
  type_and_in_front(tab)
  expect underlaid(tab, 0) == "and1 one+ two2 three3"
  tab.focus(css("#score"))
  for key in ["right", "r"] { tab.press(key) }
  tab.reload()
  expect underlaid(tab, 0).starts_with("and1 one+ two2") and pinned(tab) == ["two"]
}

test "a pin that would break a word is refused, with the reason" {
  tab = open_song("C4:4! D4:4!, E4:4 F4:4", ["a-way now"])
  tab.click("way, verse 1")
  tab.click("Pin it later")
  expect tab.has_text(css(".toast"), "It can’t go there. The breath in bar 1 would break “a-way”.")
  expect pinned(tab) == [] and tab.is_disabled("Undo")
}

test "pins that no longer leave room are kept until she removes them" {
  tab = open_song(four_notes, ["one two"])
  tab.click("one, verse 1")
  tab.press("p")
  type_and_in_front(tab)
  expect tab.texts(css(".badge, .tally")) == ["Doesn’t fit", "3 syllables · 1 pin"]
  tab.click("Remove pins")
  expect tab.texts(css(".badge, .tally")) == ["Fits", "3 syllables · 1 stretched"]
}

test "if a new breath clashes with one pin, she can remove just that one" {
  tab = open_song(four_notes, ["go a-way now"])
  for syllable in ["way, verse 1", "now, verse 1"] {
    tab.click(syllable)
    tab.press("p")
  }

  tab.click(css("#note-1"))
  tab.press(",")
  expect tab.texts(css(".remark")) == ["The breath in bar 1 would break “a-way”."]
  tab.click("Remove the 1 pin in the way")
  expect underlaid(tab, 0) == "go1 a3 way+ now4" and pinned(tab) == ["now"]
}

test "she's told when a deletion takes a pin with it" {
  tab = open_song(four_notes, ["one two"])
  tab.click("two, verse 1")
  tab.press("p")
  tab.type("Verse 1", "one")
  expect tab.has_text(css(".toast"), "That also removed 1 pin.")
}

test "deleting a note takes its own pin, with a notice, and leaves the others on their notes" {
  tab = open_song(four_notes, ["one two three"])
  for syllable in ["two, verse 1", "three, verse 1"] {
    tab.click(syllable)
    tab.press("p")
  }

  tab.click(css("#note-1"))
  tab.click("Delete the note")
  expect tab.has_text(css(".toast"), "That also removed 1 pin.")
  expect underlaid(tab, 0) == "one1 two+ three2" and pinned(tab) == ["three"]
}

test "marking a stress changes the typed verse" {
  tab = open_song("C4:4! D4:4!", ["a-way"])
  tab.click("way, verse 1")
  expect tab.is_visible("“way” falls on a weak beat in bar 1.")
  tab.click("Stressed")
  expect tab.value("Verse 1") == "a-*way" and tab.texts(css(".badge")) == ["1 misplaced stress"]
}

test "a syllable is pinned where it's dropped" {
  tab = open_song(four_notes, ["one two three"])
  carry(tab, "#syllable-0-2", "#note-3")
  expect tab.texts(css(".landing")) == ["three"]
  tab.pointer_up()
  expect underlaid(tab, 0).ends_with("three4") and pinned(tab) == ["three"]
}

test "a finger carries a syllable once it has rested on it, and otherwise only scrolls" {
  tab = open_song(four_notes, ["one two three"])
  tab.resize(390, 800)
  has_rested = each(true, false)
  tab.finger_down(css("#syllable-0-2"), 10, 10)
  if has_rested { wait(1s) }
  tab.finger_move(css("#note-3"), 13, 25)
  tab.finger_up()
  if has_rested {
    expect underlaid(tab, 0).ends_with("three4") and pinned(tab) == ["three"]
  } else {
    expect tab.is_disabled("Undo") and tab.count(css(".landing")) == 0
  }
}

test "a drag that's abandoned changes nothing" {
  tab = open_song(four_notes, ["one two three"])
  carry(tab, "#syllable-0-2", "#note-3")
  if each(true, false) { tab.press("escape") } else { tab.point_at(css("h1"), 5, 5) }
  tab.pointer_up()
  expect tab.is_disabled("Undo") and tab.count(css(".landing")) == 0
}

fn paste_over(tab: BrowserTab, text: Str) {
  tab.press_in("Verse 1", "ctrl+a")
  tab.paste("Verse 1", text)
}

test "pins stay on their syllables through a paste, and she's told of any that don't" {
  tab = open_song("C4:4 ".repeat(8), ["the *sun is *bright to-*day"])
  for syllable in ["sun, verse 1", "bright, verse 1"] {
    tab.click(syllable)
    tab.press("p")
  }

  paste_over(tab, "oh the *sun is *bright *now")
  expect pinned(tab) == ["sun", "bright"] and tab.count(css(".toast")) == 0
  paste_over(tab, "see the *moon is *bright")
  expect pinned(tab) == ["moon", "bright"]
  expect tab.has_text(css(".toast"), "That also moved 1 pin to a new syllable.")
  paste_over(tab, "un dau tri pe-dwar")
  expect pinned(tab) == [] and tab.has_text(css("body"), "That also removed 2 pins.")
}

test "the caret tells repeated syllables apart after letters that aren't ASCII" {
  tab = open_song(four_notes, ["ŵŵŵŵŵ la"])
  tab.click("la, verse 1")
  tab.press("p")
  tab.press_in("Verse 1", "end")
  tab.paste("Verse 1", " la")
  expect tab.value("Verse 1") == "ŵŵŵŵŵ la la" and tab.count(css("#syllable-0-1 .pin")) == 1
}

test "a long word can be nudged past a breath" {
  tab = open_song("{"C4:2! ".repeat(7)}C4:2!, {"C4:2! ".repeat(7)}", ["oh i-nuk-ti-tu-suu-ngu-vit"])
  tab.click("i, verse 1")
  tab.press("shift+right")
  expect pinned(tab) == ["i"] and underlaid(tab, 0).starts_with("oh1 i9 nuk10")
}

test "a nudge past either end of the tune pins nothing, and says why" {
  (syllable, button) = each(("four", "Pin it later"), ("one", "Pin it earlier"))
  tab = open_song(quarters("C4 D4 E4 F4", limits: "!"), ["one two three four"])
  tab.click("{syllable}, verse 1")
  tab.click(button)
  expect tab.has_text(css(".toast"), "The tune goes no further.")
  expect pinned(tab) == [] and tab.is_disabled("Undo")
}
