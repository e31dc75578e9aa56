import test_tabs { css, open_tab }
import ./helpers { leave_out, open_song }

with test_tabs

test "the page opens on a sample song" {
  tab = open_tab("/")
  expect tab.count(css(".head")) == 46 and tab.count(css(".breath")) == 5
  expect tab.texts(css(".meter")) == ["6", "8"]
  expect tab.texts(css(".badge")) == ["Fits", "Fits", "1 misplaced stress"]
}

test "the help lists the keys, which do nothing while it's open" {
  tab = open_tab("/")
  tab.click("Help")
  expect tab.has_text(css("dialog"), "Add the nearest G")
  expect tab.has_text(css("dialog"), "Hyphens that stand alone, first or last on a line")
  expect tab.has_text(css("dialog"), "between two words ends the first, as if a space followed it")
  expect tab.has_text(css("dialog"), "to give its phrase to the refrain, or back to the verses")
  expect tab.has_text(css("dialog"), "Press it again to give the note back.")
  for key in ["g", "escape"] { tab.press(key) }
  expect tab.count(css("dialog")) == 0 and tab.is_disabled("Undo")
}

test "the page fits a phone and a small laptop" {
  tab = open_tab("/")
  tab.resize(each(360, 960), 800)
  expect not tab.overflows_horizontally(css("html"))
}

test "the tools take two rows on a phone" {
  tab = open_tab("/")
  tab.resize(360, 800)
  expect Set.of(tab.bounding_boxes(css(".tool-group")).map(it => it.y.to_int())).size == 2
}

test "nothing that's pressed or typed makes the page panic" {
  set_time_limit(180s)
  open_tab("/").run_random_steps(150)
}

test "nothing that's pressed or typed makes the page panic in a song with a refrain" {
  set_time_limit(180s)
  open_song("C4:4 D4:4, [E4:4 r:4 F4:8] G4:4", ["a-way now", "go"], refrain: "hey ho")
    .run_random_steps(150)
}

test "nothing that's pressed or typed makes the page panic in a song that leaves notes out" {
  set_time_limit(180s)
  tab = open_song("C4:4 D4:4 E4:4~, [F4:8] G4:4", ["a-way now", "go"], refrain: "hey")
  for (verse, note) in [(1, 4), (2, 1)] { leave_out(tab, verse, note) }
  tab.run_random_steps(150)
}

test "Deck the Halls is a sample, with three verses and a refrain in four passages" {
  tab = open_tab("/")
  for button in ["Songs", "Deck the Halls"] { tab.click(button) }
  expect tab.texts(css(".badge")) == List.filled(4, "Fits") and tab.count(css(".passage")) == 4
  expect tab.count(css(".refrain-row .lyric")) == 36
    and tab.count(css(".verse-row .lyric")) == 3 * 32
}

test "the score shows the key, the stresses and the stretches" {
  tab = open_tab("/")
  expect tab.count(css(".slur.dashed")) == 3 and tab.count(css(".slur.solid")) == 2
  expect tab.count(css(".verse-2 .cue")) == 6 and tab.count(css(".cue")) == 6
  for button in ["Songs", "Amazing Grace"] { tab.click(button) }
  expect tab.count(css("#system-0 .sharp")) == 1
  expect tab.texts(css(".verse-0 .stressed"))[..4] == ["maz", "grace,", "sweet", "sound"]
  expect tab.count(css(".verse-0 .hyphen")) == 2 and tab.count(css(".verse-0 .extender")) == 9
  tab.click("Transpose up")
  expect tab.count(css("#system-0 .flat")) == 4 and tab.count(css(".sharp")) == 0
}
