import test_tabs { BrowserTab, css, wait }
import ./helpers {
  coordinate, leave_out, lit_in_turn, open_hey_ho, open_o_come, open_song, start_singing, strict,
  underlaid,
}

with test_tabs

test "the ball follows the chosen verse in time, through a division and a stretch" {
  tab = open_song("C4:8 D4:4! E4:4~", ["one two", "mer-ri-ly"])
  tab.type("Verse to sing", "verse 2")
  start_singing(tab)
  wait(500ms)
  expect tab.texts(css(".singing")) == ["mer"]
  (from, to) = (
    coordinate(tab, css("#syllable-1-0 text"), "x"),
    coordinate(tab, css("#syllable-1-1 text"), "x"),
  )
  expect 0.4 < (coordinate(tab, css(".ball"), "cx") - from) / (to - from) < 0.6
  expect 20.0
    < coordinate(tab, css("#syllable-1-0 text"), "y") - coordinate(tab, css(".ball"), "cy")
    < 50.0
  for syllable in ["ri", "ly", "ly"] {
    wait(1s)
    expect tab.texts(css(".singing")) == [syllable]
  }

  wait(1s)
  expect tab.count(css(".ball")) == 0 and tab.is_visible("Sing along")
}

test "the preview starts from the breath before the chosen syllable, and can be stopped" {
  tab = open_song("C4:4 D4:4, E4:4 F4:4", ["one two\nthree four"])
  tab.click("four, verse 1")
  tab.press("space")
  wait(200ms)
  expect tab.texts(css(".singing")) == ["three"]
  tab.click("Stop")
  expect tab.count(css(".ball, .singing")) == 0
}

test "the preview stops if its verse stops fitting" {
  tab = open_song("C4:16", ["one"])
  start_singing(tab)
  tab.type("Verse 1", "far too man-y")
  wait(200ms)
  expect tab.is_disabled("Sing along")
}

test "Space presses a button that has the focus, and doesn't start the preview" {
  tab = open_song("C4:16", ["one"])
  tab.press_in("Add a verse", "space")
  expect tab.count(css("textarea")) == 2 and tab.is_visible("Sing along")
}

test "the light passes between the chosen verse and the refrain, in the tune's order" {
  tab = open_hey_ho()
  tab.type("Verse to sing", "verse 2")
  expect lit_in_turn(tab, 16)
    == "red green blue white hey ho hey ho black brown yel low sing it a gain"
}

test "from a syllable of the refrain, the preview starts at its phrase, in the verse last chosen" {
  tab = open_hey_ho()
  tab.click("green, verse 2")
  tab.focus("Refrain")
  tab.click(css("#syllable-refrain-{each(0, 3)}"))
  expect lit_in_turn(tab, 12) == "hey ho hey ho black brown yel low sing it a gain"
}

test "the preview starts where the parts meet, though no breath is marked there" {
  tab = open_song("C4:4! [D4:4! E4:4!] F4:4!", ["one two"], refrain: "hey ho")
  tab.click("ho, refrain")
  expect lit_in_turn(tab, 3) == "hey ho two"
}

test "the ball goes up to the refrain's row, and back to the verse's" {
  tab = open_song("C4:4! [D4:4!] E4:4!", ["one two", "red blue"], refrain: "hey")
  tab.type("Verse to sing", "verse 2")
  start_singing(tab)
  wait(50ms)
  for syllable in ["1-0", "refrain-0", "1-1"] {
    word = "#syllable-{syllable} text"
    expect (coordinate(tab, css(word), "x") - coordinate(tab, css(".ball"), "cx")).abs() < 10.0
    expect 15.0 < coordinate(tab, css(word), "y") - coordinate(tab, css(".ball"), "cy") < 30.0
    wait(1s)
  }
}

test "nothing is lit for a note that's left out, and the verse ends when the others do" {
  (verse, lit) = each(
    (1, "O come, come, all ye faith faith ful ful"),
    (2, " Sing, Sing, choirs of an an gels gels"),
  )
  tab = open_o_come()
  leave_out(tab, 2, 0)
  tab.type("Verse to sing", "verse {verse}")
  expect lit_in_turn(tab, 9) == lit
}

test "a verse can leave out the note just after the refrain" {
  tab = open_song(strict("C4 D4, [E4 F4], G4 A4"), ["one two three"], refrain: "hey ho")
  leave_out(tab, 1, 4)
  expect underlaid(tab, 0) == "one1 two2 three6"
  expect lit_in_turn(tab, 6) == "one two hey ho  three"
}
