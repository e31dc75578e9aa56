import test_tabs { BrowserTab, css, wait }
import ./helpers { open_song }

with test_tabs

fn number(tab: BrowserTab, selector: Str, name: Str) -> F64 {
  tab.attribute(css(selector), name)?.to_float() else panic("it's drawn")
}

fn start_singing(tab: BrowserTab) {
  tab.type("Tempo", "60")
  tab.click("Sing along")
}

test "the ball follows the chosen verse in time, through a division and a stretch" {
  tab = open_song("C4:8 D4:4! E4:4~", ["one two", "mer-ri-ly"])
  tab.type("Verse to sing", "verse 2")
  start_singing(tab)
  wait(500ms)
  expect tab.texts(css(".singing")) == ["mer"]
  (from, to) = (number(tab, "#syllable-1-0 text", "x"), number(tab, "#syllable-1-1 text", "x"))
  expect 0.4 < (number(tab, ".ball", "cx") - from) / (to - from) < 0.6
  expect 20.0 < number(tab, "#syllable-1-0 text", "y") - number(tab, ".ball", "cy") < 50.0
  for syllable in ["ri", "ly", "ly"] {
    wait(1s)
    expect tab.texts(css(".singing")) == [syllable]
  }

  wait(1s)
  expect tab.count(css(".ball")) == 0 and tab.is_visible("Sing along")
}

test "the preview starts from the breath before the chosen syllable, and can be stopped" {
  tab = open_song("C4:4 D4:4, E4:4 F4:4", ["one two\nthree four"])
  tab.click("four, verse 1")
  tab.press("space")
  wait(200ms)
  expect tab.texts(css(".singing")) == ["three"]
  tab.click("Stop")
  expect tab.count(css(".ball, .singing")) == 0
}

test "the preview stops if its verse stops fitting" {
  tab = open_song("C4:16", ["one"])
  start_singing(tab)
  tab.type("Verse 1", "far too man-y")
  wait(200ms)
  expect tab.is_disabled("Sing along")
}

test "the space bar still presses a button that has the focus" {
  tab = open_song("C4:16", ["one"])
  tab.press_in("Add a verse", "space")
  expect tab.count(css("textarea")) == 2 and tab.is_visible("Sing along")
}
