// The piano from the keyboard, with no mouse and no Latin letters.
import test_tabs { BrowserTab, css, open_tab }
import ./helpers { open_song, saved_song }

with test_tabs

fn is_on_piano(tab: BrowserTab) -> Bool { tab.count(css(".piano :focus")) == 1 }

fn tab_to_piano(tab: BrowserTab) {
  for _ in 0..60 {
    if not is_on_piano(tab) { tab.press("tab") }
  }

  expect is_on_piano(tab) and tab.count(css(".piano :focus-visible")) == 1
}

fn pitches(tab: BrowserTab) -> List<Int> {
  saved_song(tab).tune.notes.filter_map(note => note.pitch).map(pitch => Int(pitch))
}

test "the piano is one stop for Tab, where the arrows pick a key and Enter adds it" {
  tab = open_tab("/")
  for button in ["Songs", "New song"] { tab.click(button) }
  tab_to_piano(tab)
  expect tab.is_focused("Add C4")
  for key in ["enter", "right", "right", "enter"] { tab.press(key) }
  expect pitches(tab) == [60, 62] and tab.is_focused("Add D4")
  tab.press("tab")
  expect not is_on_piano(tab)
  tab.press("shift+tab")
  expect tab.is_focused("Add D4")
  tab.press("shift+tab")
  expect not is_on_piano(tab)
}

test "the arrows stop at the ends of the piano, and leave the chosen note alone" {
  (key, end) = each(("left", "Add G3"), ("right", "Add C6"))
  tab = open_song("C4:4 D4:4 E4:4", [""])
  tab.click(css("#note-1"))
  tab_to_piano(tab)
  for _ in 0..26 { tab.press(key) }
  expect tab.is_focused(end) and tab.has_text(css(".guide"), "D4, quarter")
}

test "after a click on the piano, the arrows move the choice in the score" {
  tab = open_song("C4:4 D4:4", [""])
  tab.click("Add A4")
  tab.press("left")
  expect tab.has_text(css(".guide"), "D4, quarter") and tab.is_focused("Add A4")
  tab.press("enter")
  tab.press("left")
  expect pitches(tab) == [60, 62, 69, 69] and tab.has_text(css(".guide"), "D4, quarter")
}

test "Tab, the arrows and Enter can add every pitch" {
  tab = open_song("", [""])
  tab_to_piano(tab)
  for _ in 55..60 { tab.press("left") }
  for _ in 55..=84 {
    for key in ["enter", "right"] { tab.press(key) }
  }

  expect pitches(tab) == List.filled_by(30, at => 55 + at)
}

type Step = left | right | enter | click_lowest | click_highest | tab_out_and_back | tab_from_score

// Each is taken in Chromium.
type Steps = List<Step> where it.size <= 8

test "the arrows are the piano's after a Tab and the score's after a click" (steps: Steps) {
  set_time_limit(120s)
  tab = open_song("E4:4 F4:4", [""])
  var tune: List<Int> = [64, 65], chosen = 0, key = 60, is_clicked = false
  for step in [Step.tab_from_score] + steps {
    match step {
      :left | :right => {
        tab.press(step.name)
        way = if step == :left { -1 } else { 1 }
        if is_clicked {
          chosen = (chosen + way).clamp(0, tune.size - 1)
        } else {
          key = (key + way).clamp(55, 84)
        }
      }
      :enter => tab.press("enter")
      :click_lowest | :click_highest => {
        key = if step == :click_lowest { 55 } else { 84 }
        is_clicked = true
        tab.click(css(".piano > :nth-child({key - 54})"))
      }
      :tab_out_and_back => {
        is_clicked = false
        for pressed in ["tab", "shift+tab"] { tab.press(pressed) }
      }
      :tab_from_score => {
        (chosen, is_clicked) = (0, false)
        tab.click(css("#note-0"))
        tab.focus("Refrain for this phrase")
        tab.press("tab")
      }
    }

    if step is :enter | :click_lowest | :click_highest {
      chosen += 1
      tune.insert(chosen, key)
    }

    expect pitches(tab) == tune and tab.attribute(css("#note-{chosen}"), "aria-pressed") == "true"
    expect tab.is_focused(css(".piano > :nth-child({key - 54})"))
  }
}
