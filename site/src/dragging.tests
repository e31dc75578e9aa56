// Drags syllables by the pixel, in windows that are too short for the score.
import test_tabs { BoundingBox, BrowserTab, css, open_tab, wait }
import ./fitting/rules { Place }
import ./helpers { pinned, saved_song }

with test_tabs

const sae = "sae, verse 3"

fn open_window(width: Int, height: Int) -> BrowserTab {
  tab = open_tab("/")
  tab.resize(width, height)
  tab.set_frame_rate(10)
  tab
}

// To a point of the window, without scrolling anything into view.
fn move_to(tab: BrowserTab, x: F64, y: F64) {
  corner = tab.bounding_box(css("html"))
  tab.point_at(css("html"), x - corner.x, y - corner.y)
}

fn press_on(tab: BrowserTab, box: BoundingBox) -> (F64, F64) {
  (x, y) = (box.x + box.width / 2.0, box.y + box.height - 8.0)
  move_to(tab, x, y)
  tab.pointer_down()
  (x, y)
}

fn score(tab: BrowserTab) -> BoundingBox { tab.bounding_box(css("#score")) }

// It's held for a second, and not let go.
fn drag_steadily(tab: BrowserTab, syllable: BoundingBox, across: F64) {
  before = score(tab)
  (x, y) = press_on(tab, syllable)
  for part in [0.5, 1.0] {
    move_to(tab, x + part * across, y)
    expect score(tab) == before
  }

  wait(1s)
  expect score(tab) == before and tab.count(css(".landing")) == 1
}

fn pin_places(tab: BrowserTab, verse: Int) -> List<Place> {
  saved_song(tab).verses[verse].pins.map(pin => pin.place)
}

test "near the foot of the window, the score holds still under a drag" {
  tab = open_window(1366, 768)
  drag_steadily(tab, tab.bounding_box(sae), 30.0)
  tab.pointer_up()
  expect tab.count(css(".toast")) == 0 and pinned(tab) == ["sae"]
  expect pin_places(tab, 2) == [Place { note: 21, is_second: true }]
}

test "and so it does just under the top bar" {
  tab = open_window(1366, 768)
  tab.scroll_by(css("main"), 0, 230)
  drag_steadily(tab, tab.bounding_box(css("#syllable-0-1")), -30.0)
  tab.pointer_up()
  expect pinned(tab) == ["le"] and pin_places(tab, 0) == [Place { note: 1 }]
}

test "the arrow keys bring the choice into view" {
  tab = open_window(1366, 768)
  tab.click(each(sae, css("#note-21")))
  for _ in 0..20 { tab.press("right") }
  choice = tab.bounding_box(css(".score [aria-pressed=true]"))
  expect 0.0 < choice.y and choice.y + choice.height < tab.bounding_box(css(".dock")).y
}

test "a syllable that's let go over the tools isn't pinned to a note behind them" {
  tab = open_window(1400, 900)
  (x, y) = press_on(tab, tab.bounding_box(css("#system-2 .verse-0 .syllable", text: "scher")))
  move_to(tab, x - 10.0, y)
  move_to(tab, 150.0, 850.0)
  expect tab.count(css(".landing")) == 0
  tab.pointer_up()
  expect tab.is_disabled("Undo") and tab.count(css(".toast")) == 0
}
