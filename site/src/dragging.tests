// Drags syllables by the pixel, in windows that are too short for the score.
import test_tabs { BoundingBox, BrowserTab, css, open_tab, wait }
import ./fitting/rules { Place }
import ./helpers { pinned, saved_song, start_singing }

with test_tabs

const sae = "sae, verse 3"

fn open_window(width: Int, height: Int) -> BrowserTab {
  tab = open_tab("/")
  tab.resize(width, height)
  tab.set_frame_rate(10)
  tab
}

// To a point of the window, without scrolling anything into view.
fn move_to(tab: BrowserTab, x: F64, y: F64) {
  corner = tab.bounding_box(css("html"))
  tab.point_at(css("html"), x - corner.x, y - corner.y)
}

fn press_on(tab: BrowserTab, box: BoundingBox) -> (F64, F64) {
  (x, y) = (box.x + box.width / 2.0, box.y + box.height - 8.0)
  move_to(tab, x, y)
  tab.pointer_down()
  (x, y)
}

fn score(tab: BrowserTab) -> BoundingBox { tab.bounding_box(css("#score")) }

// It's held, and not let go.
fn drag_steadily(tab: BrowserTab, syllable: BoundingBox, across: F64, held: Duration = 1s) {
  before = score(tab)
  (x, y) = press_on(tab, syllable)
  for part in [0.5, 1.0] {
    move_to(tab, x + part * across, y)
    expect score(tab) == before
  }

  wait(held)
  expect score(tab) == before and tab.count(css(".landing")) == 1
}

fn pin_places(tab: BrowserTab, verse: Int) -> List<Place> {
  saved_song(tab).verses[verse].pins.map(pin => pin.place)
}

test "near the foot of the window, the score holds still under a drag" {
  tab = open_window(1366, 768)
  drag_steadily(tab, tab.bounding_box(sae), 30.0)
  tab.pointer_up()
  expect tab.count(css(".toast")) == 0 and pinned(tab) == ["sae"]
  expect pin_places(tab, 2) == [Place { note: 21, is_second: true }]
}

test "just under the top bar, the score holds still under a drag" {
  tab = open_window(1366, 768)
  tab.scroll_by(css("main"), 0, 230)
  drag_steadily(tab, tab.bounding_box(css("#syllable-0-1")), -30.0)
  tab.pointer_up()
  expect pinned(tab) == ["le"] and pin_places(tab, 0) == [Place { note: 1 }]
}

test "a click on a syllable near the foot of the window scrolls the score once she lets go" {
  tab = open_window(1366, 768)
  before = score(tab)
  _ = press_on(tab, tab.bounding_box(sae))
  expect score(tab) == before
  tab.pointer_up()
  expect score(tab).y < before.y
}

test "the arrow keys bring the choice into view" {
  tab = open_window(1366, 768)
  tab.click(each(sae, css("#note-21")))
  for _ in 0..20 { tab.press("right") }
  choice = tab.bounding_box(css(".score [aria-pressed=true]"))
  expect 0.0 < choice.y and choice.y + choice.height < tab.bounding_box(css(".dock")).y
}

test "a syllable that's let go over the tools isn't pinned to a note behind them" {
  tab = open_window(1400, 900)
  (x, y) = press_on(tab, tab.bounding_box(css("#system-2 .verse-0 .syllable", text: "scher")))
  move_to(tab, x - 10.0, y)
  move_to(tab, 150.0, 850.0)
  expect tab.count(css(".landing")) == 0
  tab.pointer_up()
  expect tab.is_disabled("Undo") and tab.count(css(".toast")) == 0
}

// The top and the bottom of the part of the window that shows the score.
fn in_sight(tab: BrowserTab) -> (F64, F64) {
  bar = tab.bounding_box(css(".top-bar"))
  (bar.y + bar.height, tab.bounding_box(css(".dock")).y)
}

fn is_ball_in_sight(tab: BrowserTab) -> Bool {
  ((top, bottom), ball) = (in_sight(tab), tab.bounding_box(css(".ball")))
  top <= ball.y and ball.y + ball.height <= bottom
}

test "the score doesn't follow the ball out of sight during a drag, and does after the drop" {
  set_time_limit(120s)
  tab = open_window(1366, 768)
  start_singing(tab, tempo: 200)
  before = score(tab)
  drag_steadily(tab, tab.bounding_box(css("#syllable-0-1")), -30.0, held: 8s)
  expect tab.count(css("#system-2 .ball")) == 1 and not is_ball_in_sight(tab)
  tab.pointer_up()
  expect pinned(tab) == ["le"] and pin_places(tab, 0) == [Place { note: 1 }]
  wait(1s)
  expect score(tab).y < before.y and is_ball_in_sight(tab)
}

// The highest and the lowest of the syllables that are in full view.
fn at_the_edges(tab: BrowserTab) -> List<BoundingBox> {
  (top, bottom) = in_sight(tab)
  shown = tab.bounding_boxes(css(".syllable rect"))
    .filter(it => top <= it.y and it.y + it.height <= bottom)
    .sorted_by(it => it.y.to_int() else panic("it's on the screen"))
  [shown[0], shown[shown.size - 1]]
}

// The tools change their height as a syllable is lifted in all but the first.
fn each_window() -> BrowserTab {
  (width, height) = each((1366, 768), (1000, 650), (412, 780))
  open_window(width, height)
}

test "in any window, however it's scrolled, the score holds still from the press to the drop" {
  set_time_limit(120s)
  tab = each_window()
  tab.scroll_by(css("#system-0"), 0, each(0, 260, 700))
  if each(false, true) {
    // The ball reaches the second line during the drag.
    start_singing(tab, tempo: 200)
    wait(2s)
  }

  drag_steadily(tab, at_the_edges(tab)[each(0, 1)], 20.0)
}

test "a score that's scrolled to its end holds still under a drag, though the tools get shorter" {
  tab = open_window(1000, 650)
  tab.scroll_by(css("#system-0"), 0, 5000)
  drag_steadily(tab, at_the_edges(tab)[0], 20.0)
}

test "the score holds still under a finger's drag" {
  tab = open_window(412, 780)
  (before, syllable) = (score(tab), at_the_edges(tab)[1])
  (x, y) = (syllable.x + syllable.width / 2.0, syllable.y + syllable.height / 2.0)
  tab.finger_down(css("html"), x, y)
  wait(1s)
  tab.finger_move(css("html"), x - 20.0, y)
  expect score(tab) == before and tab.count(css(".landing")) == 1
}

// Whether the landing's syllable, or the head of the note that it's under, can be seen.
fn is_landing_in_sight(tab: BrowserTab) -> Bool {
  (top, bottom) = in_sight(tab)
  (copy_box, guide) =
    (tab.bounding_box(css(".landing rect")), tab.bounding_box(css(".landing path")))
  head = tab.bounding_boxes(css(".system:has(.landing) .head [transform='rotate(-22)']"))
      .last_where(it => it.x <= guide.x)
    else panic("it's under a note")
  [copy_box, head].any(it => top < it.y + it.height and it.y < bottom)
}

test "wherever a syllable is carried, it only aims at a place that she can see" {
  set_time_limit(120s)
  tab = each_window()
  tab.scroll_by(css("#system-0"), 0, each(0, 110, 300))
  (x, y) = press_on(tab, at_the_edges(tab)[0])
  move_to(tab, x + 10.0, y)
  (top, bottom) = in_sight(tab)
  for covered in [top - 10.0, bottom + 10.0, bottom + 100.0] {
    move_to(tab, x, covered)
    expect tab.count(css(".landing")) == 0
  }

  for edge in [top + 3.0, bottom - 3.0] {
    move_to(tab, x, edge)
    expect tab.count(css(".landing")) == 0 or is_landing_in_sight(tab)
  }

  move_to(tab, x, y)
  expect is_landing_in_sight(tab)
}

test "a drag aims at what has come under the pointer, if she scrolls the score" {
  tab = open_window(1366, 768)
  drag_steadily(tab, tab.bounding_box(css("#syllable-0-1")), -30.0)
  before = score(tab)
  tab.scroll_by(css("#song"), 0, 230)
  wait(1s)
  expect score(tab).y == before.y - 230.0
  expect tab.count(css("#system-0 .landing")) == 0 and tab.count(css("#system-1 .landing")) == 1
}
