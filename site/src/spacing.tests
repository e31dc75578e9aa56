// Measures what Chromium draws, to see that the marks keep clear of each other.
import test_tabs { BoundingBox, BrowserTab, css }
import ./helpers { open_song }

with test_tabs

fn boxes(tab: BrowserTab, part: Str, marks: Str) -> List<BoundingBox> {
  target = css("{part} :is({marks})")
  if tab.count(target) == 0 { [] } else { tab.bounding_boxes(target) }
}

// Whether there's less than half a pixel between them.
fn touch(a: BoundingBox, b: BoundingBox) -> Bool {
  a.x - 0.5 < b.x + b.width
    and b.x - 0.5 < a.x + a.width
    and a.y - 0.5 < b.y + b.height
    and b.y - 0.5 < a.y + a.height
}

fn expect_apart(marks: [BoundingBox], others: [BoundingBox]) {
  for mark in marks { expect others.filter(other => touch(mark, other)) == [] }
}

fn expect_clear(tab: BrowserTab, part: Str) {
  // A ledger line is drawn as a barline.
  music = boxes(tab, part, ".head, .barline, .sharp, .flat, .natural, .slur")
  words = boxes(tab, part, ".lyric, .unfitted")
  expect_apart(words, music)
  expect_apart(
    boxes(tab, part, ".cue"),
    music + words + boxes(tab, part, ".extender, .hyphen, .squiggle"),
  )
  for at, word in words { expect_apart([word], words[at + 1..]) }
}

fn expect_clear_on_screen_and_sheet(tab: BrowserTab) {
  expect_clear(tab, ".score")
  tab.click("Print sheet")
  expect_clear(tab, ".printout")
  tab.click("Large print")
  expect_clear(tab, ".printout")
}

test "small notes are clear of low notes and the verse above, and a low sharp of the words" {
  tab = open_song("A3:4 A3:4 G#3:4 A3:4", ["la ".repeat(8), "gy ".repeat(8), "py ".repeat(8)])
  expect boxes(tab, ".score", ".cue").size == 24 and boxes(tab, ".score", ".sharp").size == 1
  expect boxes(tab, ".score", ".barline").size == 9
  expect_clear_on_screen_and_sheet(tab)
}
