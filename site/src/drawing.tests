// Reads drawn songs back off the screen and the sheet.
import test_tabs { BrowserTab, css }
import ./helpers { coordinate, open_saved }
import ./sketches { Lyric, Sketch, Step, Wish }

with test_tabs

// What follows each verse's number, on all the lines in turn.
fn read_verse(tab: BrowserTab, part: Str, number: Int) -> List<Text> {
  var found = List<Text>(), is_in_verse = false
  for text in tab.texts(css("{part} .verse-number, {part} .lyric")) {
    if text.ends_with(".") {
      is_in_verse = text == "{number}."
    } else if is_in_verse {
      found.push(text)
    }
  }

  found
}

fn expect_drawn(tab: BrowserTab, part: Str, row: Int, number: Int, lyrics: [Lyric]) {
  expect read_verse(tab, part, number) == lyrics.map(it => it.text)
  var count = 0
  for line in 1..=tab.count(css("{part} .system")) {
    system = "{part} .system[aria-label='Line {line}']"
    baselines = tab.texts(css("{system} .verse-number"))
      .map(text => coordinate(tab, css("{system} .verse-number", text: text), "y"))
    expect baselines[row] >= (baselines.get(row - 1) else 85.0) + 34.0
    var previous = 0.0
    for text in read_verse(tab, system, number) {
      lyric = css("{system} .lyric", text: text)
      expect coordinate(tab, lyric, "x") > previous
      expect coordinate(tab, lyric, "y") == baselines[row]
      previous = coordinate(tab, lyric, "x")
      count += 1
    }
  }

  expect count == lyrics.size
}

fn expect_screen_and_sheet(sketch: Sketch) {
  (song, lyrics) = sketch.song()
  tab = open_saved(song)
  for row in 0..2 { expect_drawn(tab, ".score", row, row + 1, lyrics[row]) }
  tab.click("Print sheet")
  if lyrics[0].is_empty() { return }
  for row in 0..2 { expect_drawn(tab, ".printout", row, row + 1, lyrics[row]) }
  tab.click("Large print")
  tab.click(css(".options label:first-child input"))
  expect read_verse(tab, ".printout", 1) == []
  expect_drawn(tab, ".printout", 0, 2, lyrics[1])
}

// A page is slow to read back, so long tunes are left to engraving.tests. These take a few lines.
type ShortSketch = Sketch where it.steps.size <= 12

test "on any tune, the screen and the sheet show each syllable once, in order" (
  sketch: ShortSketch,
) {
  set_time_limit(180s)
  expect_screen_and_sheet(sketch)
}

test "a note that's divided across the end of a line has a syllable on each line" {
  two = Wish { syllables: 2, ends_word: false, is_long: true, is_pinned: true }
  whole = Step {
    kind: :low,
    length: :whole,
    stretch: :allowed,
    wishes: (two, Wish { ..two, syllables: 1 }),
  }

  rest = Step { ..whole, kind: :rest, length: :quarter }

  // After the pickup and the rest, the middle of each whole note is on a barline.
  sketch = Sketch { steps: [rest] + List.filled(12, whole), meter: :four_four, pickup: 12 }
  expect_screen_and_sheet(sketch)
  tab = open_saved(sketch.song().0)
  tab.click("Print sheet")
  for part in [".score", ".printout"] {
    expect tab.count(css("{part} .system")) > 1 and tab.count(css("{part} .cue")) == 24
    expect read_verse(tab, "{part} .system[aria-label='Line 1']", 1).size % 2 == 1
  }
}
