// Chooses notes with a pointer, where Chromium draws them.
import test_tabs { BoundingBox, BrowserTab, css, open_blank_tab, open_tab }
import ./helpers { open_song, saved_song }

with test_tabs

// The middle of each such mark, in pixels from the score's corner, which scrolling doesn't change.
fn middles(tab: BrowserTab, marks: Str) -> List<(F64, F64)> {
  corner = tab.bounding_box(css("#score"))
  tab.bounding_boxes(css(".score .staff {marks}"))
    .map(box => (box.x + box.width / 2.0 - corner.x, box.y + box.height / 2.0 - corner.y))
}

fn click_at(tab: BrowserTab, point: (F64, F64)) {
  tab.point_at(css("#score"), point.0, point.1)
  tab.pointer_down()
  tab.pointer_up()
}

fn chosen(tab: BrowserTab) -> Text? { tab.attribute(css(".note[aria-pressed=true]"), "id") }

test "a click on a head chooses its note, which is then the one that's deleted" {
  tab = open_tab("/")
  tab.resize(1400, 900)
  tab.click(css("#note-0"))
  click_at(tab, middles(tab, ".head ellipse")[3])
  expect tab.texts(css(".guide strong")) == ["E4, dotted quarter, in bar 1."]
  tab.click("Delete the note")
  expect saved_song(tab).tune.notes[..4].map(it => it.pitch) == [67, 69, 67, 67]
}

test "a click or a tap on each head of Silent Night chooses that note" {
  set_time_limit(120s)
  is_phone = each(false, true)
  tab = open_blank_tab()
  if is_phone { tab.add_touch_screen() }
  tab.visit("/")
  if is_phone { tab.resize(412, 780) } else { tab.resize(1400, 900) }
  heads = middles(tab, ".head [transform='rotate(-22)']")
  expect heads.size == 46
  for at, head in heads {
    if is_phone {
      tab.finger_down(css("#score"), head.0, head.1)
      tab.finger_up()
    } else {
      click_at(tab, head)
    }

    expect chosen(tab) == "note-{at}"
  }
}

test "a click on a stem, or on a staff line beside it, chooses that note" {
  tab = open_tab("/")
  tab.resize(1400, 900)
  (stem, line) = (middles(tab, ".head .pen")[3], middles(tab, ".staff-line")[2])
  tab.click(css("#note-0"))
  click_at(tab, each(stem, (stem.0 - 4.0, line.1), (stem.0 + 4.0, line.1)))
  expect chosen(tab) == "note-3"
}

test "either head of a tied note chooses it, and a rest's sign chooses the rest" {
  tab = open_song("C4:4 D4:4 E4:4 F4:8 G4:4 r:4", [""])
  (heads, signs) = (middles(tab, ".head ellipse"), middles(tab, "> g > path:only-child"))
  expect heads.size == 6 and signs.size == 1
  for (point, note) in [(heads[3], 3), (signs[0], 5), (heads[4], 3)] {
    click_at(tab, point)
    expect chosen(tab) == "note-{note}"
  }
}
