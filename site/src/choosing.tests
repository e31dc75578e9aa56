// Chooses notes with a pointer, where Chromium draws them.
import test_tabs { BoundingBox, BrowserTab, css, open_blank_tab, open_tab }
import ./engraving/columns
import ./helpers { open_saved, open_song, saved_song }
import ./music/shorthand { notes }
import ./music/tune { Length, Note, Pickup, Tune }
import ./songs/song { Song }
import ./songs/verse { Verse }

with test_tabs

// The middle of each such mark, in pixels from the score's corner, which scrolling doesn't change.
fn middles(tab: BrowserTab, marks: Str) -> List<(F64, F64)> {
  corner = tab.bounding_box(css("#score"))
  tab.bounding_boxes(css(".score .staff {marks}"))
    .map(box => (box.x + box.width / 2.0 - corner.x, box.y + box.height / 2.0 - corner.y))
}

fn click_at(tab: BrowserTab, point: (F64, F64)) {
  tab.point_at(css("#score"), point.0, point.1)
  tab.pointer_down()
  tab.pointer_up()
}

fn chosen(tab: BrowserTab) -> Text? { tab.attribute(css(".note[aria-pressed=true]"), "id") }

test "a click on a head chooses its note, which is then the one that's deleted" {
  tab = open_tab("/")
  tab.resize(1400, 900)
  tab.click(css("#note-0"))
  click_at(tab, middles(tab, ".head ellipse")[3])
  expect tab.texts(css(".guide strong")) == ["E4, dotted quarter, in bar 1."]
  tab.click("Delete the note")
  expect saved_song(tab).tune.notes[..4].map(it => it.pitch) == [67, 69, 67, 67]
}

test "a click or a tap on each head of Silent Night chooses that note" {
  set_time_limit(120s)
  is_phone = each(false, true)
  tab = open_blank_tab()
  if is_phone { tab.add_touch_screen() }
  tab.visit("/")
  if is_phone { tab.resize(412, 780) } else { tab.resize(1400, 900) }
  heads = middles(tab, ".head [transform='rotate(-22)']")
  expect heads.size == 46
  for at, head in heads {
    if is_phone {
      // The tools are over the foot of the window.
      if tab.bounding_box(css("#score")).y + head.1 > 400.0 { tab.scroll_by(css("#score"), 0, 200) }
      tab.finger_down(css("#score"), head.0, head.1)
      tab.finger_up()
    } else {
      click_at(tab, head)
    }

    expect chosen(tab) == "note-{at}"
  }
}

test "a click on a stem, or on a staff line beside it, chooses that note" {
  tab = open_tab("/")
  tab.resize(1400, 900)
  (stem, line) = (middles(tab, ".head .pen")[3], middles(tab, ".staff-line")[2])
  tab.click(css("#note-0"))
  click_at(tab, each(stem, (stem.0 - 4.0, line.1), (stem.0 + 4.0, line.1)))
  expect chosen(tab) == "note-3"
}

test "either head of a tied note chooses it, and a rest's sign chooses the rest" {
  tab = open_song("C4:4 D4:4 E4:4 F4:8 G4:4 r:4", [""])
  (heads, signs) = (middles(tab, ".head ellipse"), middles(tab, "> g > path:only-child"))
  expect heads.size == 6 and signs.size == 1
  for (point, note) in [(heads[3], 3), (signs[0], 5), (heads[4], 3)] {
    click_at(tab, point)
    expect chosen(tab) == "note-{note}"
  }
}

// Each head with its stem, flags and dot, each rest and each accidental, with the note that it's a
// mark of. The tune is in C major, so a clef is the only other sign.
fn own_marks(tab: BrowserTab, tune: Tune) -> List<(BoundingBox, Size)> {
  var owners = List<Size>()
  for column in columns.bars(tune, []).flat_map(bar => bar.columns) {
    head = column.head else continue
    owners.extend(List.filled(if head.accidental is none { 1 } else { 2 }, column.note))
  }

  corner = tab.bounding_box(css("#score"))
  marks = tab.bounding_boxes(css(".score .staff > :nth-child(n + 2 of g)"))
    .map(box => BoundingBox { ..box, x: box.x - corner.x, y: box.y - corner.y })
  expect marks.size == owners.size
  List.filled_by(marks.size, at => (marks[at], owners[at]))
}

// How far to go from a mark's top left corner to its bottom right one.
table Spot | part: F64 {
  first    | 0.0
  middle   | 0.5
  last     | 1.0
}

fn click_on(tab: BrowserTab, mark: BoundingBox, spot: Spot) {
  across = 1.0 + spot.part * (mark.width - 2.0)
  click_at(tab, (mark.x + across, mark.y + 1.0 + spot.part * (mark.height - 2.0)))
}

test "a note of any length is chosen by its own marks, however high, low or crowded" {
  set_time_limit(180s)
  melody = "G3:N G#3:N A4:N Bb5:N r:N F4:1".replace("N", "{each(Length.all).ticks}")
  tab = open_song(melody, [""])
  for (mark, note) in own_marks(tab, Tune { notes: notes(melody) }) {
    for spot in Spot.all {
      tab.press("escape")
      click_on(tab, mark, spot)
      expect chosen(tab) == "note-{note}"
    }
  }
}

// Each of these is opened in Chromium, so they're small.
type FewNotes = List<Note> where 1 <= it.size <= 4

test "in any tune, a click on a note's own marks chooses it" (
  drawn: FewNotes,
  pickup: Pickup,
  has_words: Bool,
  which: u8,
  spot: Spot,
) {
  set_time_limit(180s)
  tune = Tune { notes: drawn, pickup: pickup % 16 }
  text = if has_words { "strength i" } else { "" }
  tab = open_saved(Song { tune, verses: [Verse { id: 1, text }] })
  marks = own_marks(tab, tune)
  (mark, note) = marks[which % marks.size]
  click_on(tab, mark, spot)
  expect chosen(tab) == "note-{note}"
}
