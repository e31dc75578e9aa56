// Dragging the chosen syllable. The song doesn't change until it's dropped.
import browser
import page
import extra/sortable/dragging
import ../engraving/engraving { Line }
import ../engraving/heights { middle_line, step_y }
import ../fitting/rules { Place, open_places }
import ../fitting/stanza { Stanza }
import ../music/pitch { spell }
import ./editor
import ./layout
import ./pinning
import ./scrolling
import ./selection

live drag = dragging.drag<(Stanza, Int)>(
  on.lift: lift(value.0, value.1),
  on.follow: aim(),
  on.drop: put_down(),
  on.cancel: @target = none,
)

live words = editor.current.words(selection.stanza)
live setting = editor.setting_of(selection.stanza)

var height_at_lift = 0.0

pub var target: Place? = none
pub live is_lifted = @drag.is_lifted
pub live places = open_places(@words.own_tune(editor.tune, selection.stanza.part()))

// Lifting a syllable changes the tools. If they shrank, a score that's scrolled to its end would
// slide down.
pub live dock_height: F64? = if @is_lifted { @height_at_lift } else { none }

task hold_score_still {
  restart on @drag.is_pressed

  scrolling.set_held(@drag.is_pressed)
}

pub fn press(stanza: Stanza, syllable: Int, event: PointerEvent) {
  @drag.begin((stanza, syllable), event.handle)
}

fn lift(stanza: Stanza, syllable: Int) {
  @height_at_lift = page.rect("#dock")?.height else panic("the tools are always there")
  selection.choose_syllable(stanza, syllable)
}

// She can also scroll the score under a pointer that's still.
task follow_scrolling {
  run while @is_lifted

  loop {
    _ = await Window.next_frame()
    aim()
  }
}

fn aim() { @target = place_under(@drag.pointer) }

fn put_down() {
  if @target.take() is some(place) { pinning.pin_to(place) }
}

// The top bar or the tools may hide some of a line. She has to see the note, or its place in the
// row of words.
fn place_under(pointer: dragging.Point) -> Place? {
  id = try line_seen_at(pointer.x, pointer.y)
  line = try layout.lines.first_where(it => id == "system-{it.index}")
  box = try page.rect("#{id}")
  scale = box.width / line.system.width
  x = (pointer.x - box.x) / scale
  place = try line.system.nearest(@places, try @setting, x)
  is_in_sight = heights_of(line, place)
    .any(y => line_seen_at(pointer.x, box.y + (y - line.top()) * scale) == id)
  if is_in_sight { place } else { none }
}

// The id of the score's line at a point of the window, if nothing covers it there.
fn line_seen_at(x: F64, y: F64) -> Text? {
  document.element_from_point(x, y)?.closest("#score > svg")?.id
}

// How far down a line a note's head is, and the middle of the dragged syllable's row if it has one.
fn heights_of(line: Line, place: Place) -> List<F64> {
  step = editor.tune.notes[place.note].pitch.map(it => spell(editor.tune.key, it).step)
  row = line.row_of(selection.stanza)
  [some(step_y(step else middle_line)), row.map(it => it.baseline - 5.0)].filter_map(y => y)
}
