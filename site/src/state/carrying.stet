// Dragging the chosen syllable. The song doesn't change until it's dropped.
import page
import extra/sortable/dragging
import ../fitting/rules { Place, open_places }
import ../songs/song { Stanza }
import ./editor
import ./layout
import ./pinning
import ./selection

live drag = dragging.drag<(Stanza, Int)>(
  on.lift: selection.choose_syllable(value.0, value.1),
  on.follow: aim(),
  on.drop: put_down(),
  on.cancel: @target = none,
)

live words = editor.current.words(selection.stanza)

pub var target: Place? = none
pub live is_lifted = @drag.is_lifted
pub live places = open_places(@words.own_tune(editor.tune, selection.stanza.part()))

pub fn press(stanza: Stanza, syllable: Int, event: PointerEvent) {
  @drag.begin((stanza, syllable), event.handle)
}

fn aim() { @target = place_under(@drag.pointer) }

fn put_down() {
  if @target.take() is some(place) { pinning.pin_to(place) }
}

fn place_under(pointer: dragging.Point) -> Place? {
  for line in layout.lines {
    box = page.rect("#system-{line.index}") else continue
    if box.x <= pointer.x <= box.x + box.width and box.y <= pointer.y <= box.y + box.height {
      x = (pointer.x - box.x) * line.system.width / box.width
      return line.system.nearest(@places, selection.stanza.part(), @words.left_out, x)
    }
  }

  none
}
