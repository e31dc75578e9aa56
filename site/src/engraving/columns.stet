// Cuts a tune into bars and columns. A column is a moment at which a note is drawn or a syllable
// could begin. All the verses share the columns, which is what keeps them aligned.
import ../fitting/rules { Place }
import ../fitting/setting { Setting }
import ../music/pitch { key_shift, spell }
import ../music/tune { Length, Part, Tune, divide }
import ./joins { Join, slurs_onto, tie_for }
import ./lettering { text_width }

const word_gap = 4.0
const hyphen_gap = 11.0
const breath_width = 9.0
const accidental_width = 20.0

// How far the word "Refrain" reaches to the right of the note that it's over.
const heading_reach = 46.0

// A written note, or a rest if it has no step. One note becomes several tied heads at a barline.
pub data Head { length: Length, step: Int?, join: Join?, accidental: Int? = none }

// Whether it carries on the note or the rest of the head before it.
pub fn Head.is_tied(self) -> Bool { @join is some(:tie(_)) }

// `left` and `right` are the room that it needs on each side of `x`, which is set with its system.
pub data Column {
  note: Size,
  start: Int,
  part: Part?,
  place: Place? = none,
  head: Head? = none,
  has_breath: Bool = false,
  has_heading: Bool = false,
  left: F64 = 2.0,
  right: F64 = 7.0,
  x: F64 = 0.0,
}

pub data Bar { number: Int, columns: List<Column> }

pub fn bars(tune: Tune, verses: [Setting]) -> List<Bar> {
  (room, slurs) = (room_for_words(verses), slurs_onto(tune, verses))
  var found = List<Bar>()
  for note in 0..tune.notes.size {
    for bare in take columns_of(tune, note, slurs[note]) {
      number = tune.bar_at(bare.start)
      if found.last()?.number != number { found.push(Bar { number, columns: [] }) }
      found[found.size - 1].columns.push(widened(bare, room))
    }
  }

  for edit bar in found {
    bar.add_accidentals(tune)
    bar.make_room_for_heading()
  }

  found
}

// `slur` is what joins the note to the one before it.
fn columns_of(tune: Tune, at: Size, slur: Join?) -> List<Column> {
  (note, start) = (tune.notes[at], tune.start_of(at))
  written = note.pitch.map(it => spell(tune.key, it))
  var found = tied_lengths(tune, start, note.length).map(((tick, length)) => Column {
    note: at,
    start: tick,
    part: note.part(),
    head: Head {
      length,
      step: written?.step,
      join: if tick == start { slur } else { tie_for(tune.key, written) },
    },
    left: 9.0,
    right: 8.0 + 4.0 * F64(length.ticks).sqrt(),
  })

  found[0].place = Place { note: at }
  found[0].has_heading = tune.starts_passage(at)

  if not note.is_rest() and divide(note.length) is some((first, _)) {
    middle = start + first.ticks
    position = found.partition_point(column => column.start < middle)
    if found.get(position)?.start != middle {
      found.insert(position, Column { note: at, start: middle, part: note.part() })
    }

    found[position].place = Place { note: at, is_second: true }
  }

  found[found.size - 1].has_breath = tune.has_breath(at)
  found
}

// The start and length of each head that's needed to write a note without crossing a barline.
fn tied_lengths(tune: Tune, start: Int, length: Length) -> List<(Int, Length)> {
  var heads = List<(Int, Length)>(), tick = start
  while tick < start + length.ticks {
    room = min(start + length.ticks - tick, tune.meter.bar_ticks - tune.offset_in_bar(tick))
    longest = Length.all.last_where(it => it.ticks <= room) else panic("a sixteenth always fits")
    heads.push((tick, longest))
    tick += longest.ticks
  }

  heads
}

// The room that the widest syllable at each place needs, to its left and its right.
fn room_for_words(verses: [Setting]) -> Map<Place, (F64, F64)> {
  var room = Map<Place, (F64, F64)>()
  for verse in verses {
    for sound in verse.sounds() {
      syllable = verse.syllables[sound.begun() else continue]
      half = text_width(syllable.text) / 2.0
      gap = if syllable.ends_word { word_gap } else { hyphen_gap }
      (left, right) = room.get(sound.place) else (0.0, 0.0)
      room[sound.place] = (max(left, half + word_gap), max(right, half + gap))
    }
  }

  room
}

fn widened(column: Column, room: Map<Place, (F64, F64)>) -> Column {
  var wider = column
  if column.place is some(place) and room.get(place) is some((left, right)) {
    wider.left = max(column.left, left)
    wider.right = max(column.right, right)
  }

  if column.has_breath { wider.right += breath_width }
  wider
}

// An accidental lasts to the end of its bar, and isn't repeated on a tied head.
fn Bar.add_accidentals(edit self, tune: Tune) {
  var shifts = Map<Int, Int>()
  for edit column in @columns {
    edit head = column.head else continue
    if head.is_tied() { continue }
    written = spell(tune.key, tune.notes[column.note].pitch else continue)
    in_force = shifts.get(written.step) else key_shift(tune.key, written.step)
    if written.shift != in_force or head.join?.needs_sign() == true {
      head.accidental = written.shift
      column.left = max(column.left, accidental_width)
      shifts[written.step] = written.shift
    }
  }
}

// Any bar may end a line, so a heading has to end within its own.
fn Bar.make_room_for_heading(edit self) {
  at = @columns.find_last_where(column => column.has_heading) else return
  room = @columns[at].right + @columns[at + 1..].sum(it => it.left + it.right)
  @columns[@columns.size - 1].right += max(heading_reach - room, 0.0)
}
