// Where the bouncing ball is at each moment of a verse.
import ../fitting/rules { Place }
import ../fitting/sounds { Sound }
import ../fitting/stanza { Stanza }
import ./engraving { Line }

// `lift` is its height above the words, which stand on `baseline`.
pub data Ball { line: Int, x: F64, baseline: F64, lift: F64 }

pub fn sound_at(sung: [Sound], tick: F64) -> Int? {
  sung.find_where(sound => tick < F64(sound.end()))
}

// It lands on each sound as that begins, and only skips along a syllable that's stretched.
pub fn ball_at(lines: [Line], verse: Int, sung: [Sound], tick: F64) -> Ball? {
  at = try sound_at(sung, tick)
  (sound, next) = (sung[at], sung.get(at + 1))
  line = try lines.first_where(it => it.system.x_of(sound.place) is not none)
  from = try spot(line, verse, sound.place)
  to = if next is some(landing) and spot(line, verse, landing.place) is some(found) {
    found
  } else {
    (line.system.right(), from.1)
  }

  progress = (tick - F64(sound.start)) / F64(sound.length.ticks)
  height = if next?.voice is some(:holds(_)) {
    6.0
  } else {
    min(12.0 + 3.0 * F64(sound.length.ticks), 34.0)
  }

  Ball {
    line: line.index,
    x: from.0 + (to.0 - from.0) * progress,
    baseline: from.1 + (to.1 - from.1) * progress,
    lift: 4.0 * height * progress * (1.0 - progress),
  }
}

// The x and the baseline of the words at a place. Through a rest, the ball stays in its row, and on
// a line where the verse has no row, it's in the refrain's.
fn spot(line: Line, verse: Int, place: Place) -> (F64, F64)? {
  columns = line.system.columns
  at = try columns.find_where(column => column.place == place)
  part = columns[..at + 1].last_where(column => column.part is not none)?.part
  singer: Stanza = if part == :refrain { :refrain } else { :verse(verse) }
  (columns[at].x, line.row_of(singer)?.baseline else try line.row_of(:refrain)?.baseline)
}
