// Where the bouncing ball is at each moment of a verse.
import ../fitting/sounds { Sound }
import ./engraving { Line }

// `lift` is its height above the words.
pub data Ball { line: Int, x: F64, lift: F64 }

pub fn sound_at(sung: [Sound], tick: F64) -> Int? {
  sung.find_where(sound => tick < F64(sound.end()))
}

// It lands on each sound as that begins, and only skips along a syllable that's stretched.
pub fn ball_at(lines: [Line], sung: [Sound], tick: F64) -> Ball? {
  at = try sound_at(sung, tick)
  (sound, next) = (sung[at], sung.get(at + 1))
  line = try lines.first_where(it => it.system.x_of(sound.place) is not none)
  from = try line.system.x_of(sound.place)
  to = if next is some(landing) and line.system.x_of(landing.place) is some(x) {
    x
  } else {
    line.system.right()
  }

  progress = (tick - F64(sound.start)) / F64(sound.length.ticks)
  height = if next?.voice is some(:holds(_)) {
    6.0
  } else {
    min(12.0 + 3.0 * F64(sound.length.ticks), 34.0)
  }

  Ball {
    line: line.index,
    x: from + (to - from) * progress,
    lift: 4.0 * height * progress * (1.0 - progress),
  }
}
