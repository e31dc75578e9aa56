// Places one stanza's syllables under one system, with the hyphens and lines that join them.
import ../fitting/lyrics { Syllable }
import ../fitting/setting { Setting }
import ../fitting/sounds { Sound }
import ../music/tune { Length, Tune }
import ./lettering { text_width }
import ./systems { System }

const notice_margin = 34.0
pub const notice_width = 166.0

// `cue` is the small note that's drawn over each syllable of a divided note.
pub data Label {
  key syllable: Int,
  text: Text,
  x: F64,
  width: F64,
  cue: Length?,
  is_stressed: Bool,
  is_misplaced: Bool,
  is_pinned: Bool,
}

pub fn Label.left(self) -> F64 { @x - @width / 2.0 }
pub fn Label.right(self) -> F64 { @x + @width / 2.0 }

// An extender is the line that follows the last syllable of a word for as long as it's held.
// `rests` has the x and the length of each note that's left out. `notice` is where it's said that
// the words don't fit. `baseline` is set once the rows are stacked.
pub data Row {
  notice: F64? = none,
  labels: List<Label> = [],
  hyphens: List<F64> = [],
  extenders: List<(F64, F64)> = [],
  rests: List<(F64, Length)> = [],
  baseline: F64 = 0.0,
}

pub fn Row.has_cues(self) -> Bool { @labels.any(label => label.cue is not none) }

pub fn row_under(tune: Tune, system: System, verse: Setting) -> Row {
  var row = Row {}
  if verse.obstacle() is not none { row.notice = notice_margin }

  // This is where the last syllable ended, while its word still needs a hyphen.
  var open_end: F64? = none
  for sound in verse.sounds() {
    x = system.x_of(sound.place) else continue
    match sound.voice {
      :begins(at) => {
        label = make_label(tune, verse, sound, at, x)
        if open_end is some(end) { row.hyphens.push((end + label.left()) / 2.0) }
        open_end = if needs_hyphen(verse.syllables[at]) { label.right() } else { none }
        row.labels.push(label)
      }
      :holds(at) if verse.syllables[at].ends_word => row.extend(system, x + 6.0)
      :holds(_) => {
        row.hyphens.push(x)
        open_end = none
      }
      :wordless if verse.leaves_out(sound.place.note) => row.rests.push((x, sound.length))
      :wordless => {}
    }
  }

  if open_end is some(end) { row.hyphens.push(end + 7.0) }
  row
}

fn needs_hyphen(syllable: Syllable) -> Bool {
  not syllable.ends_word and not syllable.text.ends_with("-")
}

fn make_label(tune: Tune, verse: Setting, sound: Sound, at: Int, x: F64) -> Label {
  syllable = verse.syllables[at]
  Label {
    syllable: at,
    text: syllable.text,
    x,
    width: text_width(syllable.text),
    cue: if sound.length == tune.notes[sound.place.note].length { none } else { sound.length },
    is_stressed: syllable.stress == :stressed,
    is_misplaced: verse.is_misplaced(tune, sound),
    is_pinned: verse.is_pinned(at),
  }
}

fn Row.extend(edit self, system: System, to: F64) {
  from = (@labels.last()?.right() else system.left) + 2.0
  if edit @extenders.last() is some(line) and line.0 == from {
    line.1 = to
  } else {
    @extenders.push((from, to))
  }
}

// For the row that the refrain shares. The notice is left out if no gap is wide enough.
pub fn Row.move_notice_off_refrain(edit self, system: System) {
  var x = @notice else return
  for column in system.columns {
    if column.part == :refrain and column.x - column.left < x + notice_width {
      x = column.x + column.right
    }
  }

  @notice = if x + notice_width <= system.width { x } else { none }
}
