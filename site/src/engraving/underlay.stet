// Places each stanza's syllables under one system, with the hyphens and lines that join them.
import ../fitting/lyrics { Syllable }
import ../fitting/setting { Setting }
import ../fitting/sounds { Sound }
import ../fitting/stanza { Stanza }
import ../music/tune { Length, Part, Tune }
import ./lettering { text_width }
import ./systems { System }

const notice_margin = 34.0
pub const notice_width = 166.0

// `cue` is the small note that's drawn over each syllable of a divided note.
pub data Label {
  key syllable: Int,
  text: Text,
  x: F64,
  width: F64,
  cue: Length?,
  is_stressed: Bool,
  is_misplaced: Bool,
  is_pinned: Bool,
}

pub fn Label.left(self) -> F64 { @x - @width / 2.0 }
pub fn Label.right(self) -> F64 { @x + @width / 2.0 }

// One stanza's words on one line.
pub data Row {
  stanza: Stanza,

  // Rows are stacked by level, from 0 at the top. Those on one level get the same baseline.
  level: Int = 0,
  baseline: F64 = 0.0,

  // Where it's said that the words don't fit.
  notice: F64? = none,
  labels: List<Label> = [],
  hyphens: List<F64> = [],

  // The line that follows the last syllable of a word for as long as it's held.
  extenders: List<(F64, F64)> = [],

  // The x and the length of each note that's left out.
  rests: List<(F64, Length)> = [],
}

pub fn Row.has_cues(self) -> Bool { @labels.any(label => label.cue is not none) }

// `stanzas` ends with the refrain. Each verse has a level of its own, and the refrain shares the
// first verse's.
pub fn rows_under(tune: Tune, system: System, stanzas: [Setting]) -> List<Row> {
  var rows = List<Row>()
  for words in stanzas {
    if not has_rows_for(system, words.part()) { continue }
    var row = row_under(tune, system, words)
    if words.stanza == :refrain and edit rows.first() is some(first) {
      // A level has no room for a second notice.
      row.notice = none
      first.move_notice_off_refrain(system)
    } else {
      row.level = rows.size
    }

    rows.push(row)
  }

  rows
}

// A line that has only rests, or no notes at all, is the verses'.
fn has_rows_for(system: System, part: Part) -> Bool {
  system.has_part(part) or (part == :verses and not system.has_part(:refrain))
}

fn row_under(tune: Tune, system: System, verse: Setting) -> Row {
  var row = Row { stanza: verse.stanza }
  if verse.obstacle() is not none { row.notice = notice_margin }

  // This is where the last syllable ended, while its word still needs a hyphen.
  var open_end: F64? = none
  for sound in verse.sounds() {
    x = system.x_of(sound.place) else continue
    match sound.voice {
      :begins(at) => {
        label = make_label(tune, verse, sound, at, x)
        if open_end is some(end) { row.hyphens.push((end + label.left()) / 2.0) }
        open_end = if needs_hyphen(verse.syllables[at]) { label.right() } else { none }
        row.labels.push(label)
      }
      :holds(at) if verse.syllables[at].ends_word => row.extend(system, x + 6.0)
      :holds(_) => {
        row.hyphens.push(x)
        open_end = none
      }
      :wordless if verse.leaves_out(sound.place.note) => row.rests.push((x, sound.length))
      :wordless => {}
    }
  }

  if open_end is some(end) { row.hyphens.push(end + 7.0) }
  row
}

fn needs_hyphen(syllable: Syllable) -> Bool {
  not syllable.ends_word and not syllable.text.ends_with("-")
}

fn make_label(tune: Tune, verse: Setting, sound: Sound, at: Int, x: F64) -> Label {
  syllable = verse.syllables[at]
  Label {
    syllable: at,
    text: syllable.text,
    x,
    width: text_width(syllable.text),
    cue: if sound.length == tune.notes[sound.place.note].length { none } else { sound.length },
    is_stressed: syllable.stress == :stressed,
    is_misplaced: verse.is_misplaced(tune, sound),
    is_pinned: verse.is_pinned(at),
  }
}

fn Row.extend(edit self, system: System, to: F64) {
  from = (@labels.last()?.right() else system.left) + 2.0
  if edit @extenders.last() is some(line) and line.0 == from {
    line.1 = to
  } else {
    @extenders.push((from, to))
  }
}

// For the row whose level the refrain shares. The notice is left out if no gap is wide enough.
fn Row.move_notice_off_refrain(edit self, system: System) {
  var x = @notice else return
  for column in system.columns {
    if column.part == :refrain and column.x - column.left < x + notice_width {
      x = column.x + column.right
    }
  }

  @notice = if x + notice_width <= system.width { x } else { none }
}
