import ../fitting/performance { with_refrain }
import ../music/meter { Meter }
import ../music/pitch { KeySignature, Spelling, key_shift }
import ../music/shorthand { notes }
import ../music/tune { Length, Note, Part, Pickup, Stretch }
import ../sketches { Sketch, barlines_before }
import ../songs/fits { refrain_setting, verse_settings }
import ../songs/samples
import ../songs/song { Song }
import ../songs/verse { Verse }
import ./bounce { ball_at }
import ./underlay { Label }

fn engraved(song: Song, width: F64) -> List<Line> {
  engrave(song.tune, verse_settings(song), refrain_setting(song), width)
}

fn with_verses(tune: Tune, texts: [Str]) -> Song {
  Song { tune, verses: List.filled_by(texts.size, at => Verse { id: at + 1, text: texts[at] }) }
}

fn one_line(melody: Str, verses: [Str]) -> Line {
  engraved(with_verses(Tune { notes: notes(melody) }, verses), 900.0)[0]
}

test "a stretch has hyphens inside a word, and a line at its end" {
  line = one_line("C4:4 D4:4~ E4:4 F4:2~ G4:2~", ["glo-ry"])
  heads = line.system.columns.filter(it => it.head is not none).map(it => it.x)
  row = line.rows[0]
  expect row.labels.map(it => it.x) == [heads[0], heads[2]] and row.hyphens == [heads[1]]
  expect row.extenders.map(it => it.1) == [heads[4] + 6.0]
  expect line.slurs.map(it => (it.stroke, it.heads.size)) == [(:solid, 2), (:solid, 3)]
}

test "a slur is dashed if one verse doesn't use it" {
  expect one_line("C4:4 D4:4", ["ah", "oh"]).slurs.map(it => it.stroke) == [:solid]
  expect one_line("C4:4 D4:4", ["ah", "oh no"]).slurs.map(it => it.stroke) == [:dashed]
  expect one_line("C4:4 D4:4", ["oh no"]).slurs.is_empty()
  expect one_line("C4:12 D4:8", ["oh no"]).slurs.map(it => it.stroke) == [:solid]
}

test "a divided note gets cue notes in its own verse, and the staff keeps one head" {
  line = one_line("C4:6", ["a-way", "go"])
  expect line.rows.map(row => row.labels.map(it => it.cue)) == [[:quarter, :eighth], [none]]
  expect line.system.columns.count(it => it.head is not none) == 1
}

test "at any width, every syllable is drawn once, in order, clear of its neighbors" {
  (song, width) = (samples.all()[each(0..4)], each(300.0, 640.0, 1100.0))
  verses = verse_settings(song)
  lines = engraved(song, width)
  for at, verse in verses {
    expect labels_of(lines, at).map(it => it.1.text) == verse.syllables.map(it => it.text)
    for line in lines {
      labels = line.row_of(:verse(at))?.labels else []
      for next in 1..labels.size { expect labels[next - 1].right() < labels[next].left() }
    }
  }
}

// From a phone's score to one that has a bar on each line.
type Width = Int where 100 <= it <= 920

// Each label of a verse, with the line that it's on.
fn labels_of(lines: [Line], verse: Int) -> List<(Int, Label)> {
  lines.flat_map(
    line => (line.row_of(:verse(verse))?.labels else []).map(label => (line.index, label))
  )
}

fn drawn_barlines_before(lines: [Line], index: Int, x: F64) -> Int {
  lines[..index].sum(line => line.system.barlines.size)
    + lines[index].system.barlines.count(it => it < x)
}

test "on any tune, each syllable is drawn once, in order, at its own moment" (
  sketch: Sketch,
  width: Width,
) {
  (song, lyrics) = sketch.song()
  verses = verse_settings(song)
  lines = engraved(song, F64(width))
  for row, verse in verses {
    labels = labels_of(lines, row)
    expect labels.map(it => it.1.text) == lyrics[row].map(it => it.text)
    sung = verse.sounds().filter(sound => sound.voice is :begins(_))
    for at, (index, label) in labels {
      (system, start) = (lines[index].system, sung[at].start)
      expect label.syllable == at and label.is_pinned == (lyrics[row][at].tick is not none)
      expect start == (lyrics[row][at].tick else start)
      expect system.columns.filter(it => it.x == label.x).map(it => it.start) == [start]
      expect drawn_barlines_before(lines, index, label.x) == barlines_before(song.tune, start)
      expect system.left < label.left() and label.right() < system.width
      if at > 0 and labels[at - 1].0 == index { expect labels[at - 1].1.right() < label.left() }

      is_divided = sung.count(it => it.place.note == sung[at].place.note) == 2
      expect label.cue == if is_divided { some(sung[at].length) } else { none }
    }
  }
}

test "on any tune, a word has a hyphen between its syllables, and no breath or rest" (
  sketch: Sketch,
  width: Width,
) {
  (song, lyrics) = sketch.song()
  lines = engraved(song, F64(width))
  var gaps = List<(Int, F64)>()
  for line in lines {
    for column in line.system.columns {
      if column.has_breath { gaps.push((line.index, column.x + column.right)) }
      if column.head is some(head) and head.step is none { gaps.push((line.index, column.x)) }
    }
  }

  expect gaps.size >= song.tune.notes.count(note => note.has_breath or note.is_rest())
  for row, verse in lyrics {
    spots = labels_of(lines, row).map(((index, label)) => (index, label.x))
    hyphens = lines.flat_map(line => line.rows[row].hyphens.map(x => (line.index, x)))
    for next in 1..verse.size {
      (from, to) = (spots[next - 1], spots[next])
      expect hyphens.any(it => from < it < to) == not verse[next - 1].ends_word
      expect verse[next - 1].ends_word or not gaps.any(it => from < it < to)
    }
  }
}

test "on any tune, the ball lands on each syllable as it begins" (sketch: Sketch, width: Width) {
  song = sketch.song().0
  verses = verse_settings(song)
  lines = engraved(song, F64(width))
  for row, verse in verses {
    sung = verse.sounds().filter(sound => sound.voice is :begins(_))
    expect sung.map(
      sound => ball_at(lines, row, verse.sounds(), F64(sound.start))
        .map(it => (it.line, it.x, it.lift))
    ) == labels_of(lines, row).map(((index, label)) => some((index, label.x, 0.0)))
  }
}

fn baselines(melody: Str, verses: [Str]) -> List<F64> {
  one_line(melody, verses).rows.map(row => row.baseline)
}

test "a row only moves down if something is in its way" {
  usual = [119.0, 153.0]
  expect baselines("G3:4 C#4:4 B4:4 C6:4", ["la la la la", "gy gy gy gy"]) == usual
  expect baselines("G4:4", ["la la", "la"]) == usual

  // The low note is nowhere near the small notes, and there's no word over those of verse 2.
  expect baselines("G3:8! G4:8", ["la la la", ""]) == usual
  expect baselines("G4:4", ["", "la la"]) == usual

  expect baselines("G4:4", ["la", "la la"]) == [119.0, 159.0]
  expect baselines("G#3:4", ["strength", "la"]) == [124.5, 158.5]
  expect baselines("G3:4", ["la la", "la"]) == [136.5, 170.5]
}

test "only the line that needs more height gets it" {
  song = with_verses(Tune { notes: notes("G3:16 G4:16!") }, ["la la la"])
  expect engraved(song, 100.0).map(line => line.height()) == [153.5, 136.0]
}

fn is_refrain_at(tune: Tune, note: Int) -> Bool? {
  if tune.notes[note].pitch is none { none } else { tune.notes[note].is_refrain }
}

test "on any tune, each part's syllables are drawn once, in order, under its own notes" (
  sketch: Sketch,
  width: Width,
) {
  (song, lyrics, refrain_lyrics) = sketch.song_with_refrain()
  lines = engraved(song, F64(width))
  in_refrain =
    lines.flat_map(line => (line.row_of(:refrain)?.labels else []).map(it => (line.index, it)))
  for (labels, expected, is_refrain) in [
    (labels_of(lines, 0), lyrics[0], false),
    (labels_of(lines, 1), lyrics[1], false),
    (in_refrain, refrain_lyrics, true),
  ] {
    expect labels.map(it => it.1.text) == expected.map(it => it.text)
    for at, (index, label) in labels {
      column =
        lines[index].system.columns.first_where(it => it.x == label.x) else panic("it's in one")
      expect is_refrain_at(song.tune, column.note) == is_refrain
      expect column.start == (expected[at].tick else column.start)
    }
  }
}

// From where to where each of a row's syllables, hyphens and lines is drawn.
fn spans(row: Row) -> List<(F64, F64)> {
  row.labels.map(it => (it.left(), it.right()))
    + row.hyphens.map(x => (x - 2.5, x + 2.5))
    + row.extenders
}

fn rows_of(line: Line, part: Part) -> List<Row> { line.rows.filter(it => it.stanza.part() == part) }

test "on any tune, nothing of one part's runs under the other's notes" (
  sketch: Sketch,
  width: Width,
) {
  song = sketch.song_with_refrain().0
  for line in engraved(song, F64(width)) {
    for column in line.system.columns {
      is_refrain = is_refrain_at(song.tune, column.note) else continue
      others = rows_of(line, if is_refrain { :verses } else { :refrain }).flat_map(spans)
      for (from, to) in others {
        expect to <= column.x - column.left or column.x + column.right <= from
      }
    }
  }
}

test "on any tune, the refrain only has a row to itself where no verse has one" (
  sketch: Sketch,
  width: Width,
  shown: u8,
) {
  song = sketch.song_with_refrain().0
  verses = verse_settings(song)[..shown % 3]
  for line in engrave(song.tune, verses, refrain_setting(song), F64(width)) {
    parts = line.system.columns.filter_map(it => is_refrain_at(song.tune, it.note))
    shown_verses = if parts.has(true) and not parts.has(false) {
      []
    } else {
      verses.map(it => it.stanza)
    }

    expect line.rows.map(it => it.stanza)
      == shown_verses + if parts.has(true) { [Stanza.refrain] } else { [] }
    if line.row_of(:refrain) is some(row) {
      expect row.baseline == line.rows[0].baseline
      expect 119.0 <= row.baseline < line.top() + line.height()
    }
  }
}

test "on any tune, each passage has a heading, and a breath or a rest at each end" (
  sketch: Sketch,
  width: Width,
) {
  song = sketch.song_with_refrain().0
  lines = engraved(song, F64(width))
  var was_refrain = false, has_breathed = true
  for line in lines {
    for column in line.system.columns {
      if is_refrain_at(song.tune, column.note) is some(is_refrain) {
        expect column.has_heading == (is_refrain and not was_refrain)
        expect is_refrain == was_refrain or has_breathed
        was_refrain = is_refrain
        has_breathed = column.has_breath
      } else {
        expect not column.has_heading
        has_breathed = true
      }
    }
  }
}

test "a verse's notice stands clear of the refrain in its row, or is left out" {
  (width, is_shown) = each((480.0, true), (240.0, false))
  song = Song {
    tune: Tune { notes: notes("[C4:4] D4:4!") },
    verses: [Verse { id: 1, text: "la la" }, Verse { id: 2, text: "la la" }],
    refrain: Verse { id: 0, text: "hey" },
  }

  line = engraved(song, width)[0]
  word = line.row_of(:refrain)?.labels[0] else panic("the refrain fits")
  expect (line.rows[0].notice is some(x) and x > word.right()) == is_shown
  expect (line.rows[0].notice is not none) == is_shown and line.rows[1].notice == 34.0
}

test "on any tune, the ball lands on each syllable of the verse and the refrain, in turn" (
  sketch: Sketch,
  width: Width,
) {
  song = sketch.song_with_refrain().0
  lines = engraved(song, F64(width))
  for at, verse in verse_settings(song) {
    var written = List<(Int, F64, F64)>()
    for line in lines {
      for row in line.rows.filter(it => it.stanza == :verse(at) or it.stanza == :refrain) {
        written.extend(row.labels.map(label => (line.index, label.x, row.baseline)))
      }
    }

    sung = with_refrain(song.tune, verse.sounds(), refrain_setting(song).sounds())
    var landed = List<(Int, F64, F64)>()
    for sound in sung {
      ball = ball_at(lines, at, sung, F64(sound.start)) else panic("it's always somewhere")
      if sound.voice is :begins(_) { landed.push((ball.line, ball.x, ball.baseline)) }
    }

    expect landed == written.sorted_by(it => (it.0, it.1))
  }
}

test "a slur is dashed if a verse leaves out a note under it" {
  song = Song {
    tune: Tune { notes: notes("C4:4 D4:4{each("", "~")}") },
    verses: [
      Verse { id: 1, text: "ah" },
      Verse { id: 2, text: "oh", left_out: Set.of([each(Size(0), Size(1))]) },
    ],
  }

  expect engraved(song, 900.0)[0].slurs.map(it => it.stroke) == [:dashed]
}

test "on any tune, a verse that fits has a small rest for each note that it leaves out" (
  sketch: Sketch,
  width: Width,
  chosen: List<u8>,
) {
  var song = sketch.song_with_refrain().0
  if song.tune.notes.is_empty() { return }

  // The first verse is written to fit what's left. The second takes its chance.
  left_out = Set.of(chosen.map(it => Size(it % song.tune.notes.size)))
  song.verses[0] = sketch.verse_without(left_out)
  song.verses[1].left_out = left_out
  verses = verse_settings(song)
  expect verses[0].obstacle() is none
  lines = engraved(song, F64(width))
  for at, verse in verses {
    var drawn = List<(Int, Length)>(), expected = List<(Int, Length)>()
    for line in lines {
      row = line.row_of(:verse(at)) else continue
      for (x, length) in row.rests {
        column = line.system.columns.first_where(it => it.x == x) else panic("it's in one")
        drawn.push((column.start, length))
        for (from, to) in spans(row) + rows_of(line, :refrain).flat_map(spans) {
          expect to < x - 8.0 or x + 8.0 < from
        }
      }
    }

    for index, note in song.tune.notes {
      if left_out.has(index)
          and is_refrain_at(song.tune, index) == false
          and verse.obstacle() is none {
        expected.push((song.tune.start_of(index), note.length))
      }
    }

    expect drawn == expected
  }
}

// A tie carries a pitch over, if the head has no sign of its own. Between two heads on one line or
// space, some singers take any curve for a tie, and others only one that stays there.
fn pitches_as_read(lines: [Line], key: KeySignature, is_any_curve_a_tie: Bool) -> List<Int?> {
  var pitches = List<Int?>(), signs = Map<(Int, Int), Int>(), before: Spelling? = none
  for line in lines {
    for column in line.system.columns {
      head = column.head else continue
      step = head.step else {
        pitches.push(none)
        continue
      }

      bar = drawn_barlines_before(lines, line.index, column.x)
      curve = line.slurs.first_where(slur => slur.heads[1..].any(it => it.0 == column.x))
      is_tied = curve is some(slur) and (is_any_curve_a_tie or slur.heads.all(it => it.1 == step))
      if head.accidental is some(shift) { signs[(bar, step)] = shift }
      now = if head.accidental is none and is_tied and before is some(held) and held.step == step {
        held
      } else {
        Spelling { step, shift: signs.get((bar, step)) else key_shift(key, step) }
      }

      pitches.push(now.pitch())
      before = now
    }
  }

  pitches
}

// They're so close that neighbors often share a line or a space.
type ClosePitch = Int where 64 <= it <= 68

test "on any tune, a musician reads the pitches that are played" (
  drawn: List<(ClosePitch?, Length, Stretch)>,
  key: KeySignature,
  meter: Meter,
  pickup: Pickup,
  word_counts: List<u8>,
  width: Width,
) {
  tune = Tune {
    notes: drawn.map(((pitch, length, stretch)) => Note {
      pitch: pitch.map(it => it),
      length,
      stretch,
    }),
    key,
    meter,
    pickup: pickup % meter.bar_ticks,
  }

  texts =
    word_counts[..min(word_counts.size, 2)].map(count => "la ".repeat(count % (drawn.size + 1)))
  lines = engraved(with_verses(tune, texts.map(text => text[..])), F64(width))
  played = lines
    .flat_map(line => line.system.columns.filter(it => it.head is not none))
    .map(column => tune.notes[column.note].pitch.map(it => Int(it)))
  for is_any_curve_a_tie in [true, false] {
    expect pitches_as_read(lines, key, is_any_curve_a_tie) == played
  }
}
