import ../fitting/lyrics { syllables }
import ../fitting/rules { Problem }
import ../music/shorthand { notes }
import ../songs/samples
import ../songs/song { problem_for }

fn one_line(melody: Str, verses: [Str]) -> Line {
  tune = Tune { notes: notes(melody) }
  engrave(tune, verses.map(text => Setting(Problem { tune, syllables: syllables(text) })), 900.0)[0]
}

test "a stretch has hyphens inside a word, and a line at its end" {
  line = one_line("C4:4 D4:4~ E4:4 F4:2~ G4:2~", ["glo-ry"])
  heads = line.system.columns.filter(it => it.head is not none).map(it => it.x)
  row = line.rows[0]
  expect row.labels.map(it => it.x) == [heads[0], heads[2]] and row.hyphens == [heads[1]]
  expect row.extenders.map(it => it.1) == [heads[4] + 6.0]
  expect line.slurs.map(it => (it.stroke, it.heads.size)) == [(:solid, 2), (:solid, 3)]
}

test "a slur is dashed if one verse doesn't use it" {
  expect one_line("C4:4 D4:4", ["ah", "oh"]).slurs.map(it => it.stroke) == [:solid]
  expect one_line("C4:4 D4:4", ["ah", "oh no"]).slurs.map(it => it.stroke) == [:dashed]
  expect one_line("C4:4 D4:4", ["oh no"]).slurs.is_empty()
  expect one_line("C4:12 D4:8", ["oh no"]).slurs.map(it => it.stroke) == [:solid]
}

test "a divided note gets cue notes in its own verse, and the staff keeps one head" {
  line = one_line("C4:6", ["a-way", "go"])
  expect line.rows.map(row => row.labels.map(it => it.cue)) == [[:quarter, :eighth], [none]]
  expect line.system.columns.count(it => it.head is not none) == 1
}

test "at any width, every syllable is drawn once, in order, clear of its neighbors" {
  (song, width) = (samples.all()[each(0..3)], each(300.0, 640.0, 1100.0))
  verses = song.verses.map(verse => Setting(problem_for(song.tune, verse)))
  lines = engrave(song.tune, verses, width)
  for at, verse in verses {
    expect lines.flat_map(line => line.rows[at].labels.map(it => it.text))
      == verse.syllables.map(it => it.text)
    for line in lines {
      labels = line.rows[at].labels
      for next in 1..labels.size { expect labels[next - 1].right() < labels[next].left() }
    }
  }
}
