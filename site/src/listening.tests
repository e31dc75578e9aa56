// Listens to the preview, and compares what's heard with what's written.
import test_tabs { BrowserTab, wait }
import ./fitting/rules { Place }
import ./helpers {
  four_bars, leave_out, mark_refrain, open_o_come, open_saved, open_song, saved_song, start_singing,
  strict, two_verses,
}
import ./music/tune { Length, Note, Tune }
import ./sketches { Sketch }
import ./songs/fits { verse_settings }
import ./songs/pins { add_pin }
import ./songs/song { Song }
import ./songs/verse { Verse }
import ./state/synthesizer { Synthesizer }

// Times are in seconds. A tone that's never told to fade goes on for ever.
data Heard { hertz: F64, from: F64, fades_at: F64 = 1e12 }

shared type Ear { heard: List<Heard> = [] }

fn now() -> F64 { F64(Clock.now().ms()) / 1000.0 }

Ear is Synthesizer {
  fn strike(edit self, hertz: F64) {
    @hush()
    @heard.push(Heard { hertz, from: now() })
  }

  fn fade_after(edit self, seconds: F64) {
    if edit @heard.last() is some(tone) and tone.fades_at > now() {
      tone.fades_at = now() + seconds
    }
  }

  fn hush(edit self) {
    if edit @heard.last() is some(tone) { tone.fades_at = min(tone.fades_at, now()) }
  }
}

with test_tabs, Synthesizer = Ear {}

// A tone that should be heard, and the length of each note that's in it. Times are in seconds.
data Written { hertz: F64, from: F64, lengths: List<F64> }

fn written(hertz: F64, from: F64, lengths: List<F64>) -> Written {
  Written { hertz, from, lengths }
}

// The preview moves a frame at a time, so it can be this much early or late.
const frame = 0.02

// A tone is at its pitch and its time, and only fades in the last fifth of its last note.
fn expect_heard(start: F64, expected: [Written]) {
  heard = Synthesizer.heard.filter(it => it.from >= start)
  expect heard.size == expected.size
  for at, tone in expected {
    end = start + tone.from + tone.lengths.sum()
    expect (heard[at].hertz - tone.hertz).abs() < 0.01
    expect (heard[at].from - start - tone.from).abs() < frame
    expect end - tone.lengths[tone.lengths.size - 1] / 5.0 - frame
      < heard[at].fades_at
      < end + frame
  }
}

// Returns when it began. It first waits out the sample of any note that has just been chosen.
fn start_listening(tab: BrowserTab, tempo: Int) -> F64 {
  wait(1s)
  start = now()
  start_singing(tab, tempo: tempo)
  start
}

fn expect_preview(tab: BrowserTab, expected: [Written], tempo: Int = 60) {
  start = start_listening(tab, tempo)
  wait(Duration.from_ms(saved_song(tab).tune.ticks() * 15_000 / tempo + 100))
  expect tab.is_visible("Sing along")
  expect_heard(start, expected)
}

const a4 = 440.0
const c5 = 523.25

test "each note is heard at its pitch, at its time and for its length" {
  tab = open_song("A4:4! A4:4! C5:8!", ["one two three"])
  expect_preview(tab, [written(a4, 0.0, [1.0]), written(a4, 1.0, [1.0]), written(c5, 2.0, [2.0])])
}

test "every pitch and every length is heard as it's written, and a rest is silent" {
  var notes = List<Note>(), expected = List<Written>(), hertz = 195.9977, from = 0.0
  for pitch in 55..=84 {
    length = Length.all[pitch % Length.all.size]
    notes.extend([Note { pitch, length }, Note { pitch: none, length: :sixteenth }])

    // At this tempo, a sixteenth takes a tenth of a second.
    expected.push(written(hertz, from, [0.1 * F64(length.ticks)]))
    from += 0.1 * F64(length.ticks + 1)
    hertz *= 1.0594631
  }

  verse = Verse { id: 1, text: "la ".repeat(30) }
  expect_preview(open_saved(Song { tune: Tune { notes }, verses: [verse] }), expected, tempo: 150)
}

test "a divided note is heard in two parts, in its own verse alone" {
  tab = open_song("A4:6", ["a-way", "go"])
  expect_preview(tab, [written(a4, 0.0, [1.0]), written(a4, 1.0, [0.5])])
  tab.type("Verse to sing", "verse 2")
  expect_preview(tab, [written(a4, 0.0, [1.5])])
}

test "Stop ends the sound" {
  tab = open_song("A4:4! C5:4!", ["one two"])
  start = start_listening(tab, 60)
  wait(500ms)
  tab.click("Stop")
  wait(2s)
  expect_heard(start, [written(a4, 0.0, [0.5])])
}

const tied = "A4:4! A4:4~ C5:8"

test "a tie is one tone, and a new pitch or a new syllable is struck" {
  tab = open_song(tied, ["one two"])
  expect_preview(tab, [written(a4, 0.0, [1.0, 1.0]), written(c5, 2.0, [2.0])])
  tab.type("Verse 1", "one two three")
  expect_preview(tab, [
    written(a4, 0.0, [1.0, 1.0]),
    written(c5, 2.0, [1.0]),
    written(c5, 3.0, [1.0]),
  ])
}

test "a stretch over one pitch is one tone, in its own verse alone" {
  var song = saved_song(open_song("A4:4! A4:4! C5:8!", ["one two", "one two three"]))
  add_pin(edit song, :verse(0), 1, Place { note: 2 })
  tab = open_saved(song)
  expect_preview(tab, [written(a4, 0.0, [1.0, 1.0]), written(c5, 2.0, [2.0])])
  tab.type("Verse to sing", "verse 2")
  expect_preview(tab, [written(a4, 0.0, [1.0]), written(a4, 1.0, [1.0]), written(c5, 2.0, [2.0])])
}

test "a tone doesn't fade before a short last note has begun" {
  expect_preview(open_song("A4:16 A4:1~", ["ah"]), [written(a4, 0.0, [4.0, 0.25])])
}

test "each note after the verse's end is struck, even under a slur" {
  tab = open_song("C5:4, A4:4 A4:4~", ["ah"])
  expect_preview(tab, [written(c5, 0.0, [1.0]), written(a4, 1.0, [1.0]), written(a4, 2.0, [1.0])])
}

test "a tone keeps to its notes when the tempo is changed under it" {
  tab = open_song("A4:8 A4:4~ r:4", ["ah"])
  start = start_listening(tab, 60)
  wait(1s)
  (tempo, beat) = each((30, 2.0), (120, 0.5))
  tab.type("Tempo", "{tempo}")
  wait(7s)
  expect_heard(start, [written(a4, 0.0, [1.0 + beat, beat])])
}

test "the refrain is heard alike with each verse, and isn't tied to it" {
  tab = open_song("A4:4, [A4:8]", ["one", "one two"], refrain: "hey ho")
  refrain = [written(a4, 1.0, [1.0]), written(a4, 2.0, [1.0])]
  expect_preview(tab, [written(a4, 0.0, [1.0])] + refrain)
  tab.type("Verse to sing", "verse 2")
  expect_preview(tab, [written(a4, 0.0, [0.5]), written(a4, 0.5, [0.5])] + refrain)
}

test "a stretch over one pitch in the refrain is one tone" {
  tab = open_song("[A4:4 A4:4~] A4:4", ["one"], refrain: "hey")
  expect_preview(tab, [written(a4, 0.0, [1.0, 1.0]), written(a4, 2.0, [1.0])])
}

test "every note is played though the refrain doesn't fit" {
  tab = open_song(strict(four_bars), two_verses, refrain: "la ".repeat(9))
  (c, d, e, f, g) = (261.63, 293.66, 329.63, 349.23, 392.0)
  hertz = [c, d, e, f, g, g, e, c, d, e, f, g, g, f, d, c]
  expect_preview(
    tab,
    List.filled_by(16, at => written(hertz[at], 0.4 * F64(at), [0.4])),
    tempo: 150,
  )
}

test "a verse is silent for the length of a note that it leaves out, and the others sing it" {
  tab = open_o_come()
  leave_out(tab, 2, 0)
  (d4, g4) = (293.66, 392.0)
  both = [
    written(g4, 1.0, [2.0]),
    written(d4, 3.0, [1.0]),
    written(g4, 4.0, [1.0]),
    written(a4, 5.0, [2.0]),
    written(d4, 7.0, [2.0]),
  ]
  expect_preview(tab, both)
  tab.type("Verse to sing", "verse 1")
  expect_preview(tab, [written(g4, 0.0, [1.0])] + both)
}

test "a note that's left out is silent in a tie, and after the verse's end" {
  tab = open_song("A4:4 A4:4~, C5:4 C5:4", ["ah"])
  for note in [1, 3] { leave_out(tab, 1, note) }
  expect_preview(tab, [written(a4, 0.0, [1.0]), written(c5, 2.0, [1.0])])
}

test "a note that was left out is heard once it's the refrain's, whether or not that fits" {
  tab = open_song("A4:4, C5:4!", ["one"], refrain: each("hey", "hey ho"))
  leave_out(tab, 1, 1)
  mark_refrain(tab, 1)
  expect_preview(tab, [written(a4, 0.0, [1.0]), written(c5, 1.0, [1.0])])
}

// Every frame has to be drawn, so these are short.
type ShortSketch = Sketch where 1 <= it.steps.size <= 8

test "on any tune, what's heard is what's written for the verse" (
  sketch: ShortSketch,
  is_second_verse: Bool,
) {
  set_time_limit(120s)
  (song, row) = (sketch.song().0, if is_second_verse { 1 } else { 0 })
  var expected = List<Written>(), from = 0.0, previous: Int? = none
  for sound in verse_settings(song)[row].sounds() {
    (pitch, seconds) = (song.tune.notes[sound.place.note].pitch, 0.1 * F64(sound.length.ticks))
    if sound.voice is :holds(_) and pitch == previous {
      expected[expected.size - 1].lengths.push(seconds)
    } else if pitch is not none {
      // A sketch has only C♯4 and G5.
      expected.push(written(if pitch == 61 { 277.18 } else { 783.99 }, from, [seconds]))
    }

    from += seconds
    previous = pitch
  }

  tab = open_saved(song)
  tab.type("Verse to sing", "verse {row + 1}")
  expect_preview(tab, expected, tempo: 150)
}
