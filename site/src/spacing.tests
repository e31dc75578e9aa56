// Measures what Chromium draws, to see that the marks keep clear of each other.
import test_tabs { BoundingBox, BrowserTab, css }
import unicode
import ./helpers { open_saved, open_song }
import ./music/pitch { KeySignature }
import ./music/shorthand
import ./music/tune { Length, Note, Tune }
import ./songs/song { Song }
import ./songs/verse { Verse }

with test_tabs

fn boxes(tab: BrowserTab, part: Str, marks: Str) -> List<BoundingBox> {
  target = css("{part} :is({marks})")
  if tab.count(target) == 0 { [] } else { tab.bounding_boxes(target) }
}

// A slur's own box takes in the empty space under its arch, so it's measured in short pieces.
fn slur_pieces(tab: BrowserTab, part: Str) -> List<BoundingBox> {
  var pieces = List<BoundingBox>()
  for line in 1..=tab.count(css("{part} .system")) {
    system = "{part} .system[aria-label='Line {line}']"
    for at, whole in boxes(tab, system, ".slur") {
      path = tab.attribute(css("{system} .staff > :nth-child({at + 1} of .slur)"), "d") else ""
      numbers =
        path.replace("M", "").replace("C", " ").words().list().filter_map(it => it.to_float())
      (xs, ys) = (along_curve(numbers, 0), along_curve(numbers, 1))
      (scale, top) = (whole.width / (numbers[6] - numbers[0]), ys.min() else 0.0)
      for next in 1..xs.size {
        pieces.push(BoundingBox {
          x: whole.x + scale * (xs[next - 1] - xs[0]),
          y: whole.y + scale * (min(ys[next - 1], ys[next]) - top),
          width: scale * (xs[next] - xs[next - 1]),
          height: scale * (ys[next] - ys[next - 1]).abs(),
        })
      }
    }
  }

  pieces
}

// The x, for 0, or the y, for 1, of points along a cubic curve.
fn along_curve(numbers: [F64], axis: Int) -> List<F64> {
  List.filled_by(33, step => {
    (t, u) = (F64(step) / 32.0, 1.0 - F64(step) / 32.0)
    u * u * (u * numbers[axis] + 3.0 * t * numbers[2 + axis])
      + t * t * (3.0 * u * numbers[4 + axis] + t * numbers[6 + axis])
  })
}

// Whether there's less than half a pixel between them.
fn touch(a: BoundingBox, b: BoundingBox) -> Bool {
  a.x - 0.5 < b.x + b.width
    and b.x - 0.5 < a.x + a.width
    and a.y - 0.5 < b.y + b.height
    and b.y - 0.5 < a.y + a.height
}

fn expect_apart(marks: [BoundingBox], others: [BoundingBox]) {
  for mark in marks { expect others.filter(other => touch(mark, other)) == [] }
}

fn expect_headings_clear(tab: BrowserTab, part: Str, marks: [BoundingBox]) {
  headings = boxes(tab, part, ".passage")
  expect_apart(
    headings,
    marks + boxes(tab, part, ".breath, .bar-number, .meter, .strong-beat, .limit"),
  )
  systems = boxes(tab, part, ".system")
  for at, heading in headings {
    expect_apart([heading], headings[at + 1..])
    expect systems.any(
      it => it.x <= heading.x
        and heading.x + heading.width <= it.x + it.width
        and it.y <= heading.y
        and heading.y + heading.height <= it.y + it.height
    )
  }
}

fn expect_rests_clear(tab: BrowserTab, part: Str, marks: [BoundingBox]) {
  rests = boxes(tab, part, ".small-rest")
  expect_apart(
    rests,
    marks + boxes(tab, part, ".cue, .extender, .hyphen, .squiggle, .pin, .verse-number"),
  )
  for at, rest in rests { expect_apart([rest], rests[at + 1..]) }
}

fn expect_clear(tab: BrowserTab, part: Str) {
  // A ledger line is drawn as a barline.
  music = boxes(tab, part, ".head, .barline, .sharp, .flat, .natural") + slur_pieces(tab, part)
  words = boxes(tab, part, ".lyric, .unfitted")
  expect_apart(words, music)
  expect_apart(
    boxes(tab, part, ".cue"),
    music + words + boxes(tab, part, ".extender, .hyphen, .squiggle"),
  )
  for at, word in words { expect_apart([word], words[at + 1..]) }
  if tab.count(css("{part} .small-rest")) > 0 { expect_rests_clear(tab, part, music + words) }
  if tab.count(css("{part} .passage")) > 0 { expect_headings_clear(tab, part, music + words) }
}

fn expect_clear_on_screen_and_sheet(tab: BrowserTab) {
  expect_clear(tab, ".score")
  tab.click("Print sheet")
  expect_clear(tab, ".printout")
  tab.click("Large print")
  expect_clear(tab, ".printout")
}

test "small notes are clear of low notes and the verse above, and a low sharp of the words" {
  tab = open_song("A3:4 A3:4 G#3:4 A3:4", ["la ".repeat(8), "gy ".repeat(8), "py ".repeat(8)])
  expect boxes(tab, ".score", ".cue").size == 24 and boxes(tab, ".score", ".sharp").size == 1
  expect boxes(tab, ".score", ".barline").size == 9
  expect_clear_on_screen_and_sheet(tab)
}

test "the marks are clear of each other at every pitch" {
  set_time_limit(180s)

  // Between them, these keys give the lowest notes a sharp, a flat and a natural.
  pitch = each(55..=84)
  key = if pitch < 60 { each(-2, 0, 3) } else { 0 }
  notes = [Note { pitch, length: :dotted_eighth }, Note { pitch, length: :half }]
  verses = [Verse { id: 1, text: "Ŵy ".repeat(4) }, Verse { id: 2, text: "Él Él" }]
  tab = open_saved(Song { tune: Tune { notes, key }, verses })
  expect_clear_on_screen_and_sheet(tab)

  // Now the first row has no small notes.
  tab.click(css(".options label:first-child input"))
  expect_clear(tab, ".printout")
}

test "small notes are clear of a slur that comes down past them" {
  tab = open_song("C5:12^ G3:12!~ A3:12!^", ["Ŵy-*gy Ål"])
  expect boxes(tab, ".score", ".cue").size == 2 and slur_pieces(tab, ".score").size == 2 * 32
  expect_clear_on_screen_and_sheet(tab)
}

// In each, the second accidental is on a note that's slurred from its own line or space.
table Turn   | key: KeySignature | melody: Str {
  natural    | 0                 | "F#4:4 F4:4~"
  sharp      | 1                 | "F4:4 F#4:4~"
  flat       | -2                | "E4:4 Eb4:4~"
  lowest     | 0                 | "G#3:4 G3:1~"
  above      | 0                 | "Bb4:4 B4:4~"
  high_sharp | 1                 | "F5:4 F#5:4~"
  highest    | -1                | "B5:4 Bb5:4~"
  top_flat   | -6                | "C6:4 B5:4~"
  midway     | 0                 | "C4:2 F#5:2~ F5:8~ D4:8~"
  after_tie  | 0                 | "F#4:6 F4:1~"
}

test "the sign that a slur leads to is clear of it, and the slur of the words and “Refrain”" {
  set_time_limit(180s)
  (turn, is_refrain) = (each(Turn.all), each(false, true))
  notes = shorthand.notes(turn.melody).map(note => Note { ..note, is_refrain })
  words = Verse { id: 1, text: "strengthstrength" }
  tab = open_saved(Song {
    tune: Tune { notes, key: turn.key, pickup: 4 },
    verses: [if is_refrain { Verse { id: 1 } } else { words }],
    refrain: if is_refrain { words } else { Verse { id: 0 } },
  })

  expect_turn_clear(tab, ".score")
  expect_clear_on_screen_and_sheet(tab)
  expect_turn_clear(tab, ".printout")
}

test "at the start of a line, the sign that a slur leads to is clear of it" {
  tab = open_song("F#4:16~ F4:16~ ".repeat(12), [""])
  expect tab.count(css(".score .system")) > 1
  expect_turn_clear(tab, ".score")
}

fn expect_turn_clear(tab: BrowserTab, part: Str) {
  signs = boxes(tab, part, "g:has(> :is(.sharp, .flat, .natural)):has(+ .head)")
  expect signs.size > 1
  expect_apart(signs[1..], slur_pieces(tab, part) + boxes(tab, part, ".barline[d*=V], .lyric"))
}

// Between them, these are stretched, divided, misplaced and refused.
table Words | text: Str {
  blank     | ""
  one       | "jy"
  few       | "Ŵy-*gy Ål"
  many      | "*py-*gy *py-*gy *py-*gy"
}

// Each of these is measured in Chromium, so they're small.
data Drawn { notes: List<Note>, key: KeySignature, verses: (Words, Words, Words) }
  where 1 <= notes.size <= 4

// The third words are the refrain's.
fn Drawn.song(self) -> Song {
  Song {
    tune: Tune { notes: @notes, key: @key },
    verses: [Verse { id: 1, text: @verses.0.text }, Verse { id: 2, text: @verses.1.text }],
    refrain: Verse { id: 0, text: @verses.2.text },
  }
}

test "the marks are clear of each other in any song of three verses" (drawn: Drawn) {
  set_time_limit(180s)
  var song = drawn.song()
  for edit note in song.tune.notes { note.is_refrain = false }
  song.verses.push(Verse { ..song.refrain, id: 3 })
  song.refrain.text = ""
  expect_clear_on_screen_and_sheet(open_saved(song))
}

test "the marks are clear of each other in any song with a refrain" (drawn: Drawn) {
  set_time_limit(180s)
  expect_clear_on_screen_and_sheet(open_saved(drawn.song()))
}

test "the marks are clear of each other in any song that leaves notes out" (
  drawn: Drawn,
  chosen: (u8, u8),
) {
  set_time_limit(180s)
  var song = drawn.song()
  for at, note in [chosen.0, chosen.1] { song.verses[at].toggle_note(note % drawn.notes.size) }
  expect_clear_on_screen_and_sheet(open_saved(song))
}

test "a small rest of any length is clear of a low note, of words and of the small notes below" {
  set_time_limit(180s)
  length = each(Length.all)
  tab = open_saved(Song {
    tune: Tune { notes: shorthand.notes("G3:1 G#3:{length.ticks} G3:1") },
    verses: [
      Verse { id: 1, text: "Ŵy gy", left_out: Set.of([Size(1)]) },
      Verse { id: 2, text: "Ŵy ".repeat(if length == :sixteenth { 3 } else { 4 }) },
      Verse { id: 3, text: "jy", left_out: Set.of([Size(0), Size(1)]) },
    ],
  })

  expect boxes(tab, ".score", ".small-rest").size == 3
  expect_clear_on_screen_and_sheet(tab)
}

test "the refrain's small notes are clear of low notes, and its words of the next verse's" {
  tab = open_song("[G#3:4 A3:4] A3:4 [G3:4]", ["gy", "Ŵy Ŵy"], refrain: "Ŵy gy ".repeat(3))
  expect boxes(tab, ".score", ".cue").size == 8
  expect_clear_on_screen_and_sheet(tab)
}

test "“Refrain” is clear of high notes, of the next passage's, and of the line's end" {
  set_time_limit(120s)
  pitch = each("Bb5", "C6", "A4")
  passage = "G4:1!^ [{pitch}:1!^] "
  tab = open_song(
    "[{pitch}:1!^ {pitch}:1~] {passage.repeat(23)}",
    ["i ".repeat(23)],
    refrain: "i ".repeat(24),
  )
  expect boxes(tab, ".score", ".passage").size == 24
  expect_clear_on_screen_and_sheet(tab)
}

test "a verse's notice is clear of the refrain that shares its row" {
  tab = open_song("[C4:4! D4:4!] E4:4!", ["la la"], refrain: "hey ho")
  expect boxes(tab, ".score", ".lyric, .unfitted").size == 3
  expect_clear(tab, ".score")
}

test "wide letters don't run into the next syllable" {
  tab = open_song("G4:1 ".repeat(32), ["ᙱᙱᖅ ᙵᖅ ᖄᖅ ᙳᖅ ".repeat(8)])
  expect boxes(tab, ".score", ".lyric").size == 32
  expect_clear_on_screen_and_sheet(tab)
}

// The layout keeps the boxes round the syllables from overlapping, so each has to stay in its own.
fn expect_within_their_boxes(words: [Text]) {
  tab = open_song("G4:1 ".repeat(words.size), [words.map(word => "*{word}").join(" ")])
  (drawn, rooms) = (boxes(tab, ".score", ".lyric"), boxes(tab, ".syllable", "rect"))
  expect drawn.size == words.size
  var too_wide = List<Text>()
  for at, word in words {
    if drawn[at].width >= rooms[at].width { too_wide.push(word) }
  }

  expect too_wide == []
}

fn letters_in(script: unicode.Script) -> List<Text> {
  List
    .filled_by(0x2e00, code => Char.of(u32(code)) else panic("it's a character"))
    .filter(char => unicode.is_letter(char) and unicode.script(char) == script)
    .map(char => "{char}")
}

test "every letter of a script has room, even in bold and three at a time" {
  set_time_limit(180s)
  script: unicode.Script =
    each(:canadian_aboriginal, :armenian, :georgian, :arabic, :ogham, :tifinagh)
  expect_within_their_boxes(letters_in(script).map(letter => letter.repeat(3)))
}

test "the refrain's italic syllables don't run into each other" {
  words: List<Text> = ["fluff", "jiffy", "strength", "WWW", "ЖМЫШЬ", "тттт", "ψωμ", "ᙱᙱᖅ"]
  tab = open_song("[{"G4:1 ".repeat(16)}", [""], refrain: words.map(it => "*{it} *{it}").join(" "))
  expect boxes(tab, ".score", ".lyric").size == 16
  expect_clear_on_screen_and_sheet(tab)
}

test "Latin, Greek and Cyrillic have room for any letter, and for wide words" {
  set_time_limit(180s)
  script: unicode.Script = each(:latin, :greek, :cyrillic)
  expect_within_their_boxes(letters_in(script) + ["ЖМЫШЬ", "ЩЮШ", "ÆŴŒ", "шьющ", "ψωμ"])
}
