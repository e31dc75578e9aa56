// Reads the signs in front of the notes, on the score and the sheet.
import test_tabs { BrowserTab, css }
import ./helpers { open_saved, open_song, quarters }
import ./music/shorthand { notes }
import ./music/tune { Tune }
import ./songs/song { Song }
import ./songs/verse { Verse }

with test_tabs

// The sign in front of a head, which is counted from 1.
fn sign_at(tab: BrowserTab, part: Str, head: Int) -> Text? {
  before = "{part} .staff > g:has(+ :nth-child({head} of .head))"
  ["sharp", "flat", "natural"]
    .first_where(sign => tab.count(css("{before} > .{sign}")) == 1)
    .map(sign => "{sign}")
}

fn expect_sign(tab: BrowserTab, head: Int, sign: Text?) {
  expect sign_at(tab, ".score", head) == sign
  tab.click("Print sheet")
  expect sign_at(tab, ".printout", head) == sign
  tab.click("Large print")
  expect sign_at(tab, ".printout", head) == sign
}

test "a slur over a barline to another pitch in the same space has its sign, and a tie has none" {
  (key, middle, sign): (Int, Str, Text?) =
    each((0, "F#4:4 F4:4~", "natural"), (1, "F4:4 F#4:4~", "sharp"), (0, "F#4:8", none))
  tab = open_saved(Song {
    tune: Tune { notes: notes("D4:4 E4:4 G4:4 {middle} E4:4 D4:4"), key },
    verses: [Verse { id: 1, text: "sing we all night-ly now" }],
  })

  expect tab.count(css(".slur.solid")) == 1
  expect_sign(tab, 5, sign)
}

// Only the first verse stretches from the B flat onto the B.
fn open_five_and_six() -> BrowserTab {
  open_song("{quarters("G4 A4 C5 Bb4", limits: "!^")} B4:4! C5:4!^", [
    "one two three four five",
    "one two three four five six",
  ])
}

test "a dashed slur to another pitch in the same space has its sign" {
  tab = open_five_and_six()
  expect tab.count(css(".slur")) == 1 and tab.count(css(".slur.dashed")) == 1
  expect_sign(tab, 5, "natural")
}

test "on the sheet, a slur, its sign and its footnote follow the verses that are ticked" {
  (unticked, slurs, sign, footnote): (Int?, (Int, Int), Text?, Str) = each(
    (none, (0, 1), "natural", "A dashed slur is for some verses only."),
    (2, (1, 0), "natural", ""),
    (1, (0, 0), none, ""),
  )

  tab = open_five_and_six()
  tab.click("Print sheet")
  if unticked is some(verse) { tab.click(css(".options label:nth-child({verse}) input")) }
  expect (tab.count(css(".printout .slur.solid")), tab.count(css(".printout .slur.dashed")))
    == slurs
  expect sign_at(tab, ".printout", 5) == sign and tab.texts(css(".footnote")).join("") == footnote
}

// The first and the last head that each curve reaches, counted from 1.
fn curves(tab: BrowserTab, part: Str) -> List<(Int, Int)> {
  heads = tab.bounding_boxes(css("{part} .head"))
  tab.bounding_boxes(css("{part} .slur")).map(
    curve => (heads.count(it => it.x < curve.x), heads.count(it => it.x < curve.x + curve.width))
  )
}

test "within a slur, a tie only has a curve of its own if it carries an accidental" {
  (pitch, sharps, expected): (Str, Int, List<(Int, Int)>) =
    each(("F#4", 1, [(3, 4), (4, 5), (5, 6)]), ("F4", 0, [(3, 6)]))
  tab = open_song("D4:4 E4:4 G4:4 {pitch}:8~ E4:4~ D4:8", ["sing we all now"])
  expect tab.count(css(".score .sharp")) == sharps and curves(tab, ".score") == expected
  tab.click("Print sheet")
  expect tab.count(css(".printout .sharp")) == sharps and curves(tab, ".printout") == expected
}
