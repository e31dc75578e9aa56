// Reads the signs in front of the notes, on the score and the sheet.
import test_tabs { BrowserTab, css }
import ./helpers { open_saved, open_song, quarters }
import ./music/shorthand { notes }
import ./music/tune { Tune }
import ./songs/song { Song }
import ./songs/verse { Verse }

with test_tabs

// The sign in front of a head, which is counted from 1.
fn sign_at(tab: BrowserTab, part: Str, head: Int) -> Text? {
  before = "{part} .staff > g:has(+ :nth-child({head} of .head))"
  ["sharp", "flat", "natural"]
    .first_where(sign => tab.count(css("{before} > .{sign}")) == 1)
    .map(sign => "{sign}")
}

fn expect_sign(tab: BrowserTab, head: Int, sign: Text?) {
  expect sign_at(tab, ".score", head) == sign
  tab.click("Print sheet")
  expect sign_at(tab, ".printout", head) == sign
  tab.click("Large print")
  expect sign_at(tab, ".printout", head) == sign
}

test "a slur over a barline to another pitch in the same space has its sign, and a tie has none" {
  (key, middle, sign): (Int, Str, Text?) =
    each((0, "F#4:4 F4:4~", "natural"), (1, "F4:4 F#4:4~", "sharp"), (0, "F#4:8", none))
  tab = open_saved(Song {
    tune: Tune { notes: notes("D4:4 E4:4 G4:4 {middle} E4:4 D4:4"), key },
    verses: [Verse { id: 1, text: "sing we all night-ly now" }],
  })

  expect tab.count(css(".slur.solid")) == 1
  expect_sign(tab, 5, sign)
}

test "a dashed slur to another pitch in the same space has its sign" {
  tab = open_song("{quarters("G4 A4 C5 Bb4", limits: "!^")} B4:4! C5:4!^", [
    "one two three four five",
    "one two three four five six",
  ])

  expect tab.count(css(".slur")) == 1 and tab.count(css(".slur.dashed")) == 1
  expect_sign(tab, 5, "natural")
}
