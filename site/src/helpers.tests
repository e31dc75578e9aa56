import json
import test_tabs { BrowserTab, css, open_tab, wait }
import ./music/shorthand { notes }
import ./music/tune { Tune }
import ./songs/song { Song }
import ./songs/verse { Verse }

pub const four_notes = "C4:4 D4:4 E4:4 F4:4"

pub fn open_song(melody: Str, texts: [Str], refrain: Str = "") -> BrowserTab {
  verses = List.filled_by(texts.size, at => Verse { id: at + 1, text: texts[at] })
  open_saved(Song {
    tune: Tune { notes: notes(melody) },
    verses,
    refrain: Verse { id: 0, text: refrain },
  })
}

// Quarter notes that may not be divided or stretched onto, as in "C4 D4, [E4]".
pub fn strict(pitches: Str) -> Text { quarters(pitches, limits: "!^") }

pub fn quarters(pitches: Str, limits: Str = "") -> Text {
  marked = pitches.words().list().map(word => {
    end = word.bytes.find_where(byte => byte.is_digit()).map(at => at + 1)
      else panic("it has an octave")
    "{word[..end]}:4{limits}{word[end..]}"
  })

  marked.join(" ")
}

pub fn mark_refrain(tab: BrowserTab, note: Int) {
  tab.click(css("#note-{note}"))
  tab.click("Refrain for this phrase")
}

pub const leave_out_button = "Leave out of the verse to sing"

// Verses are counted from 1, as they are on the page.
pub fn leave_out(tab: BrowserTab, verse: Int, note: Int) {
  tab.type("Verse to sing", "verse {verse}")
  tab.click(css("#note-{note}"))
  tab.click(leave_out_button)
}

// Only the first verse sings the pickup.
pub fn open_o_come() -> BrowserTab {
  open_saved(Song {
    tune: Tune { notes: notes("G4:4 G4:8 D4:4 G4:4 A4:8 D4:8"), pickup: 4 },
    verses: [
      Verse { id: 1, text: "O *come, all ye *faith-ful" },
      Verse { id: 2, text: "*Sing, choirs of *an-gels" },
    ],
  })
}

pub fn open_saved(song: Song) -> BrowserTab { open_stored(json.encode(song)) }

// Opens the page in a browser that has this text as its song.
pub fn open_stored(text: Str) -> BrowserTab {
  tab = open_tab("/")
  tab.store(:unsent, "song", text)
  tab.reload()
  tab
}

pub fn saved_song(tab: BrowserTab) -> Song {
  json.try_decode<Song>(tab.stored(:unsent, "song") else "") else panic("a song is saved")
}

// Reads a verse off the drawing. Each syllable is followed by the number of the head that it's
// under, or by "+" if it's between two.
pub fn underlaid(tab: BrowserTab, row: Int) -> Text { read_off(tab, ".verse-{row}", "{row}") }

pub fn refrain_underlaid(tab: BrowserTab) -> Text { read_off(tab, ".refrain-row", "refrain") }

fn read_off(tab: BrowserTab, group: Str, id: Str) -> Text {
  var found = List<Text>(), earlier_heads = 0
  for line in 0..tab.count(css(".score .system")) {
    system = "#system-{line}"
    heads = List.filled_by(tab.count(css("{system} .head")), at => {
      transform =
        tab.attribute(css("{system} .staff > :nth-child({at + 1} of .head) > g"), "transform")
      (transform else "").replace("translate(", "").cut(' ').0.to_float()
        else panic("a head has an x")
    })

    for text in tab.texts(css("{system} {group} .lyric")) {
      x = coordinate(tab, css("#syllable-{id}-{found.size} text"), "x")
      head = heads.find_where(it => (it - x).abs() < 0.1)
      found.push(if head is some(index) { "{text}{earlier_heads + index + 1}" } else { "{text}+" })
    }

    earlier_heads += heads.size
  }

  found.join(" ")
}

// Bars 2 and 4 are the refrain's.
pub const four_bars = "C4 D4 E4 F4, [G4 G4 E4 C4], D4 E4 F4 G4, [G4 F4 D4 C4]"

pub const two_verses: List<Text> = [
  "one two three four\nfive six sev-en",
  "red green blue white\nblack brown yel-low",
]

pub const hey_ho = "hey ho hey ho\nsing it a-gain"

// Makes the song as she would, from the tune with no refrain.
pub fn open_hey_ho() -> BrowserTab {
  tab = open_song(strict(four_bars.replace("[", "").replace("]", "")), two_verses)
  for note in [5, 15] { mark_refrain(tab, note) }
  tab.type("Refrain", hey_ho)
  tab
}

// The verdict and the remarks on a card, which is ".refrain" or such as ".verse-0".
pub fn said(tab: BrowserTab, card: Str) -> List<Text> {
  tab.texts(css(".verse-card{card} :is(.badge, .remark)"))
}

pub fn pinned(tab: BrowserTab) -> List<Text> { tab.texts(css(".syllable:has(.pin)")) }

// An attribute that says where something is drawn, such as its "x".
pub fn coordinate(tab: BrowserTab, target: Str, name: Str) -> F64 {
  tab.attribute(target, name)?.to_float() else panic("it's drawn")
}

pub fn carry(tab: BrowserTab, syllable: Str, to: Str) {
  tab.point_at(css(syllable), 10, 10)
  tab.pointer_down()
  tab.point_at(css(to), 10, 20)
  tab.point_at(css(to), 13, 25)
}

pub fn drop_on(tab: BrowserTab, syllable: Str, note: Int) {
  carry(tab, "#syllable-{syllable}", "#note-{note}")
  tab.pointer_up()
}

pub fn start_singing(tab: BrowserTab, tempo: Int = 60) {
  tab.type("Tempo", "{tempo}")
  tab.click("Sing along")
}

// Sings along at one quarter a second, and reads what's lit halfway through each.
pub fn lit_in_turn(tab: BrowserTab, quarter_count: Int) -> Text {
  tab.set_frame_rate(10)
  start_singing(tab)
  var lit = List<Text>()
  for at in 0..quarter_count {
    wait(if at == 0 { 500ms } else { 1s })
    lit.push(tab.texts(css(".singing")).join("+"))
  }

  wait(1s)
  expect tab.is_visible("Sing along")
  lit.join(" ")
}
