import json
import test_tabs { BrowserTab, css, open_tab }
import ./music/shorthand { notes }
import ./music/tune { Tune }
import ./songs/song { Song }
import ./songs/verse { Verse }

pub fn open_song(melody: Str, texts: [Str], refrain: Str = "") -> BrowserTab {
  verses = List.filled_by(texts.size, at => Verse { id: at + 1, text: texts[at] })
  open_saved(Song {
    tune: Tune { notes: notes(melody) },
    verses,
    refrain: Verse { id: 0, text: refrain },
  })
}

// Quarter notes that may not be divided or stretched onto, as in "C4 D4, [E4]".
pub fn strict(pitches: Str) -> Text { quarters(pitches, limits: "!^") }

pub fn quarters(pitches: Str, limits: Str = "") -> Text {
  marked = pitches.words().list().map(word => {
    end = word.bytes.find_where(byte => byte.is_digit()).map(at => at + 1)
      else panic("it has an octave")
    "{word[..end]}:4{limits}{word[end..]}"
  })

  marked.join(" ")
}

pub fn mark_refrain(tab: BrowserTab, note: Int) {
  tab.click(css("#note-{note}"))
  tab.click("Refrain for this phrase")
}

pub fn open_saved(song: Song) -> BrowserTab {
  tab = open_tab("/")
  tab.store(:unsent, "song", json.encode(song))
  tab.reload()
  tab
}

pub fn saved_song(tab: BrowserTab) -> Song {
  json.try_decode<Song>(tab.stored(:unsent, "song") else "") else panic("a song is saved")
}

// Reads a verse off the drawing. Each syllable is followed by the number of the head that it's
// under, or by "+" if it's between two.
pub fn underlaid(tab: BrowserTab, row: Int) -> Text {
  heads = List.filled_by(tab.count(css(".score .head")), at => {
    transform = tab.attribute(css(".score .staff > :nth-child({at + 1} of .head) > g"), "transform")
    (transform else "").replace("translate(", "").cut(' ').0.to_float()
      else panic("a head has an x")
  })

  var found = List<Text>()
  for at, text in tab.texts(css(".score .verse-{row} .lyric")) {
    x = tab.attribute(css("#syllable-{row}-{at} text"), "x")?.to_float()
      else panic("a lyric has an x")
    head = heads.find_where(it => (it - x).abs() < 0.1)
    found.push(if head is some(index) { "{text}{index + 1}" } else { "{text}+" })
  }

  found.join(" ")
}
