import ../music/tune { Note }
import ../fitting/rules { Place }
import ./fits { refrain_setting, verse_settings }
import ./pins { workable_pins }
import ./renumbering { insert_note, remove_note }

test "a song reads back from its file" (song: Song) {
  expect json.try_decode<Song>(json.encode(song)) == song
}

expect read_song(`{"verses":[{"id":7},{"id":7}]}`)?.verses.map(it => it.id) == some([1, 2])

test "a verse can be added after one that has the highest id" {
  var song = read_song(`{"verses":[{"id":9223372036854775807},{"id":1}]}`) else panic("it's a song")
  song.add_verse()
  expect song.verses.map(verse => verse.id) == [Int.max_value(), 1, 2]
}

test "whatever a file holds, every edit can be made to it" (saved: Song, note: Note, typed: Text) {
  var song = read_song(json.encode(saved)) else {
    expect saved.verses.is_empty()
    return
  }

  in_text_box = typed.replace("\r", "\n")
  song.add_verse()
  insert_note(edit song, 0, note)
  for at, verse in verse_settings(song) {
    _ = workable_pins(song.tune, :verses, song.verses[at])
    if not verse.syllables.is_empty() { song.verses[at].toggle_stress(0) }
    _ = song.verses[at].retype("{in_text_box}{song.verses[at].text}", caret: in_text_box.size)
  }

  _ = workable_pins(song.tune, :refrain, song.refrain)
  if not refrain_setting(song).syllables.is_empty() { song.refrain.toggle_stress(0) }
  _ = song.refrain.retype("{in_text_box}{song.refrain.text}", caret: in_text_box.size)
  song.verses[0].toggle_note(0)
  if not note.is_rest() { song.tune.toggle_refrain(0) }
  remove_note(edit song, song.tune.notes.size - 1)

  // The page's own edits leave nothing to mend.
  expect read_song(json.encode(song)) == song
}

test "a file's verse only leaves out notes that are there, and its refrain leaves out none" {
  saved = `{"tune":{"notes":[NOTE,NOTE]},"verses":[WORDS],"refrain":WORDS}`
    .replace("NOTE", `{"pitch":60,"length":"quarter"}`)
    .replace("WORDS", `{"stet_version":2,"id":1,"left_out":[2,1,72057594037927936]}`)
  song = read_song(saved) else panic("it's a song")
  expect song.verses[0].left_out.keys() == [1] and song.refrain.left_out.is_empty()
}

// The page never writes a note twice, so that's refused as any other malformed value is.
expect read_song(`{"verses":[{"stet_version":2,"id":1,"left_out":[1,1]}]}`) is none

table LineEnd | text: Str {
  unix        | "\n"
  windows     | "\r\n"
  old_mac     | "\r"
}

test "a file's lines come through whichever way they end" (lines: List<(Text, LineEnd)>) {
  var saved = "", expected = ""
  for (typed, line_end) in lines {
    line = "a{typed.replace("\r", "")}."
    saved.add("{line}{line_end.text}")
    expected.add("{line}\n")
  }

  words = Verse { id: 1, text: saved }
  opened = read_song(json.encode(Song { verses: [words], refrain: words }))
  expect opened?.verses.map(verse => verse.text) == some([expected])
  expect opened?.refrain.text == expected
}

// What can come before a syllable. The page didn't use to sing any of it.
table Lead | typed: Str         | sung: Int {
  space    | " "                | 0
  hyphen   | "-"                | 0
  dash     | " -\r\n"           | 0
  plus     | " + "              | 0
  and_sign | " & "              | 1
  joined   | "-&-"              | 1
  dressed  | "\n« *⁊, » "       | 1
  several  | " & && \u{200b}& " | 3
  touching | " &"               | 0
}

// What used to be sung as a part of the syllable before it, and how many of its own it has now.
table Tail | typed: Str   | sung: Int {
  nothing  | ""           | 0
  dash     | "—*how"      | 1
  trailing | "…”"         | 0
  and_sign | "–&"         | 1
  several  | "...a…b——“c" | 3
}

test "a song that an older page saved keeps each pin on its syllable and its note" (
  words: List<(Lead, Tail, Place?)>,
  sang_signs: Bool,
) {
  var text = "", saved_pins = List<Text>(), expected = List<Pin>(), old_count = 0, count = 0
  for (lead, tail, pinned_to) in words {
    text.add("{lead.typed}la{tail.typed}")
    count += lead.sung
    if sang_signs { old_count += lead.sung }
    if pinned_to is some(drawn) {
      place = Place { ..drawn, note: drawn.note % 3 }
      saved_pins.push(
        json.fill(
          `{"syllable":?,"place":{"note":?,"is_second":?},"letter":1,"last_letter":2}`,
          old_count,
          place.note,
          place.is_second,
        )
      )
      expected.push(Pin { syllable: count, place, letter: 1, last_letter: 2 })
    }

    old_count += 1
    count += 1 + tail.sung
  }

  // The text ends with an "&".
  if sang_signs { old_count += 1 }

  // Only a hand can have written this one. It was on no syllable, and mustn't land on one.
  saved_pins.push(json.fill(`{"syllable":?,"place":{"note":0}}`, old_count))

  var saved = `{"tune":{"notes":[NOTE,NOTE,NOTE]},"verses":[{ID,"text":TEXT,"pins":[PINS]}]}`
    .replace("ID", if sang_signs { `"stet_version":2,"id":1` } else { `"id":1` })
    .replace("NOTE", `{"pitch":60,"length":"quarter"}`)
    .replace("PINS", saved_pins.join(","))
    .replace("TEXT", json.quote("{text} &"))
  for _ in 0..3 {
    song = read_song(saved) else panic("it's a song")
    expect song.verses[0].pins == expected and syllables(song.verses[0].text).size == count + 1
    saved = json.encode(song)
  }
}
