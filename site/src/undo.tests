import test_tabs { css }
import ./fitting/rules { Pin, Place }
import ./helpers { four_notes, open_saved, open_song, pinned, saved_song }
import ./music/shorthand { notes }
import ./music/tune { Tune }
import ./songs/song { Song }
import ./songs/verse { Verse }

with test_tabs

test "Undo brings back a verse that was wiped just after it was typed" {
  tab = open_song(four_notes, [""])
  tab.type("Verse 1", "one two three")
  for key in ["ctrl+a", "x"] { tab.press(key) }
  tab.click("Undo")
  expect tab.value("Verse 1") == "one two three"
}

type Stroke = add | backspace | type_over_one | type_over_all | delete_all

// Whether `text` can be had from `whole` by leaving letters out.
fn is_within(text: Str, whole: Str) -> Bool {
  var found = 0
  for byte in whole.bytes {
    if text.bytes.get(found) == byte { found += 1 }
  }

  found == text.size
}

fn Stroke.keys(self, letter: Str) -> List<Text> {
  match self {
    :add => [letter]
    :backspace => ["backspace"]
    :type_over_one => ["shift+left", letter]
    :type_over_all => ["ctrl+a", letter]
    :delete_all => ["ctrl+a", "delete"]
  }
}

test "whatever a box has held, Undo can reach all of it at once" {
  set_time_limit(120s)
  (box, first) = (each("Verse 1", "Title", "Credit"), each(Stroke.all))
  tab = open_song(four_notes, [""])
  for second in Stroke.all {
    var held = List<Text>()
    tab.focus(box)

    // No letter is typed twice, so that one can't stand in for another.
    for key in Stroke.add.keys("a") + Stroke.add.keys("b") + first.keys("c") + second.keys("d") {
      tab.press(key)
      held.push(tab.value(box))
    }

    var reached: List<Text> = [tab.value(box)]
    while tab.is_enabled("Undo") {
      tab.click("Undo")
      reached.push(tab.value(box))
    }

    for text in held { expect reached.any(it => is_within(text, it)) }
  }
}

test "Ctrl+Z in a verse's box brings back a syllable with its pin" {
  tab = open_song(four_notes, ["one two"])
  tab.click("two, verse 1")
  tab.press("p")
  for key in ["end", "backspace", "backspace", "backspace", "ctrl+z"] {
    tab.press_in("Verse 1", key)
  }

  expect tab.value("Verse 1") == "one two" and pinned(tab) == ["two"]
}

test "the keys in a verse's box take the whole song back and forth, whatever was typed" {
  stroke = each(Stroke.all)
  pins = [0, 1, 2].map(at => Pin { syllable: at, place: Place { note: at } })
  tab = open_saved(Song {
    tune: Tune { notes: notes(four_notes) },
    verses: [Verse { id: 1, text: "we go i", pins }],
  })

  before = saved_song(tab)
  tab.press_in("Verse 1", "end")
  for key in stroke.keys("x") + Stroke.backspace.keys("") { tab.press(key) }
  after = saved_song(tab)
  for _ in 0..2 { tab.press("ctrl+z") }
  expect saved_song(tab) == before
  redo = each("ctrl+shift+z", "ctrl+y")
  for _ in 0..2 { tab.press(redo) }
  expect saved_song(tab) == after
}

test "after Ctrl+Z, typing goes on from where the change was" {
  tab = open_song(four_notes, ["ŵ two"])
  for key in ["home", "right", "backspace", "ctrl+z", "s"] { tab.press_in("Verse 1", key) }
  expect tab.value("Verse 1") == "ŵs two"
}

test "typing stays in its verse after Ctrl+Z has put another in front of it" {
  tab = open_song(four_notes, ["one", "two", "three"])
  tab.click("Delete verse 1")
  for key in ["end", "ctrl+z"] { tab.press_in("Verse 1", key) }
  tab.press("s")
  expect saved_song(tab).verses.map(verse => verse.text) == ["one", "twos", "three"]
}

test "a shorter time signature cuts a long pickup, and only Undo brings it back" {
  tab = open_saved(Song {
    tune: Tune { notes: notes(four_notes), pickup: 12 },
    verses: [Verse { id: 1 }],
  })

  for time in ["2/4", "4/4"] {
    tab.type("Time", time)
    expect tab.texts(css(".settings option:checked"))[..2] == [time, "1 quarter"]
  }

  for _ in 0..2 { tab.click("Undo") }
  expect tab.texts(css(".settings option:checked"))[..2] == ["4/4", "3 quarters"]
}

test "Undo keeps the last 200 steps" {
  set_time_limit(120s)
  tab = open_song("C4:4 D4:4", [""])
  tab.click(css("#note-0"))
  for _ in 0..201 { tab.press(",") }
  for _ in 0..200 { tab.click("Undo") }
  expect tab.is_disabled("Undo") and saved_song(tab).tune.notes == notes("C4:4, D4:4")
}
