// Verses as older pages saved them. A pin names its syllable by counting, so whenever the page has
// changed what counts as a syllable, the saved pins have to be counted again as the song opens.
import json { Json }
import ../fitting/lyrics { Syllable, split_at_separators, word_breaks }
import ../fitting/rules { Pin }
import ./verse { Verse }

// A verse from before a dash or an ellipsis ended a word. Its pins count "grace—how" as one.
pub data VerseV2 { key id: Int, text: Text = "", pins: List<Pin> = [], left_out: Set<Size> = Set() }

pub VerseV2 is Json {
  version = 2
  fn upgrade(take old: VerseV1) -> VerseV2 {
    pins = counting_signs(old.pins, split_at_separators(old.text))
    VerseV2 { id: old.id, text: old.text, pins }
  }
}

pub fn VerseV2.upgraded(take self) -> Verse {
  same = Verse { id: @id, text: @text, pins: @pins, left_out: @left_out }

  // This lets Stet see that a song with no refrain still opens with an empty one.
  if @pins.is_empty() { return same }
  starts = split_at_separators(@text).map(it => it.from)
  Verse { ..same, pins: counting_breaks(@pins, starts, word_breaks(@text)) }
}

// A verse from before "&" was sung. Its pins count only the syllables that have letters.
data VerseV1 { key id: Int, text: Text = "", pins: List<Pin> = [] }

pub VerseV1 is Json

// `before` has where each syllable began, and a new one begins at each of `breaks`. A pin goes to
// the one that begins where its own did.
fn counting_breaks(pins: [Pin], before: [Int], breaks: [Int]) -> List<Pin> {
  spec all = (before + breaks).sorted()
  claim every pin in result {
    any was in pins { begins_alike(was, before, pin, all) }
  }

  claim every was in pins {
    was.syllable >= before.size or any pin in result { begins_alike(was, before, pin, all) }
  }

  now = (before + breaks).sorted()
  pins.filter_map(pin => Pin { ..pin, syllable: try now.find(try before.get(pin.syllable)) })
}

spec fn begins_alike(was: Pin, before: [Int], pin: Pin, now: [Int]) -> Bool {
  pin == (Pin { ..was, syllable: pin.syllable })
    and before.get(was.syllable) is some(start)
    and now.get(pin.syllable) == start
}

// A pin that was on no syllable is left out, so that it doesn't land on one.
fn counting_signs(pins: [Pin], sung: [Syllable]) -> List<Pin> {
  claim every pin in result {
    any was in pins { is_same_pin(was, pin, sung) }
  }

  claim every was in pins {
    was.syllable >= sung.count(it => not it.is_sign())
      or any pin in result { is_same_pin(was, pin, sung) }
  }

  var lettered = List<Size>()
  for at, syllable in sung {
    invariant lettered.size == sung[..at].count(it => not it.is_sign())
    invariant every was, now in lettered { is_nth_with_letters(sung, was, now) }

    if not syllable.is_sign() { lettered.push(at) }
  }

  pins.filter_map(pin => Pin { ..pin, syllable: try lettered.get(pin.syllable) })
}

spec fn is_same_pin(was: Pin, pin: Pin, sung: [Syllable]) -> Bool {
  pin == (Pin { ..was, syllable: pin.syllable })
    and is_nth_with_letters(sung, was.syllable, pin.syllable)
}

spec fn is_nth_with_letters(sung: [Syllable], nth: Int, at: Size) -> Bool {
  at < sung.size and not sung[at].is_sign() and sung[..at].count(it => not it.is_sign()) == nth
}
