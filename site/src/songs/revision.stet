// Works out where a pin belongs once its verse has been retyped. The guessing is only tested, but
// a guess is only taken if `may_pass` allows it.
import diff
import unicode
import ../fitting/lyrics { Syllable, syllables }
import ../fitting/rules { Pin }
import ./change { Change, find_change }

// A verse's text at one moment.
pub data Draft { text: Text, syllables: List<Syllable>, spellings: List<Text> }

pub fn Draft.new(text: Str) -> Draft {
  found = syllables(text)
  Draft { text, syllables: found, spellings: found.map(it => unicode.lower(it.bare())) }
}

// `matches` and `typed_over` map the old positions of changed syllables to their new ones.
pub type Revision {
  pub readonly before: Draft,
  pub readonly after: Draft,
  pub readonly changed: Change,
  bytes: Change,
  matches: Map<Int, Int> = Map(),
  typed_over: Map<Int, Int> = Map(),
}
  claim change.is_least_change(@before.spellings, @after.spellings, @changed)

pub fn Revision.new(old_text: Str, text: Str, caret: Int) -> Revision {
  claim result.before == Draft(old_text) and result.after == Draft(text)

  (before, after) = (Draft(old_text), Draft(text))
  changed =
    find_change(before.spellings, after.spellings, after.syllables.count(it => it.from < caret))
  (matches, typed_over) = compare(before, after, changed)
  Revision {
    before,
    after,
    bytes: find_change(old_text.bytes, text.bytes, caret),
    changed,
    matches,
    typed_over,
  }
}

// A paste can leave many syllables as they were, between its first difference and its last.
fn compare(before: Draft, after: Draft, changed: Change) -> (Map<Int, Int>, Map<Int, Int>) {
  // Songs repeat themselves, so of the matchings that keep the most, the strictest is taken.
  var pairs = List<(Int, Int)>()
  for likeness in Likeness.all {
    found = matching(before.keys(likeness), after.keys(likeness), changed)
    if found.size > pairs.size { pairs = found }
  }

  // A syllable was typed over if it's alone between two that stayed, and another is there now.
  var typed_over = Map<Int, Int>(), next: (Int, Int) = (changed.from, changed.from)
  for (was, now) in pairs + [(Int(changed.old_end), Int(changed.new_end))] {
    if (was - 1, now - 1) == next { typed_over[next.0] = next.1 }
    next = (was + 1, now + 1)
  }

  (Map.of(pairs, pair => pair), typed_over)
}

// What two syllables have to share, besides their spelling. The strictest comes first.
type Likeness = place_in_line | line | nothing

fn Draft.keys(self, likeness: Likeness) -> List<Text> {
  var found = List<Text>(), line = 0, line_start = 0
  for at, spelling in @spellings {
    found.push(match likeness {
      :place_in_line => "{line} {at - line_start} {spelling}"
      :line => "{line} {spelling}"
      :nothing => spelling
    })

    if @syllables[at].ends_line {
      line += 1
      line_start = at + 1
    }
  }

  found
}

// The old and new position of each syllable that's the same within the change.
fn matching(before: [Text], after: [Text], changed: Change) -> List<(Int, Int)> {
  var pairs = List<(Int, Int)>()
  for item in diff.items(
    before[changed.from..changed.old_end],
    after[changed.from..changed.new_end],
  ) {
    if item is :same(was, now) { pairs.push((changed.from + was, changed.from + now)) }
  }

  pairs
}

// Returns none if the pin's syllable is gone.
pub fn Revision.follow(self, pin: Pin) -> Pin? {
  claim if result is some(moved) {
    moved.place == pin.place
      and may_pass(@before.spellings, pin.syllable, @after.spellings, moved.syllable)
  }

  claim if pin.syllable < @before.spellings.size {
    if @changed.new_position(pin.syllable) is some(at) {
      result is some(moved) and moved.syllable == at
    } else {
      result is not some(moved) or @changed.from <= moved.syllable < @changed.new_end
    }
  }

  if pin.syllable >= @before.spellings.size { return none }
  by_letter = @follow_letters(pin)
  at = @changed.new_position(pin.syllable) else try @guess(pin, by_letter)
  if not may_pass(@before.spellings, pin.syllable, @after.spellings, at) { return none }
  if by_letter is some(moved) and moved.syllable == at { return moved }
  Pin { syllable: at, place: pin.place, letter: 0, last_letter: none }
}

// A pin only passes to another spelling if the edit did away with its own, and brought in that one.
// So it can't leave a syllable that's still there, or land on one that was there already.
fn may_pass(before: [Text], was: Int, after: [Text], now: Int) -> Bool {
  (some(own), some(other)) = (before.get(was), after.get(now)) else return false
  own == other
    or (after.count(it => it == own) < before.count(it => it == own)
      and after.count(it => it == other) > before.count(it => it == other))
}

fn Revision.guess(self, pin: Pin, by_letter: Pin?) -> Int? {
  // The letters at the two ends of a replacement may only be shared by chance.
  edited = if @bytes.is_replacement() {
    @typed_over.get(pin.syllable)
  } else {
    by_letter.map(it => Int(it.syllable))
  }

  at = @matches.get(pin.syllable) else try edited
  if @changed.from <= at < @changed.new_end { at } else { none }
}

// The pin goes with the first of its own letters that's left. That takes it through the keystrokes
// that join syllables and split them, without leaving it on a neighbor.
fn Revision.follow_letters(self, pin: Pin) -> Pin? {
  claim if result is some(moved) { moved.place == pin.place }

  left = own_letters(@before, pin).filter_map(at => @bytes.new_position(at))
  first = try left.first()
  found = try @after.syllables.find_where(it => it.from <= first < it.to)
  (start, end) = (@after.syllables[found].from, @after.syllables[found].to)
  last = left.last_where(at => at < end) else first
  Pin { syllable: found, place: pin.place, letter: first - start, last_letter: last - start }
}

// Where a pin's letters are in the verse. One from a file may name none, and then has them all.
// A pin on an "&" holds on to that, even while a word is being typed against it.
fn own_letters(draft: Draft, pin: Pin) -> List<Int> {
  syllable = draft.syllables[pin.syllable]
  piece = draft.text[syllable.from..syllable.to]
  (letters, signs) = (lyrics.letter_offsets(piece), lyrics.sign_offsets(piece))
  choices = [named_by(pin, letters), named_by(pin, signs), letters]
  (choices.first_where(it => not it.is_empty()) else signs).map(at => syllable.from + at)
}

fn named_by(pin: Pin, offsets: [Int]) -> List<Int> {
  offsets.filter(at => pin.letter <= at <= (pin.last_letter else at))
}
