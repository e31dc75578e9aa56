// What makes a fit of one verse legal. How well it sings is a separate matter, for costs.stet.
import ../music/tune { Tune }
import ./lyrics { Syllable }

// Where a syllable can begin: on a note, or on the second part of that note once it's divided.
pub data Place { note: Size, is_second: Bool = false }

// So that it can follow the typing, a pin knows which letters of its syllable are its own. They run
// from `letter` to `last_letter` or the end, which are counted in bytes.
pub data Pin { syllable: Size, place: Place, letter: Size = 0, last_letter: Size? = none }

pub data Problem { tune: Tune, syllables: List<Syllable>, pins: List<Pin> = [] }

// Whether the syllables `from..to` may be the ones that begin on a note. With none, the note is a
// rest or stretches the syllable before it. With two, it's divided.
pub fn Problem.allows(self, note: Int, from: Int, to: Int) -> Bool {
  require 0 <= note < @tune.notes.size
  claim never panics

  0 <= from <= to <= @syllables.size
    and can_carry(@tune, note, to - from)
    and not @breaks_word(note, to)
    and @pins.all(pin => pin.place.note != note or pin.is_kept(from, to))
}

pub fn can_carry(tune: Tune, at: Int, syllables: Int) -> Bool {
  note = tune.notes[at]
  if note.is_rest() or tune.is_slurred(at) { return syllables == 0 }
  match syllables {
    0 => note.stretch == :allowed and not tune.starts_phrase(at)
    1 => true
    2 => note.can_divide()
    else => false
  }
}

// Every place where the tune lets a syllable begin, in order.
pub fn open_places(tune: Tune) -> List<Place> {
  var places = List<Place>()
  for note in 0..tune.notes.size {
    if can_carry(tune, note, 1) { places.push(Place { note }) }
    if can_carry(tune, note, 2) { places.push(Place { note, is_second: true }) }
  }

  places
}

// Whether the singer would breathe inside a word, with `begun` syllables begun by this note's end.
pub fn Problem.breaks_word(self, note: Int, begun: Int) -> Bool {
  0 < begun < @syllables.size and not @syllables[begun - 1].ends_word and @tune.ends_phrase(note)
}

fn Pin.is_kept(self, from: Int, to: Int) -> Bool {
  @syllable < to and @syllable == if @place.is_second { from + 1 } else { from }
}

// Whether the verse may end before this note. One that's half typed leaves the last notes wordless.
pub fn Problem.can_end(self, note: Int, begun: Int) -> Bool {
  begun == @syllables.size
    and (note == @tune.notes.size or not @tune.is_slurred(note))
    and @pins.all(pin => pin.place.note < note)
}

// In a plan, the syllables `plan[note]..plan[note + 1]` begin on each note until the verse ends.
pub fn Problem.is_legal(self, plan: [Int]) -> Bool {
  1 <= plan.size <= @tune.notes.size + 1
    and plan[0] == 0
    and (every note in 0..plan.size - 1 { @allows(note, plan[note], plan[note + 1]) })
    and @can_end(plan.size - 1, plan[plan.size - 1])
}
