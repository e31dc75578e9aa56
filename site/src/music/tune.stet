// The melody, which the verses and the refrain share.
import json { Json }
import ./meter { Accent, Meter }
import ./pitch { KeySignature, Pitch }

pub table Length | ticks: Int | is_dotted: Bool | label: Str {
  sixteenth      | 1          | false           | "sixteenth"
  eighth         | 2          | false           | "eighth"
  dotted_eighth  | 3          | true            | "dotted eighth"
  quarter        | 4          | false           | "quarter"
  dotted_quarter | 6          | true            | "dotted quarter"
  half           | 8          | false           | "half"
  dotted_half    | 12         | true            | "dotted half"
  whole          | 16         | false           | "whole"
}

pub const plain_lengths = Length.all.filter(length => not length.is_dotted)

pub fn Length.with_dot_toggled(self) -> Length? {
  Length.all.first_where(other => if @is_dotted {
    3 * other.ticks == 2 * @ticks
  } else {
    2 * other.ticks == 3 * @ticks
  })
}

// The two notes that a note is divided into. A dotted one becomes a long note and a short one.
pub table divide(length: Length) -> (Length, Length)? {
  :sixteenth      => none
  :eighth         => (:sixteenth, :sixteenth)
  :dotted_eighth  => (:eighth, :sixteenth)
  :quarter        => (:eighth, :eighth)
  :dotted_quarter => (:quarter, :eighth)
  :half           => (:quarter, :quarter)
  :dotted_half    => (:half, :quarter)
  :whole          => (:half, :half)
}

claim every length: Length {
  if divide(length) is some((first, second)) { first.ticks + second.ticks == length.ticks }
}

// The promises rely on this table too, so they wouldn't notice a length that stopped dividing.
claim every length: Length { (divide(length) is none) == (length.ticks == 1) }

// Whether the syllable before a note may be stretched onto it. A slur or a tie requires that.
pub type Stretch = allowed | forbidden | required

// Whose words a note carries.
pub type Part = verses | refrain

pub fn Part.other(self) -> Part {
  if self == :verses { :refrain } else { :verses }
}

// `has_breath` is only her mark. `Tune.has_breath` says whether the singer breathes.
pub data Note {
  // A rest has no pitch.
  pitch: Pitch?,
  length: Length,
  has_breath: Bool = false,
  may_divide: Bool = true,
  stretch: Stretch = :allowed,
  is_refrain: Bool = false,
}

pub fn Note.is_rest(self) -> Bool { @pitch is none }

// A rest belongs to neither part.
pub fn Note.part(self) -> Part? {
  if @is_rest() { none } else if @is_refrain { :refrain } else { :verses }
}

pub fn Note.can_divide(self) -> Bool {
  @may_divide and not @is_rest() and divide(@length) is not none
}

// Quarter notes a minute.
pub type Tempo = Int where 30 <= it <= 200

// The ticks before the first full bar.
pub type Pickup = Int where 0 <= it < 24

pub data Tune {
  notes: List<Note> = [],
  meter: Meter = :four_four,
  pickup: Pickup = 0,
  key: KeySignature = 0,
  tempo: Tempo = 96,
}

pub Tune is Json

// Whether there's a breath after a note. There always is where the two parts meet.
pub fn Tune.has_breath(self, note: Int) -> Bool {
  @notes[note].has_breath
    or (note + 1 < @notes.size
      and @notes[note].is_refrain != @notes[note + 1].is_refrain
      and not @notes[note].is_rest()
      and not @notes[note + 1].is_rest())
}

// A rest would break a word just as a breath does, so both end a phrase.
pub fn Tune.ends_phrase(self, note: Int) -> Bool { @has_breath(note) or @notes[note].is_rest() }

pub fn Tune.starts_phrase(self, note: Int) -> Bool { note == 0 or @ends_phrase(note - 1) }

// The first and the last note of the phrase that a note is in.
pub fn Tune.phrase_of(self, note: Size) -> (Int, Int) {
  require note < @notes.size and not @notes[note].is_rest()
  claim is_phrase(self, result.0, result.1) and result.0 <= note <= result.1

  var first: Int = note, last: Int = note
  while not @starts_phrase(first) { first -= 1 }
  while last + 1 < @notes.size and not @has_breath(last) and not @notes[last + 1].is_rest() {
    last += 1
  }

  (first, last)
}

// Whether these notes are sung in one breath, and the notes beside them aren't sung in the same
// one.
pub spec fn is_phrase(tune: Tune, first: Int, last: Int) -> Bool {
  0 <= first <= last < tune.notes.size
    and (every at in first..last { runs_on(tune.notes[at], tune.notes[at + 1]) })
    and (first == 0 or not runs_on(tune.notes[first - 1], tune.notes[first]))
    and (last == tune.notes.size - 1 or not runs_on(tune.notes[last], tune.notes[last + 1]))
}

pub spec fn runs_on(note: Note, next: Note) -> Bool {
  note.pitch is not none
    and next.pitch is not none
    and not note.has_breath
    and note.is_refrain == next.is_refrain
}

// Gives a note's whole phrase to the refrain, or back to the verses.
pub fn Tune.toggle_refrain(edit self, note: Size) {
  require note < @notes.size and not @notes[note].is_rest()

  spec phrase = old @phrase_of(note)
  claim self == (Tune { ..old self, notes: @notes }) and @notes.size == old @notes.size
  claim every at, was in old @notes {
    is_given = phrase.0 <= at <= phrase.1
    @notes[at] == Note {
      ..was,
      is_refrain: if is_given { not old @notes[note].is_refrain } else { was.is_refrain },
    }
  }

  (first, last) = @phrase_of(note)
  for at in first..=last { @notes[at].is_refrain = not @notes[at].is_refrain }
}

pub fn Tune.has_refrain(self) -> Bool { @notes.any(note => note.part() == :refrain) }

// The part of the last pitched note before this position, or else the verses.
pub fn Tune.part_before(self, at: Int) -> Part {
  @notes[..at].last_where(note => not note.is_rest())?.part() else :verses
}

// Whether a passage of the refrain begins on a note. Rests alone don't end one.
pub fn Tune.starts_passage(self, note: Int) -> Bool {
  @notes[note].part() == :refrain and @part_before(note) == :verses
}

// The tune as one part sings it, resting through the other's notes. Every note keeps its position
// and its time, so pins, beats and bars are the whole tune's.
pub fn Tune.for_part(self, part: Part) -> Tune {
  claim result == (Tune { ..self, notes: result.notes }) and result.notes.size == @notes.size
  claim every at, note in @notes {
    if note.pitch is not none and note.is_refrain == (part == :refrain) {
      meets_other = @notes.get(at + 1) is some(next)
        and next.pitch is not none
        and next.is_refrain != note.is_refrain
      result.notes[at] == Note { ..note, has_breath: note.has_breath or meets_other }
    } else {
      result.notes[at].pitch is none and result.notes[at].length == note.length
    }
  }

  var own = copy self
  for at, note in @notes {
    own.notes[at].has_breath = @has_breath(at)
    if note.part() != part { own.notes[at].pitch = none }
  }

  own
}

// The tune with a rest for each note that a verse leaves out. Every verse sings the refrain alike,
// so a note stays for as long as it's the refrain's.
pub fn Tune.without(take self, left_out: Set<Size>) -> Tune {
  claim result == (Tune { ..old self, notes: result.notes })
    and result.notes.size == old @notes.size
  claim every at, note in old @notes {
    is_silent = left_out.has(at) and not note.is_refrain
    result.notes[at] == Note { ..note, pitch: if is_silent { none } else { note.pitch } }
  }

  for at, edit note in @notes {
    if left_out.has(at) and not note.is_refrain { note.pitch = none }
  }

  self
}

// Whether a note always carries on the syllable before it. A breath or a rest cuts a slur.
pub fn Tune.is_slurred(self, note: Int) -> Bool {
  @notes[note].stretch == :required and not @notes[note].is_rest() and not @starts_phrase(note)
}

pub fn Tune.start_of(self, note: Int) -> Int { @notes[..note].sum(it => it.length.ticks) }

pub fn Tune.ticks(self) -> Int { @start_of(@notes.size) }

pub fn Tune.offset_in_bar(self, tick: Int) -> Int { (tick - @pickup).floor_mod(@meter.bar_ticks) }

// The first full bar is number 1, so a pickup is in bar 0.
pub fn Tune.bar_at(self, tick: Int) -> Int {
  (tick - @pickup % @meter.bar_ticks).floor_div(@meter.bar_ticks) + 1
}

pub fn Tune.accent(self, start: Int, length: Length) -> Accent {
  @meter.accent(@offset_in_bar(start), length.ticks)
}

pub fn Tune.set_meter(edit self, wanted: Meter) {
  @meter = wanted
  @pickup %= wanted.bar_ticks
}

// Moves the notes and the key together. Returns none if a note would go out of range.
pub fn Tune.transposed(self, semitones: Int) -> Tune? {
  var moved = Tune { ..self, key: (@key + 7 * semitones + 5).floor_mod(12) - 5 }
  for edit note in moved.notes {
    if note.pitch is some(before) { note.pitch = try Pitch.of(before + semitones) }
  }

  moved
}
