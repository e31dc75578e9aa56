// How awkward each choice is to sing. The numbers are a matter of taste, and no promise rests on
// them.
import ../music/meter { Accent }
import ../music/tune { Length, Tune, divide }
import ./lyrics { Stress, Syllable }

const stretch_cost = 8
const division_cost = 16
const hurry_cost = 10

// Lines are held firmly to the breaths, so that a problem in one doesn't spill into the next.
const line_off_breath_cost = 40
const breath_in_line_cost = 4
const early_end_cost = 70

// A real fit never breaks a word. This is for the search that explains why there's no fit.
const broken_word_cost = 1_000_000

pub table is_misplaced(stress: Stress, accent: Accent) -> Bool {
  :stressed   | :weak   => true
  :unstressed | :strong => true
  _           | _       => false
}

table stress_cost(stress: Stress, accent: Accent) -> Int {
  :stressed   | :weak     => 26
  :stressed   | :middling => 2
  :unstressed | :strong   => 20
  :unstressed | :middling => 4
  :free       | :strong   => 3
  _           | _         => 0
}

// An accented note asks for a syllable of its own.
table held_accent_cost(accent: Accent) -> Int {
  :weak     => 0
  :middling => 8
  :strong   => 12
}

// `sung_end` is the position after the last note that isn't a rest. `starts_phrase` has an item for
// the end of the tune too. The search asks these of each note once for every syllable.
pub type Costs {
  tune: Tune,
  syllables: List<Syllable>,
  starts: List<Int>,
  starts_phrase: List<Bool>,
  sung_end: Int,
}

pub fn Costs.new(tune: Tune, syllables: [Syllable]) -> Costs {
  var starts: List<Int> = [0]
  for at, note in tune.notes { starts.push(starts[at] + note.length.ticks) }

  Costs {
    tune,
    syllables,
    starts,
    starts_phrase: List.filled_by(tune.notes.size + 1, note => tune.starts_phrase(note)),
    sung_end: tune.notes.find_last_where(note => not note.is_rest()).map(last => last + 1) else 0,
  }
}

// The cost of beginning the syllables `from..to` on a note.
pub fn Costs.of_note(self, note: Int, from: Int, to: Int) -> Int {
  (length, start) = (@tune.notes[note].length, @starts[note])
  singing = if to == from {
    @of_stretch(note, from - 1)
  } else if to == from + 2 and divide(length) is some((first, second)) {
    division_cost
      + (if second == :sixteenth { hurry_cost } else { 0 })
      + @of_syllable(from, start, first, @starts_phrase[note])
      + @of_syllable(from + 1, start + first.ticks, second, false)
  } else {
    @of_syllable(from, start, length, @starts_phrase[note])
  }

  breaks_word = @starts_phrase[note + 1] and to > 0 and not @syllables[to - 1].ends_word
  if breaks_word { singing + broken_word_cost } else { singing }
}

// The cost of ending the verse before this note.
pub fn Costs.of_ending(self, note: Int) -> Int {
  if note >= @sung_end { return 0 }
  if @starts_phrase[note] { early_end_cost } else { early_end_cost + line_off_breath_cost }
}

fn Costs.of_syllable(self, at: Int, start: Int, length: Length, follows_breath: Bool) -> Int {
  starts_line = at == 0 or @syllables[at - 1].ends_line
  phrasing = match (starts_line, follows_breath) {
    (true, false) => line_off_breath_cost
    (false, true) => breath_in_line_cost
    else => 0
  }

  phrasing + stress_cost(@syllables[at].stress, @tune.accent(start, length))
}

// The easiest stretch takes a stressed syllable onto a short, weak note.
fn Costs.of_stretch(self, at: Int, held: Int) -> Int {
  note = @tune.notes[at]
  if note.is_rest() or @tune.is_slurred(at) { return 0 }

  // The search also prices points that no plan reaches, where nothing has been sung yet.
  is_stressed = held >= 0 and @syllables[held].stress == :stressed
  stretch_cost
    + note.length.ticks
    + held_accent_cost(@tune.accent(@starts[at], note.length))
    + (if is_stressed { 0 } else { 3 })
}
