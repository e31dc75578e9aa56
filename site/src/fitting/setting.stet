// A verse or the refrain, set to the tune, with all that the page has to say about it.
import ../music/tune { Part, Tune }
import ./costs { is_misplaced }
import ./fitter { Fit, Obstacle }
import ./lyrics { Syllable }
import ./promises
import ./rules { Pin, Problem }
import ./sounds { Sound }
import ./stanza { Stanza, WhyClosed }

// `closed` has the notes that these words can't have, and why. The page asks this, and not the
// verse's own `left_out`, which also has the choices that aren't in force.
pub data Setting {
  stanza: Stanza,
  syllables: List<Syllable>,
  pins: List<Pin>,
  closed: Map<Size, WhyClosed> = Map(),
  fit: Fit,
}

pub fn Setting.new(
  stanza: Stanza,
  problem: Problem,
  closed: Map<Size, WhyClosed> = Map(),
) -> Setting {
  claim result.syllables == problem.syllables and fitter.is_fair(problem, result.fit)
  claim result.shows(problem)

  Setting {
    stanza,
    syllables: problem.syllables,
    pins: problem.pins,
    closed,
    fit: fitter.fit(problem),
  }
}

pub fn Setting.part(self) -> Part { @stanza.part() }

// What the views read from a setting: sounds that keep every promise, or none and a reason.
pub spec fn Setting.shows(self, problem: Problem) -> Bool {
  @syllables == problem.syllables
    and @pins == problem.pins
    and if @obstacle() is none {
      promises.are_kept(problem, @sounds())
    } else {
      @sounds().is_empty() and promises.cannot_be_kept(problem)
    }
}

// A verse that doesn't fit has no sounds, since singing a part of it would leave syllables out.
pub fn Setting.sounds(self) -> [Sound] {
  if @fit is :fitted(sung) { sung } else { [] }
}

pub fn Setting.obstacle(self) -> Obstacle? {
  if @fit is :blocked(obstacle) { obstacle } else { none }
}

pub fn Setting.sound_of(self, syllable: Int) -> Sound? {
  @sounds().first_where(sound => sound.voice == :begins(syllable))
}

pub fn Setting.is_pinned(self, syllable: Int) -> Bool { @pins.any(pin => pin.syllable == syllable) }

pub fn Setting.leaves_out(self, note: Size) -> Bool { @closed.get(note) == :left_out }

// The notes that are rests for this verse alone.
pub fn Setting.silent_notes(self) -> Set<Size> {
  claim every note: Size { result.has(note) == @leaves_out(note) }

  Set.of(@closed.keys().filter(note => @leaves_out(note)))
}

pub fn Setting.is_misplaced(self, tune: Tune, sound: Sound) -> Bool {
  at = sound.begun() else return false
  is_misplaced(@syllables[at].stress, tune.accent(sound.start, sound.length))
    and not @is_outweighed(tune, at)
}

// A light syllable can bear a strong beat later in a bar, if the stress beside it has a first beat.
fn Setting.is_outweighed(self, tune: Tune, at: Int) -> Bool {
  if @syllables[at].stress != :unstressed or @has_first_beat(tune, at) { return false }
  var beside = List<Int>()
  if at > 0 and not @syllables[at - 1].ends_word { beside.push(at - 1) }
  if at + 1 < @syllables.size and not @syllables[at].ends_word { beside.push(at + 1) }
  beside.any(other => @syllables[other].stress == :stressed and @has_first_beat(tune, other))
}

fn Setting.has_first_beat(self, tune: Tune, syllable: Int) -> Bool {
  @sound_of(syllable) is some(sound) and tune.offset_in_bar(sound.start) == 0
}

// One syllable from each word whose stress fights the tune. That's its stressed one, if that's
// wrong.
pub fn Setting.misplaced_stresses(self, tune: Tune) -> List<Int> {
  var by_word = Map<Int, Int>()
  for sound in @sounds() {
    at = sound.begun() else continue
    if not @is_misplaced(tune, sound) { continue }
    word = lyrics.word_start(@syllables, at)
    if not by_word.has(word) or @syllables[at].stress == :stressed { by_word[word] = at }
  }

  by_word.values()
}

pub fn Setting.divided_notes(self) -> Int { @sounds().count(sound => sound.place.is_second) }

pub fn Setting.stretched_syllables(self) -> Int {
  Set.of(@sounds().filter(sound => sound.voice is :holds(_)).map(sound => sound.voice)).size
}

pub fn Setting.wordless_notes(self, tune: Tune) -> Int {
  @sounds().count(
    sound => sound.voice == :wordless
      and not tune.notes[sound.place.note].is_rest()
      and not @closed.has(sound.place.note)
  )
}
