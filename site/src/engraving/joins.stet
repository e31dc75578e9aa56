// What joins a head to the one before it. The heads of a note that crosses a barline are tied, and
// notes that share a syllable are slurred. slurs.stet draws the curves for both.
import ../fitting/setting { Setting }
import ../music/pitch { KeySignature, Spelling, key_shift, spell }
import ../music/tune { Tune }

// As in a hymnal, a slur is dashed if only some of the verses stretch under it.
pub type Stroke = solid | dashed

pub type Join = tie(carries_accidental: Bool) | slur(stroke: Stroke, looks_like_tie: Bool)

pub fn Join.stroke(self) -> Stroke {
  if self is :slur(stroke, _) { stroke } else { :solid }
}

// A tied head has no sign, so if its pitch isn't the key's, only the tie says so. That tie mustn't
// be lost in a longer slur.
pub fn Join.needs_own_curve(self) -> Bool { self is :tie(true) }

// A slur to another pitch on the same line or space would be read as a tie. So its head shows a
// sign, even where the bar or the key already gives that.
pub fn Join.needs_sign(self) -> Bool { self is :slur(_, true) }

// The tie between the heads of a note that's written this way. A rest has no spelling, and its tie
// isn't drawn.
pub fn tie_for(key: KeySignature, written: Spelling?) -> Join {
  :tie(written is some(it) and it.shift != key_shift(key, it.step))
}

// For each note, the slur that joins it to the note before, if there's one.
pub fn slurs_onto(tune: Tune, stanzas: [Setting]) -> List<Join?> {
  var held = Set<Int>(), cut = Set<Int>()
  for words in stanzas {
    for sound in words.sounds() {
      match sound.voice {
        :holds(_) => held.add(sound.place.note)
        :begins(_) => cut.add(sound.place.note)
        :wordless if words.leaves_out(sound.place.note) => cut.add(sound.place.note)
        :wordless => {}
      }
    }
  }

  List.filled_by(tune.notes.size, note => {
    if not held.has(note) and not tune.is_slurred(note) { return none }
    Join.slur(if cut.has(note) { :dashed } else { :solid }, only_changes_sign(tune, note))
  })
}

// Whether a note is on the same line or space as the one before it, at another pitch.
fn only_changes_sign(tune: Tune, note: Int) -> Bool {
  (some(from), some(to)) = (tune.notes[note - 1].pitch, tune.notes[note].pitch) else return false
  from != to and spell(tune.key, from).step == spell(tune.key, to).step
}
