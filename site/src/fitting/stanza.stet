// Each verse is a stanza, and so is the refrain. This says which notes are closed to one, and why.
import ../music/tune { Part, Tune }

// Names one set of words: the verse at a position, or the refrain.
pub type Stanza = verse(Int) | refrain

pub fn Stanza.part(self) -> Part {
  if self is :refrain { :refrain } else { :verses }
}

// What tells its box and its syllables from the others' on the page.
pub fn Stanza.id(self) -> Text {
  if self is :verse(at) { "{at}" } else { "refrain" }
}

// Why a stanza can't have a note. Only a file that was written by hand can leave out a rest. That
// choice isn't shown or counted, but a syllable that's dropped there is refused.
pub type WhyClosed = other_part | left_out | left_out_rest

// A choice to leave a note out is set aside for as long as the note is the refrain's.
table why_closed(part: Part, owner: Part?, is_chosen: Bool) -> WhyClosed? {
  :verses  | some(:refrain) | _    => :other_part
  :refrain | some(:verses)  | _    => :other_part
  :verses  | some(:verses)  | true => :left_out
  :verses  | none           | true => :left_out_rest
  _        | _              | _    => none
}

// `chosen` has every note that she has chosen to leave out of this stanza.
pub fn Stanza.closed_notes(self, tune: Tune, chosen: Set<Size>) -> Map<Size, WhyClosed> {
  claim every at: Size {
    result.get(at)
      == if tune.notes.get(at) is some(note) {
        why_closed(@part(), note.part(), chosen.has(at))
      } else {
        none
      }
  }

  var closed = Map<Size, WhyClosed>()
  for at, note in tune.notes {
    if why_closed(@part(), note.part(), chosen.has(at)) is some(reason) { closed[at] = reason }
  }

  closed
}
