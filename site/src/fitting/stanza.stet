import ../music/tune { Part }

// Names one set of words: the verse at a position, or the refrain.
pub type Stanza = verse(Int) | refrain

pub fn Stanza.part(self) -> Part {
  if self is :refrain { :refrain } else { :verses }
}

// What tells its box and its syllables from the others' on the page.
pub fn Stanza.id(self) -> Text {
  if self is :verse(at) { "{at}" } else { "refrain" }
}
