// What's being worked on. Undo or another tab can take that away at any time, so the public values
// are checked against the song as it is now.
import ../fitting/sounds { Sound }
import ../fitting/stanza { Stanza }
import ../music/tune { Part }
import ./editor
import ./scrolling

type Choice = nothing | note(Size) | syllable(Part, Size)

var choice = Choice.nothing
var verse_id: Int? = none

live chosen_verse = editor.current.verses.find_where(it => it.id == @verse_id)

// The position of the verse that's previewed. Choosing in the refrain leaves it as it was.
pub live verse = @chosen_verse else 0

// The words that any chosen syllable is in.
pub live stanza: Stanza = if @choice is :syllable(:refrain, _) { :refrain } else { :verse(@verse) }

pub live note: Size? = if @choice is :note(at) and at < editor.tune.notes.size { at } else { none }

// The sound that the chosen syllable begins on.
pub live sound: Sound? = match (@choice, @chosen_verse) {
  (:syllable(:refrain, at), _) => editor.refrain.sound_of(at)
  (:syllable(:verses, at), some(row)) => editor.settings[row].sound_of(at)
  else => none
}

pub live syllable: Size? = if @choice is :syllable(_, at) and @sound is not none {
  at
} else {
  none
}

pub fn choose_note(at: Size) {
  @choice = :note(at)
  scrolling.show_note(at)
}

pub fn choose_verse(row: Int) {
  if row != @chosen_verse and @choice is :syllable(:verses, _) { clear() }
  @verse_id = editor.current.verses[row].id
}

pub fn choose_syllable(within: Stanza, at: Size) {
  if within is :verse(row) { choose_verse(row) }
  @choice = :syllable(within.part(), at)
  scrolling.show_syllable(within, at)
}

pub fn clear() { @choice = :nothing }

// Goes to the next or the previous of whatever is chosen.
pub fn move(way: Int) {
  if @syllable is some(at) and editor.setting_of(@stanza) is some(set) {
    choose_syllable(@stanza, (at + way).clamp(0, set.syllables.size - 1))
  } else if not editor.tune.notes.is_empty() {
    last = editor.tune.notes.size - 1
    choose_note(
      if @note is some(at) { (at + way).clamp(0, last) } else if way > 0 { 0 } else { last }
    )
  }
}
