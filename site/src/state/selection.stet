// What's being worked on. Undo or another tab can take that away at any time, so the public values
// are checked against the song as it is now.
import ./editor

type Choice = nothing | note(Size) | syllable(Size)

var choice = Choice.nothing
var verse_id: Int? = none

live chosen_verse = editor.current.verses.find_where(it => it.id == @verse_id)

// The position of the verse that's previewed, and that any chosen syllable is in.
pub live verse = @chosen_verse else 0

pub live note: Size? = if @choice is :note(at) and at < editor.tune.notes.size { at } else { none }

pub live syllable: Size? = match (@choice, @chosen_verse) {
  (:syllable(at), some(row)) if editor.settings[row].sound_of(at) is not none => at
  else => none
}

pub fn choose_note(at: Size) {
  @choice = :note(at)
  Window.scroll_into_view("note-{at}")
}

pub fn choose_verse(row: Int) {
  if row != @chosen_verse and @choice is :syllable(_) { clear() }
  @verse_id = editor.current.verses[row].id
}

pub fn choose_syllable(row: Int, at: Size) {
  choose_verse(row)
  @choice = :syllable(at)
  Window.scroll_into_view("syllable-{row}-{at}")
}

pub fn clear() { @choice = :nothing }

// Goes to the next or the previous of whatever is chosen.
pub fn move(way: Int) {
  if @syllable is some(at) {
    choose_syllable(@verse, (at + way).clamp(0, editor.settings[@verse].syllables.size - 1))
  } else if not editor.tune.notes.is_empty() {
    last = editor.tune.notes.size - 1
    choose_note(
      if @note is some(at) { (at + way).clamp(0, last) } else if way > 0 { 0 } else { last }
    )
  }
}
