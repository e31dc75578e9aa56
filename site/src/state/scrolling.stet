// All the scrolling that the page does by itself.
import ../fitting/stanza { Stanza }

var is_held = false

// While she has hold of a syllable, the score only moves if she scrolls it herself.
pub fn set_held(is_now_held: Bool) { @is_held = is_now_held }

pub fn show_note(at: Size) { bring_into_view("note-{at}") }

pub fn show_syllable(within: Stanza, at: Size) { bring_into_view("syllable-{within.id()}-{at}") }

pub fn show_line(index: Int) { bring_into_view("system-{index}") }

fn bring_into_view(id: Str) {
  if not @is_held { Window.scroll_into_view(id) }
}

// For a song that has just been opened.
pub fn go_to_top() { Window.scroll("song", 0, 0) }
