// Entering and changing notes.
import ../music/pitch { Pitch, nearest_with_letter, pitch_at, spell }
import ../music/tune { Length, Note }
import ../songs/renumbering { insert_note, remove_note }
import ./editor
import ./selection
import ./speaker

const first_pitch = 67
const sample_seconds = 0.3

var pen = Length.quarter

pub live chosen: Note? = selection.note.map(at => editor.tune.notes[at])

// Whether the verse to sing is silent on the chosen note.
pub live is_left_out =
  selection.note is some(at) and editor.settings[selection.verse].leaves_out(at)

// A new note is as long as the one that it's added after.
pub live length = @chosen?.length else @pen

live next_position = selection.note.map(at => at + 1) else editor.tune.notes.size

pub fn add(pitch: Pitch?) {
  at = @next_position
  is_refrain = pitch is not none and editor.tune.part_before(at) == :refrain
  note = Note { pitch, length: @length, is_refrain }
  editor.change(song => insert_note(edit song, at, note))
  pick(at)
}

pub fn add_letter(letter: Int) {
  near =
    editor.tune.notes[..@next_position].last_where(it => not it.is_rest())?.pitch else first_pitch
  add(nearest_with_letter(editor.tune.key, letter, near))
}

// This is the way to put a note in front of the first.
pub fn add_before() {
  (some(at), some(note)) = (selection.note, @chosen) else return
  added = Note { pitch: note.pitch, length: note.length, is_refrain: note.is_refrain }
  editor.change(song => insert_note(edit song, at, added))
  pick(at)
}

// Chooses a note, and lets it be heard.
pub fn pick(at: Size) {
  selection.choose_note(at)
  if editor.tune.notes[at].pitch is some(heard) { speaker.play(heard, sample_seconds) }
}

pub fn remove() {
  at = selection.note else return
  editor.change_and_count_pins(song => remove_note(edit song, at))
  selection.choose_note(max(at - 1, 0))
}

pub fn change(make_change: fn(edit Note)) {
  at = selection.note else return
  editor.change(song => make_change(edit song.tune.notes[at]))
}

pub fn toggle_refrain() {
  at = selection.note else return
  editor.change(song => song.tune.toggle_refrain(at))
}

pub fn toggle_left_out() {
  at = selection.note else return
  editor.change(song => song.verses[selection.verse].toggle_note(at))
}

pub fn set_length(wanted: Length) {
  @pen = wanted
  change(note => note.length = wanted)
}

pub fn move_by_step(steps: Int) {
  now = @chosen?.pitch else return
  set_pitch(pitch_at(editor.tune.key, spell(editor.tune.key, now).step + steps) else return)
}

pub fn move_by_semitone(semitones: Int) {
  now = @chosen?.pitch else return
  set_pitch(Pitch.of(now + semitones) else return)
}

fn set_pitch(wanted: Pitch) {
  change(note => note.pitch = wanted)
  speaker.play(wanted, sample_seconds)
}
