// The open song. Every change to it goes through `save`, which stores it and makes it undoable.
import storage
import extra/undo { History }
import widgets/toasts
import ../fitting/setting { Setting }
import ../fitting/stanza { Stanza }
import ../songs/change { find_change }
import ../songs/fits { refrain_setting, verse_settings }
import ../songs/opening { read_song }
import ../songs/samples
import ../songs/song { Song }

pub type Field = title | credit | words(verse_id: Int) | refrain

// A run of changes of one of these kinds is undone as a single step.
pub type Burst = tempo | adding(Field) | deleting(Field)

const storage_key = "song"

live saved = storage.slot(
  storage_key,
  samples.silent_night(),
  from_text: read_song,
  area: :unsent,
  on.outside_change: forget_history(),
)

var history = History<Song>.new(max_steps: 200)
var last_burst: Burst? = none

pub live current = @saved.value
pub live tune = @current.tune
pub live settings = verse_settings(@current)
pub live refrain = refrain_setting(@current)
pub live is_unreadable = @saved.is_unreadable
pub live can_undo = @history.can_undo()
pub live can_redo = @history.can_redo()

// A view can outlast its verse for a moment, and then gets none.
pub fn setting_of(stanza: Stanza) -> Setting? {
  if stanza is :verse(at) { @settings.get(at) } else { @refrain }
}

// What the browser holds, even if it can't be read as a song.
pub fn saved_text() -> Text? { Storage.get(:unsent, storage_key) }

pub fn save(next: Song, burst: Burst? = none) {
  if next == @current { return }
  if burst is none or burst != @last_burst { @history.record(@current) }
  @last_burst = burst
  @saved.set(next)
}

pub fn change(make_change: fn(edit Song), burst: Burst? = none) {
  var next = copy @current
  make_change(edit next)
  save(next, burst: burst)
}

// For a change that deletes syllables or notes, since any pins on them go too.
pub fn change_and_count_pins(make_change: fn(edit Song), burst: Burst? = none) {
  before = @current.pin_count()
  change(make_change, burst: burst)
  lost = before - @current.pin_count()
  if lost > 0 {
    toasts.show("That also removed {lost.with_noun("pin", "pins")}.")
  }
}

// No step both adds text and deletes it, or what came and went within it couldn't be had back.
pub fn typing(field: Field, before: Str, after: Str) -> Burst? {
  if find_change(before.bytes, after.bytes, 0).is_replacement() { return none }
  if after.size > before.size { :adding(field) } else { :deleting(field) }
}

pub fn end_burst() { @last_burst = none }

pub fn step_back() {
  var earlier = copy @current
  if @history.undo(edit earlier) { @saved.set(earlier) }
  end_burst()
}

pub fn step_forward() {
  var later = copy @current
  if @history.redo(edit later) { @saved.set(later) }
  end_burst()
}

// Undo mustn't erase what was done in another tab.
fn forget_history() {
  @history.clear()
  end_burst()
}
