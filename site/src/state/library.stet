// Opening and saving whole songs.
import browser
import json
import widgets/dialog
import widgets/toasts
import ../songs/opening { read_song }
import ../songs/samples
import ../songs/song { Song }
import ./editor
import ./player
import ./scrolling
import ./selection

// The browser keeps one song, and Undo doesn't outlast a reload, so this asks before work is lost.
pub action open_song(next: Song) {
  skip if running

  if editor.current != Song() and not samples.all().has(editor.current) {
    detail = "This browser keeps one song at a time. To keep this one, save it to a file first."
    if not await dialog.confirm(
      "Replace this song?",
      detail: detail,
      accept: "Replace",
      is_destructive: true,
    ) {
      return
    }
  }

  if player.is_playing { player.toggle() }
  editor.save(next)
  selection.clear()
  selection.choose_verse(0)

  // With the focus on the menu, the space bar would open that again.
  Window.focus("song")
  scrolling.go_to_top()
}

pub action open_file(file: File) {
  queue if running

  if await Files.read_text(file) is some(text) and read_song(text) is some(found) {
    open_song(found)
  } else {
    toasts.show("“{Files.name(file)}” isn’t a song that was saved from this page.", kind: :error)
  }
}

pub fn save_file() {
  name = if editor.current.title.is_blank() { "Song" } else { editor.current.title.trim() }
  Files.download(File([json.encode(editor.current)], "{name}.json"))
}

// It's named as a song is, so that it can be opened once it has been mended.
pub fn download_saved_text() {
  text = editor.saved_text() else return
  Files.download(File([text], "Unreadable song.json"))
}
