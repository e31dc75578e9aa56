import icons { Icon }
import uploads
import widgets/menus
import ../songs/samples
import ../songs/song { Song }
import ../state/library
import ./help { HelpDialog }
import ./sheet { SheetDialog }
import ./tool { Tool }
import ./transport { Transport }

pub view TopBar() {
  var shows_sheet = false
  var shows_help = false

  <header>
    <h1>
      <svg viewBox="0 0 40 24" aria-hidden="true">
        <path d="M2 22Q9-2 16 22Q21 4 28 6"/><circle cx="33" cy="8" r="5"/>
      </svg>
      <span>"Fitting Verses to Tunes"</span>
    </h1>
    <Transport/>
    <Tool does={:undo}><Icon name={icons.undo_2}/></Tool>
    <Tool does={:redo}><Icon name={icons.redo_2}/></Tool>
    <SongsMenu/>
    <uploads.FileButton
      class="ghost tool"
      aria-label="Open a file"
      data-tip="Open a file"
      accept=".json"
      multiple={false}
      on.files={for file in value { library.open_file(file) }}
    >
      <Icon name={icons.folder_open}/>
    </uploads.FileButton>
    <button class="ghost tool" aria-label="Help" data-tip="Help" on.click={@shows_help = true}>
      <Icon name={icons.circle_question_mark}/>
    </button>
    <button aria-label="Print sheet" on.click={@shows_sheet = true}>
      <Icon name={icons.printer}/><span class="wide-only">"Print sheet"</span>
    </button>
  </header>
  if @shows_help { <HelpDialog on.close={@shows_help = false}/> }
  if @shows_sheet { <SheetDialog on.close={@shows_sheet = false}/> }
}

view SongsMenu() {
  <menus.Menu class="ghost tool">
    view label() { "Songs" }
    <menus.MenuItem on.click={library.open_song(Song())}>
      <Icon name={icons.file_plus}/>"New song"
    </menus.MenuItem>
    <menus.MenuItem on.click={library.save_file()}>
      <Icon name={icons.download}/>"Save to a file"
    </menus.MenuItem>
    <hr/>
    for sample in samples.all() key sample.title {
      <menus.MenuItem on.click={library.open_song(sample)}>
        <Icon name={icons.music}/>{sample.title}
      </menus.MenuItem>
    }
  </menus.Menu>
}
