import icons { Icon }
import ./sheet { SheetDialog }
import ./tool { Tool }
import ./transport { Transport }

pub view TopBar() {
  var shows_sheet = false

  <header>
    <h1>
      <svg viewBox="0 0 40 24" aria-hidden="true">
        <path d="M2 22Q9-2 16 22Q21 4 28 6"/><circle cx="33" cy="8" r="5"/>
      </svg>
      <span>"Fitting Verses to Tunes"</span>
    </h1>
    <Transport/>
    <Tool does={:undo}><Icon name={icons.undo_2}/></Tool>
    <Tool does={:redo}><Icon name={icons.redo_2}/></Tool>
    <button aria-label="Print sheet" on.click={@shows_sheet = true}>
      <Icon name={icons.printer}/><span class="wide-only">"Print sheet"</span>
    </button>
  </header>
  if @shows_sheet { <SheetDialog on.close={@shows_sheet = false}/> }
}
