import icons { Icon }
import ../state/editor

pub view TopBar() {
  <header>
    <h1>
      <svg viewBox="0 0 40 24" aria-hidden="true">
        <path d="M2 22Q9-2 16 22Q21 4 28 6"/><circle cx="33" cy="8" r="5"/>
      </svg>
      <span>"Fitting Verses to Tunes"</span>
    </h1>
    <button
      class="ghost icon"
      aria-label="Undo"
      data-tip="Undo"
      disabled={not editor.can_undo}
      on.click={editor.step_back()}
    >
      <Icon name={icons.undo_2}/>
    </button>
    <button
      class="ghost icon"
      aria-label="Redo"
      data-tip="Redo"
      disabled={not editor.can_redo}
      on.click={editor.step_forward()}
    >
      <Icon name={icons.redo_2}/>
    </button>
  </header>
}
