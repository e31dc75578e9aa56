// The sheet for the singers. While this dialog is open, it's printed in place of the page.
import icons { Icon }
import widgets/dialog
import ../engraving/engraving { Line, engrave }
import ../engraving/underlay { Row }
import ../fitting/setting { Setting }
import ../state/editor
import ./staff { Staff }
import ./words { Lettering, RowMarks }

// The drawing is scaled to the paper, so a narrower layout gives larger print.
const normal_width = 800.0
const large_print_width = 600.0

fn is_printable(verse: Setting) -> Bool {
  not verse.syllables.is_empty() and verse.obstacle() is none
}

pub view SheetDialog(on.close) {
  var unticked = Set<Int>()
  var is_large = false

  live printed = List
    .filled_by(editor.settings.size, at => Int(at))
    .filter(at => is_printable(editor.settings[at]) and not @unticked.has(at))
  live lines = engrave(
    editor.tune,
    @printed.map(at => editor.settings[at]),
    editor.refrain,
    if @is_large { large_print_width } else { normal_width },
  )

  <dialog.Dialog class="sheet-dialog" aria-label="Song sheet" on.close={on.close()}>
    <div class="options">
      for at, verse in editor.settings key at {
        <label>
          <input
            type="checkbox"
            checked={@printed.has(at)}
            disabled={not is_printable(verse)}
            on.change={if checked { _ = @unticked.swap_remove(at) } else { _ = @unticked.add(at) }}
          />
          "Verse {at + 1}"
        </label>
      }
      <label><input type="checkbox" role="switch" checked={edit @is_large}/>"Large print"</label>
      <button class="ghost end" on.click={on.close()}>"Close"</button>
      <button class="primary" autofocus on.click={Window.print()}>
        <Icon name={icons.printer}/>"Print"
      </button>
    </div>
    <Warnings/>
    <article class="printout">
      <h2>{editor.current.title}</h2>
      <p class="credit">{editor.current.credit}</p>
      for line in @lines { <PrintedLine line={line}/> }
      <Footnote lines={@lines}/>
    </article>
  </dialog.Dialog>
}

view Warnings() {
  for at, verse in editor.settings key at {
    if verse.obstacle() is not none {
      <p class="alert warning">
        "Verse {at + 1} doesn’t fit the tune yet, so it’s left off the sheet."
      </p>
    }
  }
  if editor.refrain.obstacle() is not none {
    trouble = if editor.tune.has_refrain() { "doesn’t fit its notes" } else { "has no notes" }
    <p class="alert warning">"The refrain {trouble} yet, so it’s left off the sheet."</p>
  }
}

view PrintedLine(line: Line) {
  <svg
    class="system"
    viewBox="0 {line.top()} {line.system.width} {line.height()}"
    role="group"
    aria-label="Line {line.index + 1}"
  >
    <Staff tune={editor.tune} line={line} heading_y={line.low_heading()}/>
    for row in line.rows key row.stanza.id() {
      match row.stanza {
        :verse(_) => <PrintedWords row={row}/>
        :refrain => <g class="refrain-row"><PrintedWords row={row}/></g>
      }
    }
  </svg>
}

view PrintedWords(row: Row) {
  <RowMarks row={row}/>
  for label in row.labels { <Lettering label={label} baseline={row.baseline}/> }
}

fn has_row(lines: [Line], is_wanted: fn(Row) -> Bool) -> Bool {
  lines.any(line => line.rows.any(is_wanted))
}

view Footnote(lines: [Line]) {
  <p class="footnote">
    if lines.any(line => line.slurs.any(slur => slur.stroke == :dashed)) {
      "A dashed slur is for some verses only. "
    }
    if has_row(lines, row => not row.rests.is_empty()) {
      "A small rest shows that its verse leaves out the note above it. "
    }
    if has_row(lines, row => row.stanza == :refrain and row.has_cues()) {
      "Small notes show how the words below them divide a note."
    } else if has_row(lines, row => row.has_cues()) {
      "Small notes show how the verse below them divides a note."
    }
  </p>
}
