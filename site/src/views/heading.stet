// The top of the paper: the song's name, and the settings of its tune.
import icons { Icon }
import ../music/meter { Meter }
import ../music/pitch { KeySignature, key_name }
import ../music/tune { Pickup }
import ../state/editor

pub view Heading() {
  <input
    class="title"
    aria-label="Title"
    placeholder="Name your song"
    value={editor.current.title}
    on.input={editor.change(
      song => song.title = value,
      burst: editor.typing(:title, editor.current.title, value),
    )}
    on.blur={editor.end_burst()}
  />
  <input
    class="credit"
    aria-label="Credit"
    placeholder="Composer, poet and translator"
    value={editor.current.credit}
    on.input={editor.change(
      song => song.credit = value,
      burst: editor.typing(:credit, editor.current.credit, value),
    )}
    on.blur={editor.end_burst()}
  />
  <div class="settings">
    <TimeSettings/>
    <KeySettings/>
  </div>
}

fn pickup_name(ticks: Int) -> Text {
  if ticks == 0 { return "none" }
  if ticks % 4 == 0 { return (ticks / 4).with_noun("quarter", "quarters") }
  if ticks % 2 == 0 { return (ticks / 2).with_noun("eighth", "eighths") }
  ticks.with_noun("sixteenth", "sixteenths")
}

view TimeSettings() {
  fn set_pickup(ticks: Int) {
    pickup = Pickup.of(ticks) else return
    editor.change(song => song.tune.pickup = pickup)
  }

  <label>
    "Time"
    <select value={editor.tune.meter} on.change={editor.change(song => song.tune.set_meter(value))}>
      for choice in Meter.all {
        <option value={choice.name}>"{choice.upper}/{choice.lower}"</option>
      }
    </select>
  </label>
  <label>
    "Pickup"
    <select value={Int(editor.tune.pickup)} on.change={set_pickup(value)}>
      for ticks in 0..editor.tune.meter.bar_ticks {
        <option value={ticks}>{pickup_name(ticks)}</option>
      }
    </select>
  </label>
}

view KeySettings() {
  fn set_key(sharps: Int) {
    key = KeySignature.of(sharps) else return
    editor.change(song => song.tune.key = key)
  }

  <label>
    "Key"
    <select value={Int(editor.tune.key)} on.change={set_key(value)}>
      for sharps in -6..=6 { <option value={sharps}>{key_name(sharps)}</option> }
    </select>
  </label>
  <div class="transpose">
    "Transpose"
    <Transpose semitones={-1} label="Transpose down"><Icon name={icons.minus}/></Transpose>
    <Transpose semitones={1} label="Transpose up"><Icon name={icons.plus}/></Transpose>
  </div>
}

view Transpose(semitones: Int, label: Str, children: view()) {
  live moved = editor.tune.transposed(semitones)

  <button
    class="ghost icon small"
    aria-label={label}
    disabled={@moved is none}
    on.click={if @moved is some(moved) { editor.change(song => song.tune = moved) }}
  >
    children()
  </button>
}
