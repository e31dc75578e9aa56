// The controls for the preview.
import icons { Icon }
import ../music/tune { Tempo }
import ../state/editor
import ../state/player
import ../state/selection

fn set_tempo(number: Int) {
  tempo = Tempo.of(number) else return
  editor.change(song => song.tune.tempo = tempo, burst: :tempo)
}

pub view Transport() {
  <div class="transport">
    <button class="primary" disabled={not player.can_play} on.click={player.toggle()}>
      if player.is_playing {
        <Icon name={icons.square}/>"Stop"
      } else {
        <Icon name={icons.play}/>"Sing along"
      }
    </button>
    <select
      aria-label="Verse to sing"
      value={Int(selection.verse)}
      on.change={selection.choose_verse(value)}
    >
      for at in 0..editor.current.verses.size { <option value={at}>"verse {at + 1}"</option> }
    </select>
    <input
      type="range"
      aria-label="Tempo"
      min="30"
      max="200"
      value={Int(editor.tune.tempo)}
      on.input={set_tempo(value)}
      on.blur={editor.end_burst()}
    />
    <span class="tempo">"♩ = {editor.tune.tempo}"</span>
  </div>
}
