import ./engraving/heights { system_height }
import ./engraving/systems { lay_out }
import ./songs/samples
import ./views/staff { Staff }

view Page() {
  song = samples.silent_night()
  lines = lay_out(song.tune, [], 900.0)

  <main class="paper">
    <h1>{song.title}</h1>
    for at, system in lines key at {
      <svg class="system" viewBox="0 0 {system.width} {system_height(0)}">
        <Staff tune={song.tune} system={system} is_first={at == 0} is_last={at == lines.size - 1}/>
      </svg>
    }
  </main>
}
