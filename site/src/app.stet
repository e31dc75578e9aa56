import ./engraving/engraving { engrave }
import ./fitting/setting { Setting }
import ./songs/samples
import ./songs/song { problem_for }
import ./views/staff { Staff }
import ./views/words { Lettering, RowMarks }

view Page() {
  sample = samples.silent_night()
  verses = sample.verses.map(verse => Setting(problem_for(sample.tune, verse)))

  <main class="paper">
    <h1>{sample.title}</h1>
    for line in engrave(sample.tune, verses, 900.0) {
      <svg class="system" viewBox="0 0 {line.system.width} {line.height()}">
        <Staff tune={sample.tune} line={line}/>
        for at, row in line.rows key at {
          <RowMarks row={row} position={at} number={at + 1}/>
          for label in row.labels { <Lettering label={label} position={at}/> }
        }
      </svg>
    }
  </main>
}
