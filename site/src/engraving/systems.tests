import ../fitting/lyrics { syllables }
import ../fitting/rules { Problem }
import ../music/shorthand { notes }
import ./columns { Head }
import ./lettering { text_width }

fn heads(tune: Tune) -> List<Head> {
  lay_out(tune, [], 900.0).flat_map(system => system.columns.filter_map(it => it.head))
}

expect lay_out(Tune {}, [], 900.0).size == 1

test "a note that crosses a barline is written as tied heads" {
  expect heads(Tune { notes: notes("C4:12 D4:16") }).map(it => it.length)
    == [:dotted_half, :quarter, :dotted_half]
}

test "an accidental lasts for its bar" {
  tune = Tune { notes: notes("F#4:4 F4:4 F4:4 F4:4 F4:4 F#4:4"), key: 1 }
  expect heads(tune).map(it => it.accidental) == [none, 0, none, none, 0, 1]
}

test "the heads add up to the tune, and fill each bar between the first and the last" (tune: Tune) {
  written = columns.bars(tune, []).map(bar => bar.columns.sum(it => it.head?.length.ticks else 0))
  expect written.sum() == tune.ticks()
  for at in 1..written.size - 1 { expect written[at] == tune.meter.bar_ticks }
}

test "systems are evened out, and reach the margin" {
  lines = lay_out(Tune { notes: notes("C4:4 ".repeat(24)) }, [], 800.0)
  expect lines.map(it => (it.first_bar, it.barlines.size, it.right().round()))
    == [(1, 3, 800.0), (4, 3, 800.0)]
}

test "wide syllables don't touch, even on a divided note in a narrow window" {
  tune = Tune { notes: notes("C4:4") }
  system = lay_out(
    tune,
    [Setting(:verse(0), Problem { tune, syllables: syllables("strength strength") })],
    100.0,
  )[0]
  (some(first), some(second)) = (
    system.x_of(Place { note: 0 }),
    system.x_of(Place { note: 0, is_second: true }),
  ) else panic("both parts have columns")
  expect second - first > text_width("strength") and system.width > second
}
