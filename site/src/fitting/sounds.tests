import ../music/shorthand { notes }
import ../music/tune { Tune }
import ./lyrics { syllables }
import ./rules { Pin }

fn problem(tune: Str, verse: Str) -> Problem {
  Problem { tune: Tune { notes: notes(tune) }, syllables: syllables(verse) }
}

expect problem("C4:4 C4:4, C4:4", "a-way now").is_legal([0, 1, 2, 3])
expect not problem("C4:4 C4:4, C4:4", "go a-way").is_legal([0, 1, 2, 3])
expect not problem("C4:4 r:4 C4:4", "a-way").is_legal([0, 1, 1, 2])
expect not problem("C4:4!", "a-way").is_legal([0, 2])
expect not problem("C4:4 C4:4^", "ah").is_legal([0, 1, 1])
expect not problem("C4:4, C4:4", "ah").is_legal([0, 1, 1])
expect not problem("C4:4 C4:4~", "a-way").is_legal([0, 1, 2])
expect not problem("C4:4 C4:4", "one two three").is_legal([0, 1, 2])

test "a pin rules out the plans that put its syllable elsewhere" {
  var pinned = problem("C4:4 C4:4", "a-way")
  pinned.pins.push(Pin { syllable: 1, place: Place { note: 0, is_second: true } })
  expect pinned.is_legal([0, 2, 2]) and not pinned.is_legal([0, 1, 2])
}

test "a plan divides, stretches, rests and ends" {
  sample = problem("C4:6 D4:2 r:4 E4:4 F4:8", "a-way now")
  plan = [0, 2, 2, 2, 3]
  if not sample.is_legal(plan) { panic("the plan is legal") }
  expect sing(sample, plan).map(it => (it.place.note, it.start, it.length, it.voice)) == [
    (0, 0, :quarter, :begins(0)),
    (0, 4, :eighth, :begins(1)),
    (1, 6, :eighth, :holds(1)),
    (2, 8, :quarter, :wordless),
    (3, 12, :quarter, :begins(2)),
    (4, 16, :half, :wordless),
  ]
}
