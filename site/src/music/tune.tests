import ./shorthand { notes }

test "a pickup comes before bar 1, on a weak beat" {
  tune = Tune { notes: notes("D4:4 G4:8 B4:4 B4:8"), meter: :three_four, pickup: 4 }
  starts = List.filled_by(4, note => tune.start_of(note))
  expect starts == [0, 4, 12, 16] and tune.ticks() == 24
  expect starts.map(start => tune.bar_at(start)) == [0, 1, 1, 2]
  expect starts.map(start => tune.accent(start, :quarter)) == [:weak, :strong, :weak, :strong]
}

test "a breath or a rest starts a new phrase, and cuts a slur" {
  tune = Tune { notes: notes("C4:4 C4:4~, D4:4~ r:4 E4:4~") }
  expect List.filled_by(5, note => tune.starts_phrase(note)) == [true, false, true, false, true]
  expect List.filled_by(5, note => tune.is_slurred(note)) == [false, true, false, false, false]
}
