import ./shorthand { notes }

test "a pickup comes before bar 1, on a weak beat" {
  tune = Tune { notes: notes("D4:4 G4:8 B4:4 B4:8"), meter: :three_four, pickup: 4 }
  starts = List.filled_by(4, note => tune.start_of(note))
  expect starts == [0, 4, 12, 16] and tune.ticks() == 24
  expect starts.map(start => tune.bar_at(start)) == [0, 1, 1, 2]
  expect starts.map(start => tune.accent(start, :quarter)) == [:weak, :strong, :weak, :strong]
}

test "a breath or a rest starts a new phrase, and cuts a slur" {
  tune = Tune { notes: notes("C4:4 C4:4~, D4:4~ r:4 E4:4~") }
  expect List.filled_by(5, note => tune.starts_phrase(note)) == [true, false, true, false, true]
  expect List.filled_by(5, note => tune.is_slurred(note)) == [false, true, false, false, false]
}

fn each_note<T>(tune: Tune, ask: fn(Int) -> T) -> List<T> {
  List.filled_by(tune.notes.size, note => ask(note))
}

test "there's a breath where the parts meet, which cuts a slur, and a rest needs none" {
  tune = Tune { notes: notes("C4:4 [D4:4~ E4:4~] F4:4~ r:4 [G4:4 r:4] r:4") }
  expect each_note(tune, note => tune.has_breath(note))
    == [true, false, true, false, false, false, false, false]
  expect each_note(tune, note => tune.is_slurred(note))
    == [false, false, true, false, false, false, false, false]
}

test "a whole phrase changes part, as far as a breath, a rest or the other part" {
  (note, marked) = each(
    (1, "[C4:4 D4:4], E4:4 F4:4 r:4 G4:4 [A4:4 B4:4]"),
    (2, "C4:4 D4:4, [E4:4 F4:4] r:4 G4:4 [A4:4 B4:4]"),
    (5, "C4:4 D4:4, E4:4 F4:4 r:4 [G4:4 A4:4 B4:4]"),
    (7, "C4:4 D4:4, E4:4 F4:4 r:4 G4:4 A4:4 B4:4"),
  )
  var tune = Tune { notes: notes("C4:4 D4:4, E4:4 F4:4 r:4 G4:4 [A4:4 B4:4]") }
  tune.toggle_refrain(note)
  expect tune.notes == notes(marked)
}

test "the part before a position is that of the last pitched note, or else the verses" {
  tune = Tune { notes: notes("[r:4 C4:4] r:4 D4:4 r:4") }
  expect List.filled_by(6, at => tune.part_before(at))
    == [:verses, :verses, :refrain, :refrain, :verses, :verses]
}

test "each part rests through the other's notes" {
  tune = Tune { notes: notes("C4:4 [D4:2 E4:8] F4:4") }
  expect tune.for_part(:verses).notes == notes("C4:4, [r:2 r:8], F4:4")
  expect tune.for_part(:refrain).notes == notes("r:4, [D4:2 E4:8], r:4")
}

test "the verses have all of a tune that has no refrain" (melody: List<Note>) {
  tune = Tune { notes: melody.map(note => Note { ..note, is_refrain: false }) }
  expect tune.for_part(:verses) == tune and not tune.has_refrain()
}
