fn accents(meter: Meter, ticks: Int) -> Text {
  List.filled_by(meter.bar_ticks / ticks, i => meter.accent(i * ticks, ticks).name).join(" ")
}

expect accents(:four_four, 4) == "strong weak strong weak"
expect accents(:three_four, 4) == "strong weak weak"
expect accents(:three_four, 2) == "strong weak middling weak middling weak"
expect accents(:two_four, 4) == "strong middling"
expect accents(:two_two, 4) == "strong weak strong weak"
expect accents(:six_eight, 2) == "strong weak weak strong weak weak"

test "a note that's held across a beat isn't weak" {
  expect Meter.four_four.accent(6, 4) == :middling
  expect Meter.four_four.accent(6, 2) == :weak
}

test "a bar is as long as its time signature says" (meter: Meter) {
  expect meter.bar_ticks == 16 * meter.upper / meter.lower
}
