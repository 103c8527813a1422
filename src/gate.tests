const gate = Gate { name: "G1", table: 0, top_notch: 6, opens: 2, closes: 1 }

test "a gate opens and closes at its own speeds, as far as its ends" {
  expect gate.reach(GateState { opening: 3 }) == Span { low: 2, high: 5 }
  expect gate.reach(GateState { opening: 0 }) == Span { low: 0, high: 2 }
  expect gate.reach(GateState { opening: 5 }) == Span { low: 4, high: 6 }
}

test "a broken gate stays where it is" {
  opening = each(0..=6)
  expect gate.reach(GateState { opening, is_broken: true }) == Span { low: opening, high: opening }
}
