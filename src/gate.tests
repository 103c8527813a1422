import ./choice { Choice }
import ./water { Flow }

const gate = Gate { name: "G1", table: 0, top_notch: 6, opens: 2, closes: 1 }
const flows: List<Flow> = [0, 10, 20, 30, 40, 50, 60]

fn reach(state: GateState) -> Span { Choice.new(state.opening, gate.travel(state), flows).reach }

test "a gate opens and closes at its own speeds, as far as its ends" {
  expect reach(GateState { opening: 3 }) == Span { low: 2, high: 5 }
  expect reach(GateState { opening: 0 }) == Span { low: 0, high: 2 }
  expect reach(GateState { opening: 5 }) == Span { low: 4, high: 6 }
}

test "a broken gate stays where it is" {
  opening = each(0..=6)
  expect reach(GateState { opening, is_broken: true }) == Span { low: opening, high: opening }
}
