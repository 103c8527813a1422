// What a gate can physically do in one step. No clause outranks this.

import ./span { Span }

// `table` is a position among the agreement's capacity tables. `opens` and `closes` are the most
// notches that the gate may travel in a step.
pub data Gate { name: Text, table: Size, top_notch: Size, opens: Speed, closes: Speed }

pub type Speed = Int where 0 <= it <= 1_000_000

// A gate as the simulator finds it. Notch 0 is shut.
pub data GateState { opening: Int, is_broken: Bool = false }

// Returns the notches that the gate can be at after this step.
pub fn Gate.reach(self, state: GateState) -> Span {
  require 0 <= state.opening <= @top_notch

  if state.is_broken { return Span.around(state.opening, 0) }
  Span { low: max(state.opening - @closes, 0), high: min(state.opening + @opens, @top_notch) }
}
