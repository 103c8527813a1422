// What a gate can physically do in one step. No clause outranks this.

import ./bounds { max_whole_number }
import ./span { Span }

// `table` is a position among the agreement's capacity tables. `opens` and `closes` are the most
// notches that the gate may travel in a step.
pub data Gate { name: Text, table: Size, top_notch: Size, opens: Speed, closes: Speed }

pub type Speed = Int where 0 <= it <= max_whole_number

// A gate as the simulator finds it. Notch 0 is shut.
pub data GateState { opening: Int, is_broken: Bool = false }

// Returns how many notches further open the gate can be after any one step.
pub fn Gate.travel(self, state: GateState) -> Span {
  if state.is_broken { Span.around(0, 0) } else { Span { low: -@closes, high: @opens } }
}
