// What a clause asks for in one step, once the date and the water are known.
//
// Demands are always listed from the highest priority down, one for each clause. So a position in
// that list names a clause, and a lower position outranks a higher one.

import ./span { Span }

pub type Demand = nothing | release(ReleaseLimit) | pattern(List<PairLimit>)

// Any release in `allowed` keeps the clause. A level band also has a release that it aims for.
pub data ReleaseLimit { allowed: Span, aim: Int? = none }

// Limits how many notches further open the gate after `left` is than `left`.
pub data PairLimit { left: Size, rise: Span }

// Returns how many notches these openings miss the limit by.
pub fn PairLimit.miss(self, openings: [Int]) -> Int {
  @rise.miss(openings[@left + 1] - openings[@left])
}
