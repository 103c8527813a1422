// What a clause asks for in one step, once the date and the water are known.
//
// Demands are always listed from the highest priority down, one for each clause. So a position in
// that list names a clause, and a lower position outranks a higher one.

import ./span { Span }

pub type Demand = nothing | release(ReleaseLimit) | pattern(List<PairLimit>)

// Any release in `allowed` keeps the clause. A level band also has a release that it aims for.
pub data ReleaseLimit { allowed: Span, aim: Int? = none }
  where if aim is some(flow) { allowed.has(flow) }

// Limits how many notches further open the gate after `left` is than `left`.
pub data PairLimit { left: Size, rise: Span }

// Returns how many notches these openings miss the limit by.
pub fn PairLimit.miss(self, openings: [Int]) -> Int {
  @rise.miss(openings[@left + 1] - openings[@left])
}

// Returns how far these openings and their release are from keeping the clause. For neighbor rules,
// that's the worst pair's miss.
pub fn Demand.miss(self, openings: [Int], release: Int) -> Int {
  claim result >= 0 and (result == 0) == (@allows_flow(release) and @allows_pattern(openings))

  match self {
    :nothing => 0
    :release(limit) => limit.allowed.miss(release)
    :pattern(limits) => limits.map(limit => limit.miss(openings)).max() else 0
  }
}

pub spec fn Demand.allows_flow(self, flow: Int) -> Bool {
  if self is :release(limit) { limit.allowed.low <= flow <= limit.allowed.high } else { true }
}

pub spec fn Demand.allows_pattern(self, openings: [Int]) -> Bool {
  :pattern(limits) = self else return true
  every limit in limits {
    limit.left + 1 < openings.size
      and limit.rise.low <= openings[limit.left + 1] - openings[limit.left] <= limit.rise.high
  }
}
