// Holds the gates to a neighbor clause as closely as they can be. A ranking does that among the
// patterns in reach, and a leeway among those on the gates' runs.

import ./bounds { are_notches, max_notch }
import ./demand { PairLimit, are_pairs_of }
import ./runs { keeps }
import ./span { Span, everything }

// Returns the rises that also miss each limit by no more than its entry in `misses`.
pub fn tightened(rises: [Span], limits: [PairLimit], misses: [Int]) -> List<Span> {
  proved require are_rises(rises), are_pairs_of(limits, rises.size)
  proved require misses.size == limits.size, are_notches(misses)
  claim are_rises(result) and result.size == rises.size
  claim every openings: List<Int> {
    keeps(result, openings)
      == (keeps(rises, openings) and is_within(limits, misses, limits.size, openings))
  }

  var tighter = copy rises
  for i, limit in limits {
    tighter[limit.left + 1] = tighter[limit.left + 1].overlap(limit.rise.widened(misses[i]))
      else panic("equal openings keep every rule")
  }

  tighter
}

// Finds the least miss that's possible, by bisection. `most` is taken to be, and isn't tried.
pub inline fn least_possible(most: Int, is_possible: pure fn(Int) -> Bool) -> Int {
  require 0 <= most <= max_notch

  var too_little = -1, enough = most
  var miss = 0  // This is by far the most common, so it's tried first.
  while too_little < miss < enough {
    invariant -1 <= too_little < enough <= most and enough >= 0
    invariant too_little < 0 or not is_possible(too_little)
    invariant enough == most or is_possible(enough)
    decreases enough - too_little

    if is_possible(miss) { enough = miss } else { too_little = miss }
    miss = (too_little + enough) / 2
  }

  enough
}

// There's a rise for each gate. The bank doesn't limit the first, and equal openings keep them all.
pub spec fn are_rises(rises: [Span]) -> Bool {
  rises.size >= 1
    and rises[0] == everything
    and every rise in rises { rise.is_bounded() and rise.holds(0) }
}

// The openings miss each of the first `count` limits by no more than its entry in `misses`.
pub spec fn is_within(limits: [PairLimit], misses: [Int], count: Int, openings: [Int]) -> Bool {
  count <= limits.size == misses.size
    and every i in 0..count { limits[i].missed_by(openings) <= misses[i] }
}
