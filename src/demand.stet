// What a clause asks for in one step, once the date and the water are known.
//
// Demands are always listed from the highest priority down, one for each clause. So a position in
// that list names a clause, and a lower position outranks a higher one.
//
// A step has three such lists, and each has its own name wherever they meet:
// - `asked` is what each clause asks for. Misses are reported by this.
// - `steering` is that without the level bands that higher ones replace. It settles the target.
// - `ranked` is that with the governing limit's range applied. It chooses the openings, so it's the
//   list that the searches and the plans are given.

import ./bounds { are_notches }
import ./releases { Releases }
import ./span { Span, everything, max_distance }

pub type Demand = nothing | release(ReleaseLimit) | pattern(List<PairLimit>)

// Any release in `allowed` keeps the clause. A level band also has a release that it aims for.
// `range` is what the governing limit's tolerance allows, if that applies to this clause. Each
// release in it counts as the one there that misses the clause least.
pub data ReleaseLimit { allowed: Span, aim: Int? = none, range: Span? = none }
  where allowed.is_bounded(),
    if aim is some(flow) { allowed.has(flow) },
    if range is some(span) { span.is_bounded() }

// Returns how far the release counts as being from keeping the clause.
pub fn ReleaseLimit.miss(self, release: Int) -> Int {
  proved require everything.holds(release)
  claim result == @missed_by(release)

  if @range is some(range) and range.has(release) {
    return @allowed.miss(@allowed.low.clamp(range.low, range.high))
  }

  @allowed.miss(release)
}

// Returns the releases that miss the clause by no more than this.
pub fn ReleaseLimit.within(self, miss: Int) -> Span {
  proved require 0 <= miss <= max_distance
  claim every flow: Int { result.holds(flow) == (@missed_by(flow) <= miss) }

  near = @allowed.widened(miss)
  if @range is some(range) and range.overlap(near) is not none { near.joined(range) } else { near }
}

// Returns the least that one of the releases in `window` misses the clause by, if there's any
// there.
pub fn ReleaseLimit.least_miss(self, releases: Releases, window: Span) -> Int? {
  proved require window.is_bounded()
  claim if result is some(miss) {
    any flow: Int {
      window.holds(flow) and releases.has(flow) and @missed_by(flow) == miss
    }
  }

  claim every flow: Int {
    if window.holds(flow) and releases.has(flow) {
      result is some(miss) and miss <= @missed_by(flow)
    }
  }

  least = try releases.least_miss(@allowed, window)
  if @range is some(range)
      and range.overlap(window) is some(both)
      and releases.lowest_in(both) is some(flow) {
    return min(least, @miss(flow))
  }

  least
}

// Limits how many notches further open the gate after `left` is than `left`. Equal openings always
// keep it.
pub data PairLimit { left: Size, rise: Span } where rise.is_bounded(), rise.has(0)

// Returns how many notches these openings miss the limit by.
pub fn PairLimit.miss(self, openings: [Int]) -> Int {
  proved require @left + 1 < openings.size, are_notches(openings)

  @rise.miss(@rise_in(openings))
}

pub fn PairLimit.rise_in(self, openings: [Int]) -> Int {
  proved require @left + 1 < openings.size, are_notches(openings)

  openings[@left + 1] - openings[@left]
}

// Returns how far these openings and their release are from keeping the clause. For neighbor rules,
// that's the worst pair's miss.
pub fn Demand.miss(self, openings: [Int], release: Int) -> Int {
  proved require @is_for(openings.size), are_notches(openings), everything.holds(release)
  claim result >= 0
  claim if @has_no_range() {
    (result == 0) == (@allows_flow(release) and @allows_pattern(openings))
  }

  claim result == @missed_by(openings, release)

  match self {
    :nothing => 0
    :release(limit) => limit.miss(release)
    :pattern(limits) => limits.map(limit => limit.miss(openings)).max() else 0
  }
}

// Says whether `these` openings miss the clause, or any of its pairs, by more than `those` do.
pub fn Demand.is_worse_off(
  self,
  these: [Int],
  this_release: Int,
  those: [Int],
  that_release: Int,
) -> Bool {
  proved require @is_for(these.size),
    these.size == those.size,
    are_notches(these),
    are_notches(those)
  proved require everything.holds(this_release), everything.holds(that_release)
  claim result == not @is_no_worse(these, this_release, those, that_release)

  match self {
    :nothing => false
    :release(limit) => limit.miss(this_release) > limit.miss(that_release)
    :pattern(limits) => limits.any(limit => limit.miss(these) > limit.miss(those))
  }
}

pub fn Demand.is_band(self) -> Bool { self is :release(limit) and limit.aim is not none }

pub fn Demand.pair_limits(self) -> [PairLimit] {
  if self is :pattern(limits) { limits } else { [] }
}

// It names only gates that the barrier has.
pub spec fn Demand.is_for(self, gate_count: Int) -> Bool {
  if self is :pattern(limits) { are_pairs_of(limits, gate_count) } else { true }
}

pub spec fn are_pairs_of(limits: [PairLimit], gate_count: Int) -> Bool {
  every limit in limits { limit.left + 1 < gate_count }
}

pub spec fn Demand.allows_flow(self, flow: Int) -> Bool {
  if self is :release(limit) { limit.allowed.low <= flow <= limit.allowed.high } else { true }
}

pub spec fn Demand.allows_pattern(self, openings: [Int]) -> Bool {
  :pattern(limits) = self else return true
  every limit in limits {
    limit.left + 1 < openings.size
      and limit.rise.low <= openings[limit.left + 1] - openings[limit.left] <= limit.rise.high
  }
}

// Every release counts as itself.
pub spec fn Demand.has_no_range(self) -> Bool {
  if self is :release(limit) { limit.range is none } else { true }
}

pub spec fn have_no_range(demands: [Demand]) -> Bool {
  every demand in demands { demand.has_no_range() }
}

pub spec fn ReleaseLimit.missed_by(self, release: Int) -> Int {
  if @range is some(range) and range.holds(release) {
    max(max(@allowed.low - range.high, range.low - @allowed.high), 0)
  } else {
    @allowed.distance(release)
  }
}

pub spec fn PairLimit.missed_by(self, openings: [Int]) -> Int {
  @rise.distance((openings.get(@left + 1) else 0) - (openings.get(@left) else 0))
}

pub spec fn worst_miss(limits: [PairLimit], openings: [Int]) -> Int {
  claim result >= 0 and every limit in limits { limit.missed_by(openings) <= result }
  claim result == 0 or any limit in limits { limit.missed_by(openings) == result }

  last = limits.last() else return 0
  max(worst_miss(limits[..limits.size - 1], openings), last.missed_by(openings))
}

pub spec fn Demand.missed_by(self, openings: [Int], release: Int) -> Int {
  match self {
    :nothing => 0
    :release(limit) => limit.missed_by(release)
    :pattern(limits) => worst_miss(limits, openings)
  }
}

// The clause is better off with `these` openings than with `those`. If they tie on the worst pair
// of neighbors, the first pair on which they differ decides.
pub spec fn Demand.prefers(
  self,
  these: [Int],
  this_release: Int,
  those: [Int],
  that_release: Int,
) -> Bool {
  opaque

  (this_miss, that_miss) = (@missed_by(these, this_release), @missed_by(those, that_release))
  if this_miss != that_miss { return this_miss < that_miss }
  :pattern(limits) = self else return false
  any i, limit in limits {
    limit.missed_by(these) < limit.missed_by(those)
      and every j in 0..i { limits[j].missed_by(these) == limits[j].missed_by(those) }
  }
}

// `these` openings miss the clause, and each of its pairs, by no more than `those` do.
pub spec fn Demand.is_no_worse(
  self,
  these: [Int],
  this_release: Int,
  those: [Int],
  that_release: Int,
) -> Bool {
  match self {
    :nothing => true
    :release(limit) => limit.missed_by(this_release) <= limit.missed_by(that_release)
    :pattern(limits) => are_no_worse(limits, these, those)
  }
}

// That's so of the served clause and all those above it.
pub spec fn spares(
  demands: [Demand],
  served: Int,
  these: [Int],
  this_release: Int,
  those: [Int],
  that_release: Int,
) -> Bool {
  every clause, demand in demands {
    if clause <= served { demand.is_no_worse(these, this_release, those, that_release) }
  }
}

pub spec fn are_no_worse(limits: [PairLimit], these: [Int], those: [Int]) -> Bool {
  every limit in limits { limit.missed_by(these) <= limit.missed_by(those) }
}

pub spec fn are_for(demands: [Demand], gate_count: Int) -> Bool {
  every demand in demands { demand.is_for(gate_count) }
}

// Of the first `count` clauses, any that would be better off with the other openings has one above
// it that would be worse off.
pub spec fn beats(
  demands: [Demand],
  count: Int,
  chosen: [Int],
  release: Int,
  other: [Int],
  other_release: Int,
) -> Bool {
  require 0 <= count <= demands.size

  every clause in 0..count {
    if demands[clause].prefers(other, other_release, chosen, release) {
      any higher in 0..clause {
        demands[higher].prefers(chosen, release, other, other_release)
      }
    }
  }
}
