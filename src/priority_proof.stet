// Why the patterns that a ranking leaves are the best by priority. None of this is built.

part of priority

spec fn Patterns.has(self, gates: [Choice], openings: [Int]) -> Bool {
  is_permitted(gates, @rises, openings) and @window.holds(total_flow(gates, openings))
}

spec fn Patterns.is_for(self, gates: [Choice]) -> Bool {
  is_small(gates)
    and @rises.size == gates.size
    and are_rises(@rises)
    and @window.is_bounded()
    and (every flow: Int { @releases.has(flow) == can_release(gates, @rises, flow) })
    and @has_release()
}

spec fn Patterns.has_release(self) -> Bool {
  any flow: Int { @window.holds(flow) and @releases.has(flow) }
}

pub spec fn Ranking.is_for(self, gates: [Choice]) -> Bool {
  @reachable.is_for(gates) and every round in @rounds { round.patterns.is_for(gates) }
}

// It's the ranking of these demands.
pub spec fn Ranking.is_of(self, gates: [Choice], demands: [Demand]) -> Bool {
  @is_for(gates)
    and @before(@rounds.size).are_best(gates, demands, demands.size)
    and @has_misses(gates, demands, demands.size)
}

// This pattern is left after every clause has had its say.
pub spec fn Ranking.leaves(self, gates: [Choice], openings: [Int]) -> Bool {
  @before(@rounds.size).has(gates, openings)
}

spec fn likes_more(demand: Demand, gates: [Choice], these: [Int], those: [Int]) -> Bool {
  demand.prefers(these, total_flow(gates, these), those, total_flow(gates, those))
}

// `best` has just those of these patterns that the clause likes most.
spec fn Patterns.narrows_to(self, best: Patterns, demand: Demand, gates: [Choice]) -> Bool {
  every kept: List<Int>, other: List<Int> {
    if best.has(gates, kept) {
      @has(gates, kept)
        and if @has(gates, other) {
          not likes_more(demand, gates, other, kept)
            and (best.has(gates, other) or likes_more(demand, gates, kept, other))
        }
    }
  }
}

// By the first `count` clauses, no pattern in reach is better than these, and all others are worse.
spec fn Patterns.are_best(self, gates: [Choice], demands: [Demand], count: Int) -> Bool {
  require 0 <= count <= demands.size

  every kept: List<Int>, other: List<Int> {
    if @has(gates, kept) and is_in_reach(gates, other) {
      beats(demands, count, kept, total_flow(gates, kept), other, total_flow(gates, other))
        and (@has(gates, other)
          or any clause in 0..count { likes_more(demands[clause], gates, kept, other) })
    }
  }
}

proof fn narrowing_keeps_best(
  left: Patterns,
  best: Patterns,
  gates: [Choice],
  demands: [Demand],
  clause: Int,
) {
  require 0 <= clause < demands.size, left.are_best(gates, demands, clause)
  require left.narrows_to(best, demands[clause], gates)
  claim best.are_best(gates, demands, clause + 1)
}

proof fn nothing_keeps_best(left: Patterns, gates: [Choice], demands: [Demand], clause: Int) {
  require 0 <= clause < demands.size,
    left.are_best(gates, demands, clause),
    demands[clause] is :nothing
  claim left.are_best(gates, demands, clause + 1)
}

// No release of these patterns misses the clause by less than `miss`, and `best` has those that
// miss it by no more.
spec fn Patterns.narrows_to_nearest(self, best: Patterns, limit: ReleaseLimit, miss: Int) -> Bool {
  best.rises == @rises and identical(best.releases, @releases) and every flow: Int {
    best.window.holds(flow) == (@window.holds(flow) and limit.missed_by(flow) <= miss)
      and if @window.holds(flow) and @releases.has(flow) { limit.missed_by(flow) >= miss }
  }
}

proof fn nearest_are_best(
  left: Patterns,
  best: Patterns,
  miss: Int,
  demand: Demand,
  gates: [Choice],
) {
  require left.is_for(gates),
    demand is :release(limit) and left.narrows_to_nearest(best, limit, miss)
  claim left.narrows_to(best, demand, gates)
  claim left.miss_at_least([miss], demand, gates) and best.miss_at_most([miss], demand, gates)
}

// One of these patterns misses the limits in `pairs` by at most `miss`, and is within `misses` on
// the rest.
spec fn Patterns.could_hold(
  self,
  limits: [PairLimit],
  misses: [Int],
  pairs: Span,
  miss: Int,
  gates: [Choice],
) -> Bool {
  misses.size == limits.size and any openings: List<Int> {
    @has(gates, openings) and every i, limit in limits {
      limit.missed_by(openings) <= if pairs.holds(i) { miss } else { misses[i] }
    }
  }
}

spec fn Patterns.narrows_to_within(
  self,
  best: Patterns,
  limits: [PairLimit],
  misses: [Int],
  gates: [Choice],
) -> Bool {
  every openings: List<Int> {
    best.has(gates, openings)
      == (@has(gates, openings) and is_within(limits, misses, limits.size, openings))
  }
}

// On none of the first `count` limits do the openings do better than `misses`, without having done
// worse on an earlier one.
spec fn is_no_closer(limits: [PairLimit], misses: [Int], count: Int, openings: [Int]) -> Bool {
  count <= limits.size == misses.size and every i in 0..count {
    if is_within(limits, misses, i, openings) { limits[i].missed_by(openings) >= misses[i] }
  }
}

// None of these patterns does better than `misses`, on the worst pair or else on each pair in turn.
spec fn Patterns.cannot_better(
  self,
  limits: [PairLimit],
  misses: [Int],
  worst: Int,
  gates: [Choice],
) -> Bool {
  misses.size == limits.size
    and worst >= 0
    and (every miss in misses { miss <= worst })
    and every openings: List<Int> {
      if @has(gates, openings) {
        worst_miss(limits, openings) >= worst
          and if worst_miss(limits, openings) <= worst {
            is_no_closer(limits, misses, limits.size, openings)
          }
      }
    }
}

proof fn closest_are_best(
  left: Patterns,
  best: Patterns,
  misses: [Int],
  worst: Int,
  demand: Demand,
  limits: [PairLimit],
  gates: [Choice],
) {
  require demand is :pattern(own) and own == limits
  require left.narrows_to_within(best, limits, misses, gates),
    left.cannot_better(limits, misses, worst, gates)
  claim left.narrows_to(best, demand, gates)
  claim left.miss_at_least(misses, demand, gates) and best.miss_at_most(misses, demand, gates)

  prove every kept: List<Int>, other: List<Int> {
    if best.has(gates, kept) and left.has(gates, other) {
      not likes_more(demand, gates, other, kept)
        and (best.has(gates, other) or likes_more(demand, gates, kept, other))
    }
  } by {
    closest_is_preferred(
      demand,
      limits,
      misses,
      worst,
      kept,
      total_flow(gates, kept),
      other,
      total_flow(gates, other),
    )
  }
}

proof fn closest_is_preferred(
  demand: Demand,
  limits: [PairLimit],
  misses: [Int],
  worst: Int,
  kept: [Int],
  release: Int,
  other: [Int],
  other_release: Int,
) {
  require demand is :pattern(own) and own == limits
  require is_within(limits, misses, limits.size, kept),
    is_no_closer(limits, misses, limits.size, kept)
  require worst_miss(limits, kept) == worst <= worst_miss(limits, other)
  require if worst_miss(limits, other) == worst { is_no_closer(limits, misses, limits.size, other) }
  claim not demand.prefers(other, other_release, kept, release)
  claim is_within(limits, misses, limits.size, other)
    or demand.prefers(kept, release, other, other_release)

  if range_list(0, limits.size).find_where(i => limits[i].missed_by(other) > misses[i])
      is some(first) {
    prove every i in 0..first { limits[i].missed_by(other) <= misses[i] }
  }
}

// Equal openings keep every limit, so no pair can miss by more than the highest notch in reach.
proof fn highest_is_enough(left: Patterns, limits: [PairLimit], highest: Int, gates: [Choice]) {
  require left.is_for(gates), every gate in gates { gate.reach.high <= highest }
  require are_pairs_of(limits, gates.size)
  claim any openings: List<Int> {
    left.has(gates, openings) and every limit in limits { limit.missed_by(openings) <= highest }
  }

  prove any openings: List<Int> { left.has(gates, openings) }
}

// Each of these patterns misses the clause by at least the largest of `misses`.
spec fn Patterns.miss_at_least(self, misses: [Int], demand: Demand, gates: [Choice]) -> Bool {
  every openings: List<Int> {
    if @has(gates, openings) {
      every miss in misses {
        miss <= demand.missed_by(openings, total_flow(gates, openings))
      }
    }
  }
}

// None of them misses it by more than that.
spec fn Patterns.miss_at_most(self, misses: [Int], demand: Demand, gates: [Choice]) -> Bool {
  every openings: List<Int> {
    missed = demand.missed_by(openings, total_flow(gates, openings))
    if @has(gates, openings) and missed > 0 {
      any miss in misses { missed <= miss }
    }
  }
}

// No pattern in reach misses the clause by less than these do.
spec fn Patterns.miss_least(self, demand: Demand, gates: [Choice]) -> Bool {
  every kept: List<Int>, other: List<Int> {
    if @has(gates, kept) and is_in_reach(gates, other) {
      demand.missed_by(kept, total_flow(gates, kept))
        <= demand.missed_by(other, total_flow(gates, other))
    }
  }
}

// Each of the first `count` clauses that's in force has a round, with its miss of the patterns that
// are left.
spec fn Ranking.has_misses(self, gates: [Choice], demands: [Demand], count: Int) -> Bool {
  require 0 <= count <= demands.size

  (every openings: List<Int> {
    if is_in_reach(gates, openings) { @reachable.has(gates, openings) }
  })
    and (every clause in 0..count {
      demands[clause] is :nothing or any round in @rounds { round.clause == clause }
    })
    and (every round in @rounds {
      @rounds[0].clause <= round.clause < count
        and demands[round.clause] is not :nothing
        and @before(@rounds.size).miss_at_most(round.misses, demands[round.clause], gates)
    })
    and if @rounds.first() is some(first) {
      @reachable.miss_at_least(first.misses, demands[first.clause], gates)
    }
}

proof fn round_keeps_misses(
  earlier: Ranking,
  later: Ranking,
  gates: [Choice],
  demands: [Demand],
  clause: Int,
) {
  require 0 <= clause < demands.size, earlier.has_misses(gates, demands, clause)
  require demands[clause] is not :nothing
  require identical(later.reachable, earlier.reachable),
    later.rounds.size == earlier.rounds.size + 1
  require every i, round in earlier.rounds { identical(later.rounds[i], round) }

  spec left = earlier.before(earlier.rounds.size)
  spec latest = later.rounds[earlier.rounds.size]

  require latest.clause == clause, left.narrows_to(latest.patterns, demands[clause], gates)
  require left.miss_at_least(latest.misses, demands[clause], gates)
  require latest.patterns.miss_at_most(latest.misses, demands[clause], gates)

  claim later.has_misses(gates, demands, clause + 1)
}
