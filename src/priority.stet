// Applies the clauses to the patterns that the gates can reach, from the highest priority down.
// Each clause keeps the patterns that miss it least, so it can never cost a higher one anything.

part priority_proof

import ./bounds { are_notches, max_notch }
import ./choice { Choice, is_in_reach, total_flow }
import ./demand { Demand, PairLimit, ReleaseLimit, are_pairs_of, beats, worst_miss }
import ./footprint { is_small }
import ./gentlest { gentlest_pattern }
import ./neighbors { are_rises, is_within, least_possible, tightened }
import ./releases { Releases }
import ./runs { Direction, cross_runs }
import ./span { Span, everything }
import ./totals { can_release, is_permitted, last_notch }

// The patterns that keep `rises` and release a flow in `window`. There's always at least one.
// `releases` is for all the patterns that keep `rises`.
type Patterns { rises: List<Span>, window: Span, releases: Releases }

// What's left after a clause has had its say, and how far those patterns miss the clause.
type Round { clause: Size, patterns: Patterns, misses: List<Int> }

pub type Ranking { reachable: Patterns, rounds: List<Round> }

pub fn Ranking.of(gates: [Choice], demands: [Demand]) -> Ranking {
  proved require is_small(gates), every demand in demands { demand.is_for(gates.size) }
  claim result.is_of(gates, demands)

  rises = List.filled(gates.size, everything)
  releases = Releases.of(gates, rises)
  var ranking = Ranking { reachable: Patterns { rises, window: everything, releases }, rounds: [] }
  prove every openings: List<Int> {
    if is_in_reach(gates, openings) { ranking.reachable.has(gates, openings) }
  }

  prove is_in_reach(gates, gates.map(gate => gate.opening))

  for clause, demand in demands {
    // The patterns that are left are just the best ones by the clauses so far.
    invariant ranking.before(ranking.rounds.size).are_best(gates, demands, clause)

    spec left = ranking.before(ranking.rounds.size)
    if demand is :nothing {
      proof nothing_keeps_best(left, gates, demands, clause)
      continue
    }

    (patterns, misses) = ranking.before(ranking.rounds.size).best_for(demand, gates)
    proof narrowing_keeps_best(left, patterns, gates, demands, clause)
    spec earlier = ranking
    ranking.rounds.push(Round { clause, patterns, misses })
    proof round_keeps_misses(earlier, ranking, gates, demands, clause)
  }

  ranking
}

pub fn Ranking.best_pattern(self, gates: [Choice], target: Int) -> List<Int> {
  proved require @is_for(gates), everything.holds(target)
  claim @leaves(gates, result)

  left = @before(@rounds.size)
  gentlest_pattern(gates, left.rises, left.window, target)
}

// Moves gates across runs of notches that pass the same flow, as far as that costs no clause.
pub fn Ranking.cross(self, gates: [Choice], openings: [Int], direction: Direction) -> List<Int> {
  proved require @is_for(gates), @leaves(gates, openings)
  claim @leaves(gates, result)
  claim total_flow(gates, result) == total_flow(gates, openings)

  cross_runs(gates, @before(@rounds.size).rises, openings, direction)
}

// Returns the last of the higher clauses that made this one's miss larger. That's none if the gates
// couldn't have done better with no other clause at all.
pub fn Ranking.overrider(self, clause: Size, gates: [Choice], demands: [Demand]) -> Size? {
  proved require clause < demands.size, demands[clause].is_for(gates.size)
  proved require @is_for(gates), @has_misses(gates, demands, demands.size)
  claim if result is some(winner) {
    winner < clause and demands[winner] is not :nothing
  } else {
    @before(@rounds.size).miss_least(demands[clause], gates)
  }

  demand = demands[clause]
  own = try @rounds.first_where(round => round.clause == clause)
  for i, round in reverse @rounds {
    invariant i > 0
      or @rounds[0].clause >= clause
      or @reachable.miss_at_least(own.misses, demand, gates)

    if round.clause < clause and @before(i).best_for(demand, gates).1 != own.misses {
      return round.clause
    }
  }

  none
}

fn Ranking.before(self, round: Size) -> read Patterns {
  require round <= @rounds.size

  if round == 0 { @reachable } else { @rounds[round - 1].patterns }
}

fn Patterns.best_for(self, demand: Demand, gates: [Choice]) -> (Patterns, List<Int>) {
  proved require @is_for(gates), demand.is_for(gates.size)
  claim result.0.is_for(gates) and @narrows_to(result.0, demand, gates)
  claim @miss_at_least(result.1, demand, gates) and result.0.miss_at_most(result.1, demand, gates)

  match demand {
    :nothing => (self, [])
    :release(limit) => {
      (best, miss) = @best_for_release(limit)
      proof nearest_are_best(self, best, miss, demand, gates)
      (best, [miss])
    }
    :pattern(limits) => {
      (best, misses) = @best_for_neighbors(limits, gates)
      prove every worst: Int {
        if @cannot_better(limits, misses, worst, gates) {
          @narrows_to(best, demand, gates)
            and @miss_at_least(misses, demand, gates)
            and best.miss_at_most(misses, demand, gates)
        }
      } by {
        closest_are_best(self, best, misses, worst, demand, limits, gates)
      }

      (best, misses)
    }
  }
}

fn Patterns.best_for_release(self, limit: ReleaseLimit) -> (Patterns, Int) {
  proved require @window.is_bounded(), @has_release()
  claim @narrows_to_nearest(result.0, limit, result.1) and result.0.has_release()

  miss = limit.least_miss(@releases, @window) else panic("a pattern is always left")
  window = @window.overlap(limit.within(miss)) else panic("the nearest release is in both")
  (Patterns { ..self, window }, miss)
}

// Makes the worst pair's miss as small as it can be, and then each pair's in turn. Without that
// second step, one stuck gate would lift the rule from the whole row.
fn Patterns.best_for_neighbors(
  self,
  limits: [PairLimit],
  gates: [Choice],
) -> (Patterns, List<Int>) {
  proved require @is_for(gates), are_pairs_of(limits, gates.size)
  claim result.0.is_for(gates) and @narrows_to_within(result.0, limits, result.1, gates)
  claim any worst: Int { @cannot_better(limits, result.1, worst, gates) }

  var misses = List.filled(limits.size, 0)
  if @keeping(limits, misses, gates) is some(patterns) {
    prove @cannot_better(limits, misses, 0, gates)
    return (patterns, misses)
  }

  // Equal openings keep every rule, so no pair can miss by more than the highest notch in reach.
  highest = gates.map(gate => gate.reach.high).max() else panic("a barrier has a gate")
  proof highest_is_enough(self, limits, highest, gates)
  worst = @least_miss(limits, misses, Span { low: 0, high: limits.size - 1 }, highest, gates)
  prove every openings: List<Int> {
    if @has(gates, openings) { worst_miss(limits, openings) >= worst }
  }

  misses.fill(worst)
  for i in 0..limits.size {
    invariant misses.size == limits.size
    invariant any openings: List<Int> {
      @has(gates, openings) and is_within(limits, misses, limits.size, openings)
    }

    invariant every j, miss in misses {
      0 <= miss <= worst and if j >= i { miss == worst }
    }

    invariant every openings: List<Int> {
      if @has(gates, openings) and worst_miss(limits, openings) <= worst {
        is_no_closer(limits, misses, i, openings)
      }
    }

    misses[i] = @least_miss(limits, misses, Span.around(i, 0), worst, gates)
  }

  prove @cannot_better(limits, misses, worst, gates)
  (@keeping(limits, misses, gates) else panic("each miss was found to be possible"), misses)
}

// Returns the patterns that miss each limit by no more than its entry in `misses`, if there are
// any.
fn Patterns.keeping(self, limits: [PairLimit], misses: [Int], gates: [Choice]) -> Patterns? {
  proved require misses.size == limits.size, are_notches(misses)
  proved require @is_for(gates), are_pairs_of(limits, gates.size)
  claim if result is some(kept) {
    kept.is_for(gates) and @narrows_to_within(kept, limits, misses, gates)
  }

  claim (result is not none) == any openings: List<Int> {
    @has(gates, openings) and is_within(limits, misses, limits.size, openings)
  }

  rises = tightened(@rises, limits, misses)
  releases = Releases.of(gates, rises)
  if releases.lowest_in(@window) is none { return none }
  Patterns { rises, window: @window, releases }
}

// Returns the least miss that the limits in `pairs` can all be held to, while the others keep their
// entries in `misses`. `most` is known to be possible.
fn Patterns.least_miss(
  self,
  limits: [PairLimit],
  misses: [Int],
  pairs: Span,
  most: Int,
  gates: [Choice],
) -> Int {
  proved require @is_for(gates),
    are_pairs_of(limits, gates.size),
    0 <= most <= max_notch,
    0 <= pairs.low,
    pairs.high < limits.size
  proved require misses.size == limits.size, are_notches(misses)
  claim 0 <= result <= most
  claim result == 0 or not @could_hold(limits, misses, pairs, result - 1, gates)
  claim result == most or @could_hold(limits, misses, pairs, result, gates)

  least_possible(most, miss => @can_hold(limits, misses, pairs, miss, gates))
}

fn Patterns.can_hold(
  self,
  limits: [PairLimit],
  misses: [Int],
  pairs: Span,
  miss: Int,
  gates: [Choice],
) -> Bool {
  proved require @is_for(gates),
    are_pairs_of(limits, gates.size),
    0 <= miss <= max_notch,
    0 <= pairs.low,
    pairs.high < limits.size
  proved require misses.size == limits.size, are_notches(misses)
  claim result == @could_hold(limits, misses, pairs, miss, gates)

  tighter = List.filled_by(misses.size, i => if pairs.has(i) { miss } else { misses[i] })
  @keeping(limits, tighter, gates) is not none
}
