// Applies the clauses to the patterns that the gates can reach, from the highest priority down.
// Each clause keeps the patterns that miss it least, so it can never cost a higher one anything.

import ./choice { Choice }
import ./demand { Demand, PairLimit }
import ./gentlest { gentlest_pattern }
import ./releases { Releases }
import ./span { Span, everything }

// The patterns that keep `rises` and release a flow in `window`. There's always at least one.
// `releases` is for all the patterns that keep `rises`.
type Patterns { rises: List<Span>, window: Span, releases: Releases }

// What's left after a clause has had its say, and how far those patterns miss the clause.
type Round { clause: Size, patterns: Patterns, misses: List<Int> }

pub type Ranking { reachable: Patterns, rounds: List<Round> }

pub fn Ranking.of(gates: [Choice], demands: [Demand]) -> Ranking {
  rises = List.filled(gates.size, everything)
  releases = Releases.of(gates, rises)
  var ranking = Ranking { reachable: Patterns { rises, window: everything, releases }, rounds: [] }
  for clause, demand in demands {
    if demand is :nothing { continue }
    (patterns, misses) = ranking.before(ranking.rounds.size).best_for(demand, gates)
    ranking.rounds.push(Round { clause, patterns, misses })
  }

  ranking
}

pub fn Ranking.best_pattern(self, gates: [Choice], target: Int) -> List<Int> {
  left = @before(@rounds.size)
  gentlest_pattern(gates, left.rises, left.window, target)
}

// Returns the last of the higher clauses that made this one's miss larger. That's none if the gates
// couldn't have done better with no other clause at all.
pub fn Ranking.overrider(self, clause: Size, gates: [Choice], demand: Demand) -> Size? {
  own = try @rounds.first_where(round => round.clause == clause)
  for i, round in reverse @rounds {
    if round.clause < clause and @before(i).best_for(demand, gates).1 != own.misses {
      return round.clause
    }
  }

  none
}

fn Ranking.before(self, round: Size) -> read Patterns {
  if round == 0 { @reachable } else { @rounds[round - 1].patterns }
}

fn Patterns.best_for(self, demand: Demand, gates: [Choice]) -> (Patterns, List<Int>) {
  match demand {
    :nothing => (self, [])
    :release(limit) => @best_for_release(limit.allowed)
    :pattern(limits) => @best_for_neighbors(limits, gates)
  }
}

fn Patterns.best_for_release(self, allowed: Span) -> (Patterns, List<Int>) {
  // The nearest release is the first on one side or the other of any point of `allowed`.
  point = allowed.low.clamp(@window.low, @window.high)
  below = @releases.highest_in(Span { low: @window.low, high: point })
  above = @releases.lowest_in(Span { low: point, high: @window.high })
  miss = match (below, above) {
    (some(low), some(high)) => min(allowed.miss(low), allowed.miss(high))
    (some(only), none) | (none, some(only)) => allowed.miss(only)
    (none, none) => panic("a pattern is always left")
  }

  window = @window.overlap(allowed.widened(miss)) else panic("the nearest release is in both")
  (Patterns { ..self, window }, [miss])
}

// Makes the worst pair's miss as small as it can be, and then each pair's in turn. Without that
// second step, one stuck gate would lift the rule from the whole row.
fn Patterns.best_for_neighbors(
  self,
  limits: [PairLimit],
  gates: [Choice],
) -> (Patterns, List<Int>) {
  var misses = List.filled(limits.size, 0)
  if @keeping(limits, misses, gates) is some(patterns) { return (patterns, misses) }

  // Equal openings keep every rule, so no pair can miss by more than the highest notch in reach.
  highest = gates.map(gate => gate.reach.high).max() else panic("a barrier has a gate")
  worst = least_where(
    highest,
    miss => @keeping(limits, List.filled(limits.size, miss), gates) is not none,
  )
  misses.fill(worst)
  for i in 0..limits.size {
    misses[i] = least_where(worst, miss => {
      var tighter = copy misses
      tighter[i] = miss
      @keeping(limits, tighter, gates) is not none
    })
  }

  (@keeping(limits, misses, gates) else panic("each miss was found to be possible"), misses)
}

// Returns the patterns that miss each limit by no more than its entry in `misses`, if there are
// any.
fn Patterns.keeping(self, limits: [PairLimit], misses: [Int], gates: [Choice]) -> Patterns? {
  var rises = @rises
  for i, limit in limits {
    rises[limit.left + 1] = try rises[limit.left + 1].overlap(limit.rise.widened(misses[i]))
  }

  releases = Releases.of(gates, rises)
  if releases.lowest_in(@window) is none { return none }
  Patterns { rises, window: @window, releases }
}

// Returns the least number from 0 to `most` that's enough. `most` is known to be.
fn least_where(most: Int, is_enough: fn(Int) -> Bool) -> Int {
  if is_enough(0) { return 0 }  // This is by far the most common answer.

  var too_little = 0, enough = most
  while enough - too_little > 1 {
    middle = (too_little + enough) / 2
    if is_enough(middle) { enough = middle } else { too_little = middle }
  }

  enough
}
