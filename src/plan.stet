// Looks any number of steps ahead, to find which crossings are worthwhile and which neighbor
// clauses they can't keep. A plan depends as little as it can on how far along their runs the gates
// are, so that they don't change course halfway.

import ./choice { Choice, release_of }
import ./demand { Demand }
import ./gentlest { gentlest_pattern }
import ./leeway { Leeway }
import ./span { Span, everything }

// A clause that a crossing is worthwhile for. The crossings that end with a release in `window` are
// the best for it and for any higher goal, and leave no higher clause worse off.
pub data Goal { clause: Size, window: Span }

// A neighbor clause that gives way, and the higher clause that needs it to.
pub data Concession { clause: Size, served: Size }

// `goal` is the lowest of the goals, and `leeway` keeps the clauses that don't give way.
pub data Plan { goal: Goal, leeway: Leeway, concessions: List<Concession> }

// The gates go along their runs to `brink`, and then one step further to `end`.
pub data Crossing { brink: List<Int>, end: List<Int> }

// Returns none if no crossing from `start` is worthwhile.
pub fn Plan.of(runs: Leeway, start: [Int], gates: [Choice], demands: [Demand]) -> Plan? {
  release = release_of(gates, start)
  var leeway = copy runs, goals = List<Goal>(), concessions = List<Concession>()

  // The ends that meet the goals and cost no clause so far. Once there are none, no crossing that's
  // left is worthwhile for a lower clause.
  var harmless: Span? = everything

  // A crossing keeps a neighbor clause if it misses no pair by more than this pattern does. Below a
  // goal, that's where the neighbor clauses would take the gates along their runs, given time.
  var standard = copy start
  for clause, demand in demands {
    if demand is :release(limit) and harmless is some(window) {
      miss = limit.allowed.miss(release)
      harmless = window.overlap(limit.allowed.widened(miss))
      if miss > 0
          and leeway.ends(gates).least_miss(limit.allowed, window) is some(least)
          and least < miss {
        better = window.overlap(limit.allowed.widened(least)) else panic("the best end is in both")
        goals.push(Goal { clause, window: better })
        harmless = better
        standard = leeway.by_priority(demands, gates).furthest()
      }
    } else if demand is :pattern(limits) {
      kept = leeway.no_worse_than(standard, limits)
      if goals.first_where(goal => not kept.is_possible(gates, goal.window)) is some(goal) {
        concessions.push(Concession { clause, served: goal.clause })
        harmless = none
      } else {
        leeway = kept
        if demand.is_worse_off(standard, release, start, release) { harmless = none }
      }
    }
  }

  Plan { goal: try goals.last(), leeway, concessions }
}

// Says whether the goals can be met at no cost to any clause.
pub fn Plan.is_free(self, runs: Leeway, start: [Int], gates: [Choice], demands: [Demand]) -> Bool {
  if not @concessions.is_empty() { return false }

  var leeway = copy runs
  for demand in demands { leeway = leeway.no_worse_than(start, demand.pair_limits()) }
  leeway.is_possible(gates, @goal.window)
}

// Of the crossings that meet the goals, returns the one that misses the neighbor clauses least.
pub fn Plan.best_crossing(self, gates: [Choice], demands: [Demand], target: Int) -> Crossing {
  best = @leeway.by_priority(demands, gates, @goal.window)
  end = gentlest_pattern(best.last_step(gates), best.rises, @goal.window, target)
  Crossing { brink: best.furthest(), end }
}

// Says whether the crossing changes what this gate passes.
pub fn Crossing.needs(self, gate: Size, gates: [Choice]) -> Bool {
  gates[gate].flows[@end[gate]] != gates[gate].flows[@brink[gate]]
}

// Says whether the leeway keeps a gate that's needed from ever getting to the brink.
pub fn Crossing.is_blocked_by(self, leeway: Leeway, gates: [Choice]) -> Bool {
  furthest = leeway.furthest()
  any i in 0..gates.size {
    @needs(i, gates) and leeway.direction.is_past(@brink[i], furthest[i])
  }
}
