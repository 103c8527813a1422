// Looks any number of steps ahead, to find which crossings are worthwhile and which neighbor
// clauses they can't keep. A plan depends as little as it can on how far along their runs the gates
// are, so that they don't change course halfway.

import ./choice { Choice, is_in_reach, is_one_step, release_of, total_flow }
import ./crossing { keeps }
import ./demand { Demand, are_for, are_no_worse }
import ./gentlest { gentlest_pattern }
import ./leeway { Leeway }
import ./span { Span, everything }

// A clause that a crossing is worthwhile for. The crossings that end with a release in `window` are
// the best for it and for any higher goal, and leave no higher clause worse off.
pub data Goal { clause: Size, window: Span }

// A neighbor clause that gives way, and the higher clause that needs it to.
pub data Concession { clause: Size, served: Size }

// `goal` is the lowest of the goals, and `leeway` keeps the clauses that don't give way.
pub data Plan { goal: Goal, leeway: Leeway, concessions: List<Concession> }

// The gates go along their runs to `brink`, and then one step further to `end`.
pub data Crossing { brink: List<Int>, end: List<Int> }

// Returns none if no crossing from `start` is worthwhile.
pub fn Plan.of(runs: Leeway, start: [Int], gates: [Choice], demands: [Demand]) -> Plan? {
  proved require runs.is_for(gates),
    runs.has(start),
    is_in_reach(gates, start),
    are_for(demands, gates.size)
  claim if result is some(plan) {
    runs.has_part(plan.leeway)
      and plan.leeway.can_meet(plan.goal.window, gates)
      and plan.is_worthwhile(start, total_flow(gates, start), demands)
  }

  release = release_of(gates, start)
  var leeway = copy runs, goals = List<Goal>(), concessions = List<Concession>()

  // The ends that meet the goals and cost no clause so far. Once there are none, no crossing that's
  // left is worthwhile for a lower clause.
  var harmless: Span? = everything

  // A crossing keeps a neighbor clause if it misses no pair by more than this pattern does. Below a
  // goal, that's where the neighbor clauses would take the gates along their runs, given time.
  var standard = copy start
  for clause, demand in demands {
    invariant runs.has_part(leeway) and leeway.has(standard)
    invariant if harmless is some(window) {
      window.is_bounded()
        and concessions.is_empty()
        and spares_limits(window, release, demands, clause)
        and spares_neighbors(leeway, start, demands, clause)
        and every goal in goals { gains(window, release, demands, goal.clause) }
    }

    invariant every goal in goals { leeway.can_meet(goal.window, gates) }
    invariant if goals.last() is some(last) {
      last.clause < clause
        and Plan { goal: last, leeway, concessions }.is_worthwhile(start, release, demands)
        and every goal in goals {
          goal.clause <= last.clause and gains(last.window, release, demands, goal.clause)
        }
    } else {
      concessions.is_empty()
    }

    if demand is :release(limit) and harmless is some(window) {
      miss = limit.miss(release)
      harmless = window.overlap(limit.within(miss))
      if miss > 0 and limit.least_miss(leeway.ends(gates), window) is some(least) and least < miss {
        better = window.overlap(limit.within(least)) else panic("the best end is in both")
        goals.push(Goal { clause, window: better })
        harmless = better
        standard = leeway.by_priority(demands, gates).furthest()
      }
    } else if demand is :pattern(limits) {
      kept = leeway.no_worse_than(standard, limits)
      if goals.first_where(goal => not kept.is_possible(gates, goal.window)) is some(goal) {
        concessions.push(Concession { clause, served: goal.clause })
        harmless = none
      } else {
        leeway = kept
        if demand.is_worse_off(standard, release, start, release) { harmless = none }
      }
    }
  }

  Plan { goal: try goals.last(), leeway, concessions }
}

// Says whether the goals can be met at no cost to any clause.
pub fn Plan.is_free(self, runs: Leeway, start: [Int], gates: [Choice], demands: [Demand]) -> Bool {
  proved require runs.is_for(gates),
    runs.has(start),
    are_for(demands, gates.size),
    @goal.window.is_bounded()

  if not @concessions.is_empty() { return false }

  var leeway = copy runs
  for demand in demands { leeway = leeway.no_worse_than(start, demand.pair_limits()) }

  leeway.is_possible(gates, @goal.window)
}

// Of the crossings that meet the goals, returns the one that misses the neighbor clauses least.
pub fn Plan.best_crossing(self, gates: [Choice], demands: [Demand], target: Int) -> Crossing {
  proved require @leeway.is_for(gates),
    @leeway.can_meet(@goal.window, gates),
    are_for(demands, gates.size),
    everything.holds(target)
  claim @has(result, gates)

  best = @leeway.by_priority(demands, gates, @goal.window)
  end = gentlest_pattern(best.last_step(gates), best.rises, @goal.window, target)
  Crossing { brink: best.furthest(), end }
}

// Says whether the crossing changes what this gate passes.
pub fn Crossing.needs(self, gate: Size, gates: [Choice]) -> Bool {
  proved require @is_for(gates), gate < gates.size

  gates[gate].flows[@end[gate]] != gates[gate].flows[@brink[gate]]
}

// Says whether the leeway keeps a gate that's needed from ever getting to the brink.
pub fn Crossing.is_blocked_by(self, leeway: Leeway, gates: [Choice]) -> Bool {
  proved require @is_for(gates), leeway.is_for(gates)

  furthest = leeway.furthest()
  any i in 0..gates.size {
    @needs(i, gates) and leeway.direction.is_past(@brink[i], furthest[i])
  }
}

pub spec fn Crossing.is_for(self, gates: [Choice]) -> Bool {
  is_one_step(gates, @brink, @end) and every i, gate in gates { 0 <= @brink[i] < gate.flows.size }
}

pub spec fn Plan.has(self, crossing: Crossing, gates: [Choice]) -> Bool {
  crossing.is_for(gates)
    and @leeway.has(crossing.brink)
    and keeps(@leeway.rises, crossing.end)
    and @leeway.direction.leads(crossing.brink, crossing.end)
    and @goal.window.holds(total_flow(gates, crossing.end))
}

// Each of the plan's crossings is worthwhile for the clauses that are served, which are all above
// those that give way.
pub spec fn Plan.is_worthwhile(self, start: [Int], release: Int, demands: [Demand]) -> Bool {
  gains(@goal.window, release, demands, @goal.clause)
    and spares_limits(@goal.window, release, demands, @goal.clause + 1)
    and spares_neighbors(@leeway, start, demands, @goal.clause + 1)
    and every concession in @concessions {
      concession.served <= @goal.clause < concession.clause
        and gains(@goal.window, release, demands, concession.served)
    }
}

// Each flow in the window misses the clause by less than this release does.
pub spec fn gains(window: Span, release: Int, demands: [Demand], clause: Int) -> Bool {
  demands.get(clause) is some(:release(limit))
    and max(limit.missed_by(window.low), limit.missed_by(window.high)) < limit.missed_by(release)
}

// None of them misses any of the first `count` clauses by more.
pub spec fn spares_limits(window: Span, release: Int, demands: [Demand], count: Int) -> Bool {
  every clause, demand in demands {
    if clause < count and demand is :release(limit) {
      max(limit.missed_by(window.low), limit.missed_by(window.high)) <= limit.missed_by(release)
    }
  }
}

// No pattern that keeps the leeway's rises is worse than `start` for a pair of the first `count`
// clauses.
pub spec fn spares_neighbors(leeway: Leeway, start: [Int], demands: [Demand], count: Int) -> Bool {
  every openings: List<Int> {
    if keeps(leeway.rises, openings) {
      every clause, demand in demands {
        if clause < count and demand is :pattern(limits) { are_no_worse(limits, openings, start) }
      }
    }
  }
}
