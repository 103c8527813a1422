// Looks any number of steps ahead, to find which crossings are worthwhile and which neighbor
// clauses they can't keep. A plan depends as little as it can on how far along their runs the gates
// are, so that they don't change course halfway.
//
// Five functions narrow the runs to the patterns that keep some clauses, and see if a crossing is
// left. To keep a clause is to leave it no worse off than in some pattern, and each function asks a
// question that calls for its own:
// - `Plan.of` asks which clauses the whole crossing costs. Below a goal it goes by `settled`, which
//   stays the same as the gates go along, so that the next step's plan concedes the same clauses.
// - `Plan.is_free` asks if the gates can do without a plan. It goes by `start`, since without one
//   they never leave a clause worse off than that.
// - `follow`, in giving_way.stet, asks what this one step costs, so it goes by `start` too.
// - `Plan.conceded_to` asks what a single goal costs. It goes by both, since either `Plan.of` or
//   `follow` can concede a clause.
// - `Plan.can_keep` compares two plans. They're on different runs and would settle differently, so
//   it goes by the step's best pattern. It alone covers lower limits, which can be kept waiting.

import ./choice { Choice, is_in_reach, release_of, total_flow }
import ./crossing { Crossing }
import ./demand { Demand, are_for, are_no_worse, spares }
import ./footprint { is_always_small }
import ./gentlest { gentlest_pattern }
import ./leeway { Leeway }
import ./runs { keeps }
import ./span { Span, everything }
import ./target { Target }

// A clause that a crossing is worthwhile for. The crossings that end with a release in `window` are
// the best for it and for any higher goal, and leave no higher clause worse off. They miss it by
// `miss`.
pub data Goal { clause: Size, miss: Int, window: Span }

pub data Plan {
  start: List<Int>,
  runs: Leeway,          // The patterns that have each gate on its run.
  goals: List<Goal>,     // These go from the highest clause down.
  settled: List<Int>,    // Where the neighbor clauses would take the gates on their runs, in time.
  leeway: Leeway,        // The patterns that keep the clauses which don't give way.
  conceded: List<Size>,  // The neighbor clauses that do.
} where goals.size >= 1

// Returns none if no crossing from `start` is worthwhile for any of the first `count` clauses.
pub fn Plan.of(
  start: [Int],
  gates: [Choice],
  demands: [Demand],
  target: Target,
  count: Size,
) -> Plan? {
  proved require is_always_small(gates), is_in_reach(gates, start)
  proved require are_for(demands, gates.size), everything.holds(target.flow)
  claim if result is some(plan) {
    plan.start == start
      and plan.lowest_goal().clause < count
      and plan.is_for(gates)
      and plan.is_worthwhile(gates, demands)
  }

  release = release_of(gates, start)
  runs = Leeway.around(start, gates, try target.direction_from(release, demands))
  var leeway = copy runs, goals = List<Goal>(), conceded = List<Size>()

  // The ends that meet the goals and cost no clause so far. Once there are none, no crossing that's
  // left is worthwhile for a lower clause.
  var harmless: Span? = everything

  // A crossing keeps a neighbor clause if it misses no pair by more than this pattern does. Below a
  // goal, that's the settled one.
  var standard = copy start
  for clause, demand in demands {
    invariant runs.has_part(leeway) and leeway.has(standard)
    invariant if harmless is some(window) {
      window.is_bounded()
        and conceded.is_empty()
        and spares_limits(window, release, demands, clause)
        and spares_neighbors(leeway, start, demands, clause)
        and every goal in goals { gains(window, release, demands, goal.clause) }
    }

    invariant if goals.last() is some(last) {
      last.clause < min(clause, count)
        and leeway.can_meet(last.window, gates)
        and spares_limits(last.window, release, demands, last.clause + 1)
        and spares_neighbors(leeway, start, demands, last.clause + 1)
        and (every lower in conceded { last.clause < lower })
        and every goal in goals {
          goal.clause <= last.clause and gains(last.window, release, demands, goal.clause)
        }
    } else {
      conceded.is_empty()
    }

    if clause >= count { harmless = none }
    if demand is :release(limit) and harmless is some(window) {
      miss = limit.miss(release)
      harmless = window.overlap(limit.within(miss))
      if miss > 0 and limit.least_miss(leeway.ends(gates), window) is some(least) and least < miss {
        better = window.overlap(limit.within(least)) else panic("the best end is in both")
        goals.push(Goal { clause, miss: least, window: better })
        harmless = better
        standard = leeway.by_priority(demands, gates).furthest()
      }
    } else if demand is :pattern(limits) {
      kept = leeway.no_worse_than(standard, limits)
      if goals.last() is some(goal) and not kept.is_possible(gates, goal.window) {
        conceded.push(clause)
        harmless = none
      } else {
        leeway = kept
        if demand.is_worse_off(standard, release, start, release) { harmless = none }
      }
    }
  }

  if goals.is_empty() { return none }
  Plan { start, runs, goals, settled: standard, leeway, conceded }
}

// Returns the lowest of the goals. A crossing that meets it meets them all.
pub fn Plan.lowest_goal(self) -> Goal { @goals[@goals.size - 1] }

// Gives the miss that each of the first `count` clauses ends with, so that the plan with the lesser
// list ends better. One that gains nothing counts as missed by the most.
pub fn Plan.end_misses(self, count: Size) -> List<Int> {
  List.filled_by(count, clause => {
    @goals.first_where(goal => goal.clause == clause)?.miss else Int.max_value()
  })
}

// Says whether the goals can be met at no cost to any clause.
pub fn Plan.is_free(self, gates: [Choice], demands: [Demand]) -> Bool {
  proved require @is_for(gates), are_for(demands, gates.size)

  @conceded.is_empty() and @runs.sparing(demands, @start).is_possible(gates, @lowest_goal().window)
}

// Lists the clauses that would have to give way to this goal, even if no lower one were served.
// That's each one that no crossing leaves as well off as it is now, or as it would be if settled.
pub fn Plan.conceded_to(self, goal: Goal, gates: [Choice], demands: [Demand]) -> List<Size> {
  proved require @is_for(gates), are_for(demands, gates.size), goal.window.is_bounded()
  claim every clause in result { clause < demands.size }

  var as_now = copy @runs, as_settled = copy @runs, conceded = List<Size>()
  for clause, demand in demands {
    invariant @runs.has_part(as_now) and @runs.has_part(as_settled)

    :pattern(limits) = demand else continue
    standard = if clause > @goals[0].clause { @settled } else { @start }
    kept = (as_now.no_worse_than(@start, limits), as_settled.no_worse_than(standard, limits))
    if kept.0.is_possible(gates, goal.window) and kept.1.is_possible(gates, goal.window) {
      (as_now, as_settled) = kept
    } else {
      conceded.push(clause)
    }
  }

  conceded
}

// Says whether a crossing on these runs can meet the goal, which may be another plan's, with none
// of these clauses worse off than with `best` on the way or at the end.
pub fn Plan.can_keep(self, kept: [Demand], goal: Goal, best: [Int], gates: [Choice]) -> Bool {
  proved require @is_for(gates), is_in_reach(gates, best)
  proved require are_for(kept, gates.size), goal.window.is_bounded()

  (release, best_release) = (release_of(gates, @start), release_of(gates, best))
  var window = goal.window
  for demand in kept {
    if demand.is_worse_off(@start, release, best, best_release) { return false }
    if demand is :release(limit) {
      window = window.overlap(limit.within(limit.miss(best_release))) else return false
    }
  }

  @runs.sparing(kept, best).is_possible(gates, window)
}

// Of the crossings that meet the goals, returns the one that misses the neighbor clauses least.
pub fn Plan.best_crossing(self, gates: [Choice], demands: [Demand], target: Int) -> Crossing {
  proved require @is_for(gates), are_for(demands, gates.size), everything.holds(target)
  claim @has(result, gates)

  best = @leeway.by_priority(demands, gates, @lowest_goal().window)
  end = gentlest_pattern(best.last_step(gates), best.rises, @lowest_goal().window, target)
  Crossing { brink: best.furthest(), end }
}

pub spec fn Plan.is_for(self, gates: [Choice]) -> Bool {
  is_in_reach(gates, @start)
    and @runs.is_for(gates)
    and @runs.has(@start)
    and @runs.has(@settled)
    and @runs.has_part(@leeway)
    and @leeway.can_meet(@lowest_goal().window, gates)
    and every goal in @goals { goal.window.is_bounded() }
}

pub spec fn Plan.has(self, crossing: Crossing, gates: [Choice]) -> Bool {
  crossing.is_for(gates)
    and @leeway.has(crossing.brink)
    and keeps(@leeway.rises, crossing.end)
    and @leeway.direction.leads(crossing.brink, crossing.end)
    and @lowest_goal().window.holds(total_flow(gates, crossing.end))
}

// Each of the plan's crossings is worthwhile for the clauses that are served, which are all above
// those that give way.
pub spec fn Plan.is_worthwhile(self, gates: [Choice], demands: [Demand]) -> Bool {
  (lowest, release) = (@lowest_goal(), total_flow(gates, @start))
  spares_limits(lowest.window, release, demands, lowest.clause + 1)
    and spares_neighbors(@leeway, @start, demands, lowest.clause + 1)
    and (every lower in @conceded { lowest.clause < lower })
    and every goal in @goals {
      goal.clause <= lowest.clause and gains(lowest.window, release, demands, goal.clause)
    }
}

// And the goals and the clauses above them are as well off at the start as with `best`.
pub spec fn Plan.can_replace(self, best: [Int], gates: [Choice], demands: [Demand]) -> Bool {
  @is_for(gates)
    and @is_worthwhile(gates, demands)
    and spares(
      demands,
      @lowest_goal().clause,
      @start,
      total_flow(gates, @start),
      best,
      total_flow(gates, best),
    )
}

// Each flow in the window misses the clause by less than this release does.
pub spec fn gains(window: Span, release: Int, demands: [Demand], clause: Int) -> Bool {
  demands.get(clause) is some(:release(limit))
    and max(limit.missed_by(window.low), limit.missed_by(window.high)) < limit.missed_by(release)
}

// None of them misses any of the first `count` clauses by more.
pub spec fn spares_limits(window: Span, release: Int, demands: [Demand], count: Int) -> Bool {
  every clause, demand in demands {
    if clause < count and demand is :release(limit) {
      max(limit.missed_by(window.low), limit.missed_by(window.high)) <= limit.missed_by(release)
    }
  }
}

// No pattern that keeps the leeway's rises is worse than `start` for a pair of the first `count`
// clauses.
pub spec fn spares_neighbors(leeway: Leeway, start: [Int], demands: [Demand], count: Int) -> Bool {
  every openings: List<Int> {
    if keeps(leeway.rises, openings) {
      every clause, demand in demands {
        if clause < count and demand is :pattern(limits) { are_no_worse(limits, openings, start) }
      }
    }
  }
}
