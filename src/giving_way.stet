// Has lower clauses give way to a crossing that's worthwhile for a higher limit or for level bands.
// Nothing is remembered between steps, so the crossing is planned again in each one.

part giving_way_proof

import ./choice { Choice, is_in_reach, present_flow, release_of, total_flow }
import ./crossing { Crossing, is_crossing, is_worthwhile }
import ./demand { Demand, are_for, spares }
import ./footprint { is_always_small }
import ./leeway { Leeway, are_in }
import ./plan { Plan, gains, spares_limits, spares_neighbors }
import ./runs { Direction }
import ./span { Span, everything }
import ./target { Target }
import ./tie { Tie }

// A clause that gives way, and the highest clause that needs it to.
pub data Concession { clause: Size, served: Size }

// One step of a crossing. The concessions go from the highest clause down.
pub data Step { openings: List<Int>, concessions: List<Concession> }

// Returns the step to take in place of `best`, which is the best pattern in reach by priority.
// That's none unless some clause has to give way, or the gates have to stay on their runs.
pub fn Step.instead_of(best: [Int], gates: [Choice], demands: [Demand], target: Target) -> Step? {
  proved require is_always_small(gates), is_in_reach(gates, best)
  proved require are_for(demands, gates.size), everything.holds(target.flow)
  claim if result is some(step) {
    step.can_replace(best, gates, demands)
      and (total_flow(gates, step.openings) == total_flow(gates, best)
        or total_flow(gates, step.openings) == present_flow(gates))
  }

  if not gates.any(gate => gate.has_run()) { return none }

  under_way = Tie.with_best(best, gates, demands, target)
  if under_way is none and not demands.any(demand => demand is :pattern(_)) { return none }

  // A fresh crossing starts from the best pattern, so that it takes nothing from this step.
  fresh = Plan.of(best, gates, demands, target, demands.size)
  if under_way is some(tie) and not (fresh is some(plan) and tie.yields_to(plan, gates, demands)) {
    return Step.along(tie.plan, fresh, best, gates, demands, target)
  }

  plan = try fresh
  if plan.is_free(gates, demands) { return none }
  step = Step.along(plan, under_way?.plan, best, gates, demands, target)
  if step.concessions.is_empty() { none } else { step }
}

// Returns the clause that's served, if this one's miss comes of taking the step in place of `best`.
pub fn Step.overrider(self, clause: Size, demand: Demand, best: [Int], gates: [Choice]) -> Size? {
  proved require is_always_small(gates),
    is_in_reach(gates, best),
    is_in_reach(gates, @openings),
    demand.is_for(gates.size)
  claim if result is some(served) {
    demand.missed_by(@openings, total_flow(gates, @openings)) > 0
      and any concession in @concessions {
        concession.clause == clause and concession.served == served
      }
  } else {
    is_spared(demand, gates, @openings, best) or not @concedes(clause)
  }

  concession = try @concessions.first_where(concession => concession.clause == clause)
  is_worse_off =
    demand.is_worse_off(@openings, release_of(gates, @openings), best, release_of(gates, best))
  moves_missed_pair = demand.pair_limits()
    .any(limit => limit.miss(@openings) > 0 and limit.rise_in(@openings) != limit.rise_in(best))

  if is_worse_off or moves_missed_pair { concession.served } else { none }
}

// Takes the plan's next step. The rival is the plan that wasn't chosen, if there were two.
fn Step.along(
  plan: Plan,
  rival: Plan?,
  best: [Int],
  gates: [Choice],
  demands: [Demand],
  target: Target,
) -> Step {
  proved require plan.can_replace(best, gates, demands),
    if rival is some(other) { other.is_for(gates) }
  proved require is_in_reach(gates, best),
    are_for(demands, gates.size),
    everything.holds(target.flow)
  claim result.can_replace(best, gates, demands)
  claim total_flow(gates, result.openings) == total_flow(gates, plan.start)

  (openings, conceded) = follow(plan, gates, demands, target)
  prove every goal in plan.goals { is_worthwhile(gates, demands, goal.clause, openings, best) } by {
    worthwhile_from_as_good(gates, demands, goal.clause, openings, plan.start, best)
  }

  // Other clauses have to wait if the plan doesn't start from the best pattern.
  (release, best_release) = (release_of(gates, openings), release_of(gates, best))
  var losers = List<Size>()
  for clause, demand in demands {
    invariant every loser in losers { plan.lowest_goal().clause < loser < clause }
    invariant every earlier in 0..clause {
      is_spared(demands[earlier], gates, openings, best) or losers.has(earlier)
    }

    if conceded.has(clause) or demand.is_worse_off(openings, release, best, best_release) {
      losers.push(clause)
    }
  }

  Step { openings, concessions: blame(losers, plan, rival, best, gates, demands) }
}

// Returns the next openings on the plan's runs, and the neighbor clauses that give way to them.
fn follow(
  plan: Plan,
  gates: [Choice],
  demands: [Demand],
  target: Target,
) -> (List<Int>, List<Size>) {
  proved require plan.is_for(gates), plan.is_worthwhile(gates, demands)
  proved require are_for(demands, gates.size), everything.holds(target.flow)
  claim is_in_reach(gates, result.0)
    and total_flow(gates, result.0) == total_flow(gates, plan.start)
  claim every goal in plan.goals {
    is_worthwhile(gates, demands, goal.clause, result.0, plan.start)
  }

  claim every loser in result.1 { plan.lowest_goal().clause < loser }

  lowest = plan.lowest_goal()
  var course = copy plan, crossing = plan.best_crossing(gates, demands, target.flow)
  var leeway = copy plan.runs, losers = List<Size>()
  for clause, demand in demands {
    invariant plan.runs.has_part(leeway) and leeway.has(plan.start)
    invariant spares_neighbors(leeway, plan.start, demands, min(clause, lowest.clause + 1))
    invariant course.is_for(gates) and course.is_worthwhile(gates, demands)

    // The plan may allow for a miss that another neighbor rule would force in time, but hasn't yet.
    kept = leeway.no_worse_than(plan.start, demand.pair_limits())
    is_in_the_way = clause > lowest.clause and crossing.is_blocked_by(kept, gates)
    if plan.conceded.has(clause) or (is_in_the_way and not kept.is_possible(gates, lowest.window)) {
      losers.push(clause)
      continue
    }

    leeway = kept
    if is_in_the_way {
      course.leeway = leeway
      crossing = course.best_crossing(gates, demands, target.flow)
    }
  }

  openings = advance(leeway, crossing, gates, demands)
  proof runs_pass_the_same(plan.runs, gates, openings, plan.start)
  prove every goal in plan.goals {
    is_worthwhile(gates, demands, goal.clause, openings, plan.start)
  } by {
    step_is_worthwhile(course, crossing, goal.clause, openings, gates, demands)
  }

  (openings, losers)
}

// Puts each of these clauses down to the highest goal that needs it to give way. A goal doesn't if
// the rival plan could meet it while keeping that clause and those above it.
fn blame(
  losers: [Size],
  plan: Plan,
  rival: Plan?,
  best: [Int],
  gates: [Choice],
  demands: [Demand],
) -> List<Concession> {
  proved require plan.is_for(gates), if rival is some(other) { other.is_for(gates) }
  proved require is_in_reach(gates, best), are_for(demands, gates.size)
  proved require every loser in losers { loser < demands.size }
  claim result.size == losers.size and every i, concession in result {
    concession.clause == losers[i] and plan.goals.any(goal => goal.clause == concession.served)
  }

  (release, best_release) = (release_of(gates, plan.start), release_of(gates, best))
  var concessions = losers.map(clause => Concession { clause, served: plan.lowest_goal().clause })
  for _, goal in reverse plan.goals[..plan.goals.size - 1] {
    losses = plan.losses(goal, gates, demands)
    for i, clause in losers {
      waits = demands[clause].is_worse_off(plan.start, release, best, best_release)
      if (waits or losses.has(clause))
          and not (rival is some(other)
            and other.can_keep(demands[..clause + 1], goal, best, gates)) {
        concessions[i].served = goal.clause
      }
    }
  }

  concessions
}

// The gates that need to cross go as fast as the leeway allows, and the others go where the
// neighbor clauses then want them.
fn advance(leeway: Leeway, crossing: Crossing, gates: [Choice], demands: [Demand]) -> List<Int> {
  proved require leeway.is_for(gates), crossing.is_for(gates), are_for(demands, gates.size)
  proved require any start: List<Int> { leeway.has(start) and is_in_reach(gates, start) }
  claim leeway.has(result) and is_in_reach(gates, result)

  in_reach = leeway.within(gates.map(gate => gate.reach))
  proof part_of_run_is_run(leeway, in_reach, gates)
  fastest = in_reach.furthest()
  places = List.filled_by(gates.size, i => {
    if crossing.needs(i, gates) { Span.around(fastest[i], 0) } else { gates[i].reach }
  })

  prove in_reach.has(fastest) and are_in(places, fastest)
  pinned = in_reach.within(places)
  pinned.by_priority(demands, gates).pattern(gates)
}

// Each clause that's worse off than with `best` gives way to a crossing that's worthwhile for a
// higher one.
pub spec fn Step.can_replace(self, best: [Int], gates: [Choice], demands: [Demand]) -> Bool {
  is_in_reach(gates, @openings)
    and (every clause, demand in demands {
      is_spared(demand, gates, @openings, best) or @concedes(clause)
    })
    and every concession in @concessions {
      concession.served < concession.clause
        and is_worthwhile(gates, demands, concession.served, @openings, best)
    }
}

pub spec fn Step.concedes(self, clause: Int) -> Bool {
  any concession in @concessions { concession.clause == clause }
}

pub spec fn is_spared(demand: Demand, gates: [Choice], openings: [Int], best: [Int]) -> Bool {
  demand.is_no_worse(openings, total_flow(gates, openings), best, total_flow(gates, best))
}
