// Has lower neighbor clauses give way to a crossing that's worthwhile for a higher limit or for
// level bands. Nothing is remembered between steps, so the crossing is planned again in each one.

part giving_way_proof

import ./choice { Choice, is_in_reach, is_one_step, present_flow, release_of, total_flow }
import ./crossing { Direction, is_one_way, keeps }
import ./demand { Demand, are_for, spares }
import ./footprint { is_always_small }
import ./leeway { Leeway, are_in }
import ./plan { Crossing, Plan, gains, spares_limits, spares_neighbors }
import ./span { Span, everything }
import ./target { Target }

// A clause that gives way, and the highest clause that needs it to.
pub data Concession { clause: Size, served: Size }

// One step of a crossing. The concessions go from the highest clause down.
pub data Step { openings: List<Int>, concessions: List<Concession> } where concessions.size >= 1

// Returns the step to take in place of `best`, which is the best pattern in reach by priority.
// That's none unless some clause has to give way.
pub fn Step.instead_of(best: [Int], gates: [Choice], demands: [Demand], target: Target) -> Step? {
  proved require is_always_small(gates), is_in_reach(gates, best)
  proved require are_for(demands, gates.size), everything.holds(target.flow)
  claim if result is some(step) {
    step.can_replace(best, gates, demands)
      and (total_flow(gates, step.openings) == total_flow(gates, best)
        or total_flow(gates, step.openings) == present_flow(gates))
  }

  if not gates.any(gate => gate.has_run()) { return none }
  if not demands.any(demand => demand is :pattern(_)) { return none }

  // A crossing starts from the best pattern, so that it takes nothing from what this step can do.
  Step.under_way(best, gates, demands, target) else Step.from(best, gates, demands, target)
}

// Returns the clause that's served, if this one's miss comes of taking the step in place of `best`.
pub fn Step.overrider(self, clause: Size, demand: Demand, best: [Int], gates: [Choice]) -> Size? {
  proved require is_always_small(gates),
    is_in_reach(gates, best),
    is_in_reach(gates, @openings),
    demand.is_for(gates.size)
  claim if result is some(served) {
    demand.missed_by(@openings, total_flow(gates, @openings)) > 0
      and any concession in @concessions {
        concession.served == served
          and (concession.clause == clause or not is_spared(demand, gates, @openings, best))
      }
  } else {
    is_spared(demand, gates, @openings, best)
  }

  if @concessions.first_where(concession => concession.clause == clause) is some(concession)
      and demand.pair_limits().any(
        limit => limit.miss(@openings) > 0 and limit.rise_in(@openings) != limit.rise_in(best)
      ) {
    return concession.served
  }

  // Other clauses may have to wait for a crossing that's under way.
  waits =
    demand.is_worse_off(@openings, release_of(gates, @openings), best, release_of(gates, best))
  if waits { @concessions[0].served } else { none }
}

// A neighbor clause that gives way mustn't pull the gates off their runs, to a pattern that's only
// as good for the higher clauses, or they could go back and forth for ever. So then the crossing
// goes on from where they are.
fn Step.under_way(best: [Int], gates: [Choice], demands: [Demand], target: Target) -> Step? {
  proved require is_always_small(gates), is_in_reach(gates, best)
  proved require are_for(demands, gates.size), everything.holds(target.flow)
  claim if result is some(step) {
    step.can_replace(best, gates, demands)
      and total_flow(gates, step.openings) == present_flow(gates)
  }

  if every i, gate in gates { gate.flow(best[i]) == gate.flow(gate.opening) } { return none }

  present = gates.map(gate => gate.opening)
  (release, best_release) = (release_of(gates, present), release_of(gates, best))
  puller =
    try demands.find_where(demand => demand.is_worse_off(present, release, best, best_release))
  if demands[puller] is not :pattern(_) { return none }

  step = try Step.from(present, gates, demands, target)
  if step.concessions[0].clause > puller { return none }
  prove every concession in step.concessions {
    is_worthwhile(gates, demands, concession.served, step.openings, best)
  } by {
    worthwhile_from_as_good(gates, demands, concession.served, step.openings, present, best)
  }

  step
}

fn Step.from(start: [Int], gates: [Choice], demands: [Demand], target: Target) -> Step? {
  proved require is_always_small(gates), is_in_reach(gates, start)
  proved require are_for(demands, gates.size), everything.holds(target.flow)
  claim if result is some(step) {
    step.can_replace(start, gates, demands)
      and total_flow(gates, step.openings) == total_flow(gates, start)
  }

  plan = try Plan.of(start, gates, demands, target)
  if plan.is_free(gates, demands) { return none }

  crossing = plan.best_crossing(gates, demands, target.flow)
  var leeway = copy plan.runs, losers = List<Size>()
  for clause, demand in demands {
    invariant plan.runs.has_part(leeway) and leeway.has(start)
    invariant spares_neighbors(leeway, start, demands, min(clause, plan.goal().clause + 1))
    invariant every loser in losers { plan.goal().clause < loser }

    // The plan may allow for a miss that another neighbor rule would force in time, but hasn't yet.
    kept = leeway.no_worse_than(start, demand.pair_limits())
    if plan.conceded.has(clause)
        or (clause > plan.goal().clause and crossing.is_blocked_by(kept, gates)) {
      losers.push(clause)
    } else {
      leeway = kept
    }
  }

  if losers.is_empty() { return none }
  openings = advance(leeway, crossing, gates, demands)
  concessions = blame(losers, plan, gates, demands)
  proof runs_pass_the_same(plan.runs, gates, openings, start)
  prove every concession in concessions {
    is_worthwhile(gates, demands, concession.served, openings, start)
  } by {
    step_is_worthwhile(plan, crossing, concession.served, openings, gates, demands)
  }

  Step { openings, concessions }
}

// Puts each of these clauses down to the highest goal that needs it to give way.
fn blame(losers: [Size], plan: Plan, gates: [Choice], demands: [Demand]) -> List<Concession> {
  proved require plan.is_for(gates), are_for(demands, gates.size)
  claim result.size == losers.size and every i, concession in result {
    concession.clause == losers[i] and plan.goals.any(goal => goal.clause == concession.served)
  }

  var concessions = losers.map(clause => Concession { clause, served: plan.goal().clause })
  for _, goal in reverse plan.goals[..plan.goals.size - 1] {
    losses = plan.losses(goal, gates, demands)
    for edit concession in concessions {
      if losses.has(concession.clause) { concession.served = goal.clause }
    }
  }

  concessions
}

// The gates that need to cross go as fast as the leeway allows, and the others go where the
// neighbor clauses then want them.
fn advance(leeway: Leeway, crossing: Crossing, gates: [Choice], demands: [Demand]) -> List<Int> {
  proved require leeway.is_for(gates), crossing.is_for(gates), are_for(demands, gates.size)
  proved require any start: List<Int> { leeway.has(start) and is_in_reach(gates, start) }
  claim leeway.has(result) and is_in_reach(gates, result)

  in_reach = leeway.within(gates.map(gate => gate.reach))
  proof part_of_run_is_run(leeway, in_reach, gates)
  fastest = in_reach.furthest()
  places = List.filled_by(gates.size, i => {
    if crossing.needs(i, gates) { Span.around(fastest[i], 0) } else { gates[i].reach }
  })

  prove in_reach.has(fastest) and are_in(places, fastest)
  pinned = in_reach.within(places)
  pinned.by_priority(demands, gates).pattern(gates)
}

pub spec fn Step.can_replace(self, best: [Int], gates: [Choice], demands: [Demand]) -> Bool {
  is_in_reach(gates, @openings) and every concession in @concessions {
    concession.served < min(concession.clause, @concessions[0].clause)
      and is_worthwhile(gates, demands, concession.served, @openings, best)
  }
}

pub spec fn is_spared(demand: Demand, gates: [Choice], openings: [Int], best: [Int]) -> Bool {
  demand.is_no_worse(openings, total_flow(gates, openings), best, total_flow(gates, best))
}

// These two are `is_worthwhile_at` and `is_crossing_at` from meaning.stet, in terms of choices.
pub spec fn is_worthwhile(
  gates: [Choice],
  demands: [Demand],
  served: Int,
  openings: [Int],
  best: [Int],
) -> Bool {
  release = total_flow(gates, best)
  demands.get(served) is some(:release(limit)) and any brink: List<Int>, end: List<Int> {
    is_crossing(gates, openings, brink, end)
      and limit.missed_by(total_flow(gates, end)) < limit.missed_by(release)
      and spares(demands, served, openings, total_flow(gates, openings), best, release)
      and spares(demands, served, brink, total_flow(gates, brink), best, release)
      and spares(demands, served, end, total_flow(gates, end), best, release)
  }
}

pub spec fn is_crossing(gates: [Choice], from: [Int], brink: [Int], end: [Int]) -> Bool {
  is_one_way(from, brink, end) and is_one_step(gates, brink, end) and every i, gate in gates {
    gate.passes(brink[i]) == gate.passes(from[i])
      and if gate.travel.low == gate.travel.high { brink[i] == from[i] }
  }
}
