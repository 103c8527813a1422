// Has lower clauses give way to a crossing that's worthwhile for a higher limit or for level bands.
// Nothing is remembered between steps, so the crossing is planned again in each one.
//
// A step has up to two plans (plan.stet). `from_best` starts from the best pattern in reach, so it
// takes nothing from this step, and only neighbor clauses can give way to it. `from_present` starts
// from the present openings, so the clauses that prefer the best pattern have to wait for it too.
// tie.stet chooses between them, and the gates follow that plan for one step.
//
// Clauses that give way are `conceded`, and a `Concession` adds the clause that one gives way to.

part giving_way_proof

import ./choice { Choice, is_in_reach, present_flow, release_of, total_flow }
import ./crossing { Crossing, is_crossing, is_worthwhile }
import ./demand { Demand, are_for, spares }
import ./footprint { is_always_small }
import ./leeway { Leeway, are_in }
import ./plan { Plan, gains, spares_limits, spares_neighbors }
import ./runs { Direction }
import ./span { Span, everything }
import ./target { Target }
import ./tie { Tie }

// A clause that gives way, and the highest clause that needs it to.
pub data Concession { clause: Size, served: Size }

// One step of a crossing. The concessions go from the highest clause down.
pub data Step { openings: List<Int>, concessions: List<Concession> }

// Returns the step to take in place of `best`, which is the best pattern in reach by priority.
// That's none unless some clause has to give way or wait.
pub fn Step.instead_of(best: [Int], gates: [Choice], demands: [Demand], target: Target) -> Step? {
  proved require is_always_small(gates), is_in_reach(gates, best)
  proved require are_for(demands, gates.size), everything.holds(target.flow)
  claim if result is some(step) {
    step.can_replace(best, gates, demands)
      and (total_flow(gates, step.openings) == total_flow(gates, best)
        or total_flow(gates, step.openings) == present_flow(gates))
  }

  // No gate has a run to cross.
  if not gates.any(gate => gate.has_run()) { return none }

  // With no plan to wait for and no neighbor clause, there's no clause that could give way. This
  // only saves making the other plan.
  tie = Tie.with_best(best, gates, demands, target)
  if tie is none and not demands.any(demand => demand is :pattern(_)) { return none }

  from_best = Plan.of(best, gates, demands, target, demands.size)
  if tie is some(tied) and not (from_best is some(plan) and tied.yields_to(plan, gates, demands)) {
    return Step.along(tied.from_present, from_best, best, gates, demands, target)
  }

  // No crossing from the best pattern is worthwhile.
  plan = from_best else return none

  // One is, but it costs no clause, so the gates cross as they do in any step.
  if plan.is_free(gates, demands) { return none }

  // It may cost a clause later, but none has to give way yet.
  step = Step.along(plan, tie?.from_present, best, gates, demands, target)
  if step.concessions.is_empty() { return none }

  step
}

// Takes the plan's next step. `unchosen` is the other plan, if there were two.
fn Step.along(
  plan: Plan,
  unchosen: Plan?,
  best: [Int],
  gates: [Choice],
  demands: [Demand],
  target: Target,
) -> Step {
  proved require plan.can_replace(best, gates, demands),
    if unchosen is some(other) { other.is_for(gates) }
  proved require is_in_reach(gates, best),
    are_for(demands, gates.size),
    everything.holds(target.flow)
  claim result.can_replace(best, gates, demands)
  claim total_flow(gates, result.openings) == total_flow(gates, plan.start)

  (openings, conceded_on_runs) = follow(plan, gates, demands, target)
  prove every goal in plan.goals { is_worthwhile(gates, demands, goal.clause, openings, best) } by {
    worthwhile_from_as_good(gates, demands, goal.clause, openings, plan.start, best)
  }

  // Other clauses have to wait if the plan doesn't start from the best pattern.
  (release, best_release) = (release_of(gates, openings), release_of(gates, best))
  var conceded = List<Size>()
  for clause, demand in demands {
    invariant every lower in conceded { plan.lowest_goal().clause < lower < clause }
    invariant every earlier in 0..clause {
      is_spared(demands[earlier], gates, openings, best) or conceded.has(earlier)
    }

    if conceded_on_runs.has(clause) or demand.is_worse_off(openings, release, best, best_release) {
      conceded.push(clause)
    }
  }

  Step { openings, concessions: blame(conceded, plan, unchosen, best, gates, demands) }
}

// Returns the next openings on the plan's runs, and the neighbor clauses that give way to them.
//
// A clause is kept here if it's no worse off than at the start. The plan may allow for a miss that
// another neighbor rule would force in time, but that's no reason to take it in this step.
fn follow(
  plan: Plan,
  gates: [Choice],
  demands: [Demand],
  target: Target,
) -> (List<Int>, List<Size>) {
  proved require plan.is_for(gates), plan.is_worthwhile(gates, demands)
  proved require are_for(demands, gates.size), everything.holds(target.flow)
  claim is_in_reach(gates, result.0)
    and total_flow(gates, result.0) == total_flow(gates, plan.start)
  claim every goal in plan.goals {
    is_worthwhile(gates, demands, goal.clause, result.0, plan.start)
  }

  claim every lower in result.1 { plan.lowest_goal().clause < lower }

  lowest = plan.lowest_goal()
  var narrowed = copy plan, crossing = plan.best_crossing(gates, demands, target.flow)
  var leeway = copy plan.runs, conceded = List<Size>()
  for clause, demand in demands {
    invariant plan.runs.has_part(leeway) and leeway.has(plan.start)
    invariant spares_neighbors(leeway, plan.start, demands, min(clause, lowest.clause + 1))
    invariant narrowed.is_for(gates) and narrowed.is_worthwhile(gates, demands)

    kept = leeway.no_worse_than(plan.start, demand.pair_limits())
    is_in_the_way = clause > lowest.clause and crossing.is_blocked_by(kept, gates)
    if plan.conceded.has(clause) or (is_in_the_way and not kept.is_possible(gates, lowest.window)) {
      conceded.push(clause)
      continue
    }

    // If the clause only blocks this crossing, the gates take another that ends as well.
    leeway = kept
    if is_in_the_way {
      narrowed.leeway = leeway
      crossing = narrowed.best_crossing(gates, demands, target.flow)
    }
  }

  openings = advance(leeway, crossing, gates, demands)
  proof runs_pass_the_same(plan.runs, gates, openings, plan.start)
  prove every goal in plan.goals {
    is_worthwhile(gates, demands, goal.clause, openings, plan.start)
  } by {
    step_is_worthwhile(narrowed, crossing, goal.clause, openings, gates, demands)
  }

  (openings, conceded)
}

// The gates that need to cross go as fast as the leeway allows, and the others go where the
// neighbor clauses then want them.
fn advance(leeway: Leeway, crossing: Crossing, gates: [Choice], demands: [Demand]) -> List<Int> {
  proved require leeway.is_for(gates), crossing.is_for(gates), are_for(demands, gates.size)
  proved require any start: List<Int> { leeway.has(start) and is_in_reach(gates, start) }
  claim leeway.has(result) and is_in_reach(gates, result)

  in_reach = leeway.within(gates.map(gate => gate.reach))
  proof part_of_run_is_run(leeway, in_reach, gates)
  fastest = in_reach.furthest()
  places = List.filled_by(gates.size, i => {
    if crossing.needs(i, gates) { Span.around(fastest[i], 0) } else { gates[i].reach }
  })

  prove in_reach.has(fastest) and are_in(places, fastest)
  pinned = in_reach.within(places)
  pinned.by_priority(demands, gates).pattern(gates)
}

// Puts each of these clauses down to the highest goal that needs it to give way. A goal doesn't if
// the unchosen plan could meet it while keeping that clause and those above it.
fn blame(
  conceded: [Size],
  plan: Plan,
  unchosen: Plan?,
  best: [Int],
  gates: [Choice],
  demands: [Demand],
) -> List<Concession> {
  proved require plan.is_for(gates), if unchosen is some(other) { other.is_for(gates) }
  proved require is_in_reach(gates, best), are_for(demands, gates.size)
  proved require every lower in conceded { lower < demands.size }
  claim result.size == conceded.size and every i, concession in result {
    concession.clause == conceded[i] and plan.goals.any(goal => goal.clause == concession.served)
  }

  (release, best_release) = (release_of(gates, plan.start), release_of(gates, best))
  var concessions = conceded.map(clause => Concession { clause, served: plan.lowest_goal().clause })
  for _, goal in reverse plan.goals[..plan.goals.size - 1] {
    conceded_to_goal = plan.conceded_to(goal, gates, demands)
    for i, clause in conceded {
      waits = demands[clause].is_worse_off(plan.start, release, best, best_release)
      if (waits or conceded_to_goal.has(clause))
          and not (unchosen is some(other)
            and other.can_keep(demands[..clause + 1], goal, best, gates)) {
        concessions[i].served = goal.clause
      }
    }
  }

  concessions
}

// Returns the clause that's served, if this one's miss comes of taking the step in place of `best`.
pub fn Step.overrider(self, clause: Size, demand: Demand, best: [Int], gates: [Choice]) -> Size? {
  proved require is_always_small(gates),
    is_in_reach(gates, best),
    is_in_reach(gates, @openings),
    demand.is_for(gates.size)
  claim if result is some(served) {
    demand.missed_by(@openings, total_flow(gates, @openings)) > 0
      and any concession in @concessions {
        concession.clause == clause and concession.served == served
      }
  } else {
    is_spared(demand, gates, @openings, best) or not @concedes(clause)
  }

  concession = try @concessions.first_where(concession => concession.clause == clause)
  is_worse_off =
    demand.is_worse_off(@openings, release_of(gates, @openings), best, release_of(gates, best))
  moves_missed_pair = demand.pair_limits()
    .any(limit => limit.miss(@openings) > 0 and limit.rise_in(@openings) != limit.rise_in(best))

  if is_worse_off or moves_missed_pair { concession.served } else { none }
}

// Each clause that's worse off than with `best` gives way to a crossing that's worthwhile for a
// higher one.
pub spec fn Step.can_replace(self, best: [Int], gates: [Choice], demands: [Demand]) -> Bool {
  is_in_reach(gates, @openings)
    and (every clause, demand in demands {
      is_spared(demand, gates, @openings, best) or @concedes(clause)
    })
    and every concession in @concessions {
      concession.served < concession.clause
        and is_worthwhile(gates, demands, concession.served, @openings, best)
    }
}

pub spec fn Step.concedes(self, clause: Int) -> Bool {
  any concession in @concessions { concession.clause == clause }
}

pub spec fn is_spared(demand: Demand, gates: [Choice], openings: [Int], best: [Int]) -> Bool {
  demand.is_no_worse(openings, total_flow(gates, openings), best, total_flow(gates, best))
}
