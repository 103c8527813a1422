// Has lower neighbor clauses give way to a crossing that's worthwhile for a higher limit or for
// level bands. Nothing is remembered between steps, so the crossing is planned again in each one.

import ./choice { Choice, release_of }
import ./crossing { drawn_along, has_other_flow }
import ./demand { Demand }
import ./leeway { Leeway }
import ./plan { Concession, Crossing, Plan }
import ./span { Span }
import ./target { Target }

// One step of a crossing. The concessions go from the highest clause down.
pub data Step { openings: List<Int>, concessions: List<Concession> } where concessions.size >= 1

// Returns the step to take in place of `best`, which is the best pattern in reach by priority.
// That's none unless some clause has to give way.
pub fn Step.instead_of(best: [Int], gates: [Choice], demands: [Demand], target: Target) -> Step? {
  if not gates.any(gate => gate.has_run()) { return none }
  if not demands.any(demand => demand is :pattern(_)) { return none }

  // A crossing starts from the best pattern, so that it takes nothing from what this step can do.
  Step.under_way(best, gates, demands, target) else Step.from(best, gates, demands, target)
}

// Returns the clause that's served, if this one's miss comes of taking the step in place of `best`.
pub fn Step.overrider(self, clause: Size, demand: Demand, best: [Int], gates: [Choice]) -> Size? {
  if @concessions.first_where(concession => concession.clause == clause) is some(concession)
      and demand.pair_limits().any(
        limit => limit.miss(@openings) > 0 and limit.rise_in(@openings) != limit.rise_in(best)
      ) {
    return concession.served
  }

  // Other clauses may have to wait for a crossing that's under way.
  waits =
    demand.is_worse_off(@openings, release_of(gates, @openings), best, release_of(gates, best))
  if waits { @concessions[0].served } else { none }
}

// A neighbor clause that gives way mustn't pull the gates off their runs, to a pattern that's only
// as good for the higher clauses, or they could go back and forth for ever. So then the crossing
// goes on from where they are.
fn Step.under_way(best: [Int], gates: [Choice], demands: [Demand], target: Target) -> Step? {
  if every i, gate in gates { gate.flow(best[i]) == gate.flow(gate.opening) } { return none }

  present = gates.map(gate => gate.opening)
  (release, best_release) = (release_of(gates, present), release_of(gates, best))
  puller =
    try demands.find_where(demand => demand.is_worse_off(present, release, best, best_release))
  if demands[puller] is not :pattern(_) { return none }

  step = try Step.from(present, gates, demands, target)
  if step.concessions[0].clause <= puller { step } else { none }
}

fn Step.from(start: [Int], gates: [Choice], demands: [Demand], target: Target) -> Step? {
  direction = try target.direction_from(release_of(gates, start), demands)
  runs = Leeway.around(start, gates, direction)
  plan = try Plan.of(runs, start, gates, demands)
  if plan.is_free(runs, start, gates, demands) { return none }

  crossing = plan.best_crossing(gates, demands, target.flow)
  var leeway = runs, concessions = List<Concession>()
  for clause, demand in demands {
    kept = leeway.no_worse_than(start, demand.pair_limits())
    if plan.concessions.first_where(concession => concession.clause == clause) is some(planned) {
      concessions.push(planned)
    } else if clause > plan.goal.clause and crossing.is_blocked_by(kept, gates) {
      // The plan allowed for a miss that another neighbor rule would force in time, but hasn't yet.
      concessions.push(Concession { clause, served: plan.goal.clause })
    } else {
      leeway = kept
    }
  }

  if concessions.is_empty() { return none }
  Step { openings: advance(leeway, crossing, gates, demands), concessions }
}

// The gates that need to cross go as fast as the leeway allows, and the others go where the
// neighbor clauses then want them. Where those don't mind, a gate crosses too if it has another
// flow ahead, and otherwise stays put.
fn advance(leeway: Leeway, crossing: Crossing, gates: [Choice], demands: [Demand]) -> List<Int> {
  in_reach = leeway.within(gates.map(gate => gate.reach))
  fastest = in_reach.furthest()
  places = List.filled_by(gates.size, i => {
    if crossing.needs(i, gates) { Span.around(fastest[i], 0) } else { gates[i].reach }
  })

  left = in_reach.within(places).by_priority(demands, gates)
  furthest = left.furthest()
  wanted = List.filled_by(gates.size, i => {
    still = gates[i].opening.clamp(left.notches[i].low, left.notches[i].high)
    can_stay = not left.direction.is_past(still, furthest[i])
    if can_stay and not has_other_flow(gates[i], furthest[i], left.direction) {
      still
    } else {
      furthest[i]
    }
  })

  drawn_along(wanted, left.rises, left.direction)
}
