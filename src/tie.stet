// Chooses between a step's two plans. There's a tie when the best pattern would take the gates off
// their runs, though it's no better for the clauses that a crossing on those runs would serve.

import ./choice { Choice, is_in_reach, present_flow, release_of, total_flow }
import ./demand { Demand, are_for, spares }
import ./footprint { is_always_small }
import ./plan { Plan }
import ./span { everything }
import ./target { Target }

// `puller` is the highest clause that prefers the best pattern to the present openings. The plan
// from those serves only clauses above it.
pub data Tie { from_present: Plan, puller: Size }

// Returns none if the best pattern is on the same runs, or no crossing on them is worth waiting
// for.
pub fn Tie.with_best(best: [Int], gates: [Choice], demands: [Demand], target: Target) -> Tie? {
  proved require is_always_small(gates), is_in_reach(gates, best)
  proved require are_for(demands, gates.size), everything.holds(target.flow)
  claim if result is some(tie) {
    tie.puller < demands.size
      and tie.from_present.can_replace(best, gates, demands)
      and total_flow(gates, tie.from_present.start) == present_flow(gates)
  }

  if every i, gate in gates { gate.flow(best[i]) == gate.flow(gate.opening) } { return none }

  present = gates.map(gate => gate.opening)
  (release, best_release) = (release_of(gates, present), release_of(gates, best))
  puller =
    try demands.find_where(demand => demand.is_worse_off(present, release, best, best_release))
  Tie { from_present: try Plan.of(present, gates, demands, target, puller), puller }
}

// Says whether the gates should take the best pattern after all, given the plan from there. They
// should if it ends better, or as well while it keeps the highest clause that would give way here.
pub fn Tie.yields_to(self, from_best: Plan, gates: [Choice], demands: [Demand]) -> Bool {
  proved require @from_present.is_for(gates), from_best.is_for(gates)
  proved require @puller < demands.size, are_for(demands, gates.size)

  if from_best.end_misses(@puller) < @from_present.end_misses(@puller) { return true }

  // The puller only has to stay as well off as in the best pattern. A higher clause mustn't be
  // conceded there at all, or the gates could go back and forth for ever.
  goal = @from_present.lowest_goal()
  highest = @from_present.conceded_to(goal, gates, demands[..@puller]).first() else @puller
  from_best.conceded.all(clause => clause > highest or clause == @puller)
    and from_best.can_keep(demands[..highest + 1], goal, from_best.start, gates)
}
