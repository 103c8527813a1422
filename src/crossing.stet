// A crossing takes gates along their runs, all one way, and then one step further. Only that last
// step changes the release.

import ./choice { Choice, is_one_step, total_flow }
import ./demand { Demand, spares }
import ./leeway { Leeway }
import ./runs { is_one_way }

// The gates go along their runs to `brink`, and then one step further to `end`.
pub data Crossing { brink: List<Int>, end: List<Int> }

// Says whether the crossing changes what this gate passes.
pub fn Crossing.needs(self, gate: Size, gates: [Choice]) -> Bool {
  proved require @is_for(gates), gate < gates.size

  gates[gate].flows[@end[gate]] != gates[gate].flows[@brink[gate]]
}

// Says whether the leeway keeps a gate that's needed from ever getting to the brink.
pub fn Crossing.is_blocked_by(self, leeway: Leeway, gates: [Choice]) -> Bool {
  proved require @is_for(gates), leeway.is_for(gates)

  furthest = leeway.furthest()
  any i in 0..gates.size {
    @needs(i, gates) and leeway.direction.is_past(@brink[i], furthest[i])
  }
}

pub spec fn Crossing.is_for(self, gates: [Choice]) -> Bool {
  is_one_step(gates, @brink, @end) and every i, gate in gates { 0 <= @brink[i] < gate.flows.size }
}

// These two are `is_worthwhile_at` and `is_crossing_at` from meaning.stet, in terms of choices.
pub spec fn is_worthwhile(
  gates: [Choice],
  demands: [Demand],
  served: Int,
  openings: [Int],
  best: [Int],
) -> Bool {
  release = total_flow(gates, best)
  demands.get(served) is some(:release(limit)) and any brink: List<Int>, end: List<Int> {
    is_crossing(gates, openings, brink, end)
      and limit.missed_by(total_flow(gates, end)) < limit.missed_by(release)
      and spares(demands, served, openings, total_flow(gates, openings), best, release)
      and spares(demands, served, brink, total_flow(gates, brink), best, release)
      and spares(demands, served, end, total_flow(gates, end), best, release)
  }
}

pub spec fn is_crossing(gates: [Choice], from: [Int], brink: [Int], end: [Int]) -> Bool {
  is_one_way(from, brink, end) and is_one_step(gates, brink, end) and every i, gate in gates {
    gate.passes(brink[i]) == gate.passes(from[i])
      and if gate.travel.low == gate.travel.high { brink[i] == from[i] }
  }
}
