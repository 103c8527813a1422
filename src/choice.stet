// What one gate can do in this step, in the form that the searches need.
//
// There are too many patterns to try one by one. But a neighbor rule only links a gate to the one
// before it, so both searches work along the row, and keep one entry for each total flow. They take
// `rises`, where `rises[i]` limits how much further open gate i is than the gate before it.

import ./bounds { max_total }
import ./footprint { max_gates }
import ./span { Span }
import ./totals { least_flow, swing_of }
import ./water { Flow }

pub type Choice {
  pub readonly opening: Int,
  pub readonly travel: Span,   // How much further open it can get in any one step.
  pub readonly reach: Span,    // The notches that it can be at after this one.
  pub readonly flows: [Flow],  // There's one for each notch from 0 up.
} where 0 <= reach.low <= opening <= reach.high < flows.size, travel.is_bounded(), travel.has(0)
  claim @flows.is_sorted()
  claim @reach.low == max(@opening + @travel.low, 0)
    and @reach.high == min(@opening + @travel.high, @flows.size - 1)

pub fn Choice.new(opening: Int, travel: Span, flows: [Flow]) -> Choice {
  require 0 <= opening < flows.size, travel.is_bounded(), travel.has(0)
  proved require flows.is_sorted()

  (low, high) = (max(opening + travel.low, 0), min(opening + travel.high, flows.size - 1))
  Choice { opening, travel, reach: Span { low, high }, flows }
}

pub fn Choice.flow(self, notch: Int) -> Flow {
  require @reach.has(notch)

  @flows[notch]
}

// Flows are counted from the least that the gate can pass, to keep the searches' tables small.
pub fn Choice.extra_flow(self, notch: Int) -> Size {
  require @reach.has(notch)

  @flow(notch) - @flow(@reach.low)
}

pub fn Choice.swing(self) -> Flow { @extra_flow(@reach.high) }

// Says whether two notches in reach pass the same flow.
pub fn Choice.has_run(self) -> Bool {
  any notch in @reach.low..@reach.high { @flow(notch) == @flow(notch + 1) }
}

pub fn release_of(gates: [Choice], openings: [Int]) -> Int {
  proved require gates.size <= max_gates, is_in_reach(gates, openings)
  claim 0 <= result <= max_total and result == total_flow(gates, openings)

  var release = 0
  for i, gate in gates { release += gate.flow(openings[i]) }
  release
}

pub fn least_release(gates: [Choice]) -> Int {
  require gates.size <= max_gates
  claim 0 <= result <= max_total and result == least_flow(gates, gates.size)

  gates.sum(gate => gate.flow(gate.reach.low))
}

pub fn total_swing(gates: [Choice]) -> Int {
  require gates.size <= max_gates
  claim 0 <= result <= max_total and result == swing_of(gates, gates.size)

  gates.sum(gate => gate.swing())
}

pub spec fn Choice.passes(self, notch: Int) -> Int { @flows.get(notch) else 0 }
pub spec fn Choice.extra(self, notch: Int) -> Int { @passes(notch) - @passes(@reach.low) }

// What the gates pass between them at these openings.
pub spec fn total_flow(gates: [Choice], openings: [Int]) -> Int {
  range_list(0, gates.size).sum(i => gates[i].passes(openings.get(i) else 0))
}

pub spec fn present_flow(gates: [Choice]) -> Int {
  total_flow(gates, gates.map(gate => gate.opening))
}

pub spec fn is_in_reach(gates: [Choice], openings: [Int]) -> Bool {
  openings.size == gates.size and every i, gate in gates { gate.reach.holds(openings[i]) }
}

// The gate has these notches, and they all pass the same flow. If it can't move, there's only one.
pub spec fn Choice.is_run(self, notches: Span) -> Bool {
  0 <= notches.low
    and notches.high < @flows.size
    and @passes(notches.low) == @passes(notches.high)
    and if @travel.low == @travel.high { notches.low == notches.high }
}

// The gates have the notches of `to`, and could get there from `from` in one step.
pub spec fn is_one_step(gates: [Choice], from: [Int], to: [Int]) -> Bool {
  from.size == to.size == gates.size and every i, gate in gates {
    0 <= to[i] < gate.flows.size and gate.travel.holds(to[i] - from[i])
  }
}
