// A run is a stretch of a gate's notches that all pass the same flow, as a flap's do while its
// crest is above the water. A move along one gains nothing in its own step, so the searches never
// choose it, and a gate that can't get to the end of a run in one step would never leave it. This
// moves gates along their runs.

import ./bounds { are_notches }
import ./choice { Choice, is_in_reach }
import ./span { Span }

pub type Direction = open | close

// Says whether one notch is further in this direction than another.
pub fn Direction.is_past(self, notch: Int, other: Int) -> Bool {
  if self is :open { notch > other } else { notch < other }
}

// Takes each gate as far along its run as it can go, if there's a different flow beyond that run.
// Any other gate moves only as much as `rises` makes it.
pub fn cross_runs(
  gates: [Choice],
  rises: [Span],
  openings: [Int],
  direction: Direction,
) -> List<Int> {
  proved require is_in_reach(gates, openings), can_fit(openings, rises), keeps(rises, openings)
  claim is_in_reach(gates, result) and keeps(rises, result)
  claim every i, gate in gates { gate.passes(result[i]) == gate.passes(openings[i]) }

  ends = List.filled_by(gates.size, i => {
    reach = gates[i].reach
    end_of_run(gates[i], openings[i], if direction is :open { reach.high } else { reach.low })
  })

  prove direction.leads(openings, ends) and is_in_reach(gates, ends)
  furthest = held_back(ends, rises, direction)
  wanted = List.filled_by(gates.size, i => {
    if has_other_flow(gates[i], openings[i], direction) { furthest[i] } else { openings[i] }
  })

  prove direction.leads(openings, wanted) and direction.leads(wanted, furthest)
  crossed = drawn_along(wanted, rises, direction)
  prove direction.leads(openings, crossed) and direction.leads(crossed, ends)
  crossed
}

// Moves gates against the direction, by as little as it takes to keep `rises`.
pub fn held_back(openings: [Int], rises: [Span], direction: Direction) -> List<Int> {
  proved require can_fit(openings, rises)
  claim keeps(rises, result) and can_fit(result, rises) and direction.leads(result, openings)
  claim every other: List<Int> {
    if keeps(rises, other) and direction.leads(other, openings) { direction.leads(other, result) }
  }

  match direction {
    :open => lowered(openings, rises)
    :close => raised(openings, rises)
  }
}

// Moves gates in the direction, by as little as it takes to keep `rises`.
pub fn drawn_along(openings: [Int], rises: [Span], direction: Direction) -> List<Int> {
  proved require can_fit(openings, rises)
  claim keeps(rises, result) and direction.leads(openings, result)
  claim every other: List<Int> {
    if keeps(rises, other) and direction.leads(openings, other) { direction.leads(result, other) }
  }

  match direction {
    :open => raised(openings, rises)
    :close => lowered(openings, rises)
  }
}

// Returns the notches that pass what this one does, and that the gate can get to in time.
pub fn run_at(gate: Choice, notch: Int) -> Span {
  proved require gate.reach.holds(notch)
  claim result.holds(notch) and gate.is_run(result)

  low = end_of_run(gate, notch, if gate.travel.low < 0 { 0 } else { notch })
  high = end_of_run(gate, notch, if gate.travel.high > 0 { gate.flows.size - 1 } else { notch })
  Span { low, high }
}

// Goes from one notch toward `last`, and returns the furthest that passes the same flow.
fn end_of_run(gate: Choice, from: Int, last: Int) -> Int {
  proved require 0 <= from < gate.flows.size, 0 <= last < gate.flows.size
  claim min(from, last) <= result <= max(from, last) and gate.passes(result) == gate.passes(from)

  var notch = from
  while notch < last and gate.flows[notch + 1] == gate.flows[from] { notch += 1 }
  while notch > last and gate.flows[notch - 1] == gate.flows[from] { notch -= 1 }
  notch
}

// Says whether the gate's flow would ever change if it went on from this notch.
pub fn has_other_flow(gate: Choice, from: Int, direction: Direction) -> Bool {
  proved require 0 <= from < gate.flows.size

  last = if direction is :open { gate.flows.size - 1 } else { 0 }
  gate.flows[last] != gate.flows[from]
}

// Closes gates by as little as it takes to keep `rises`. A gate can only be held down from one side
// or the other, so a pass in each direction is enough.
fn lowered(openings: [Int], rises: [Span]) -> List<Int> {
  proved require can_fit(openings, rises)
  claim keeps(rises, result) and is_lowered(result, openings, rises)

  var notches = copy openings
  for i in 1..notches.size {
    // No gate is closed further than it has to be.
    invariant is_lowered(notches, openings, rises)

    // So far, no gate is too far above the one before it.
    invariant every j in 1..min(i, notches.size) { notches[j] - notches[j - 1] <= rises[j].high }

    notches[i] = min(notches[i], notches[i - 1] + rises[i].high)
  }

  for i in reverse 1..notches.size {
    // Nor does this pass close one further than it has to be.
    invariant is_lowered(notches, openings, rises)
    invariant every j in 1..notches.size {
      notches[j] - notches[j - 1] <= rises[j].high
        and if j >= i { notches[j] - notches[j - 1] >= rises[j].low }
    }

    notches[i - 1] = min(notches[i - 1], notches[i] - rises[i].low)
  }

  notches
}

// Opens gates by as little as it takes to keep `rises`. It's the mirror image of `lowered`.
fn raised(openings: [Int], rises: [Span]) -> List<Int> {
  proved require can_fit(openings, rises)
  claim keeps(rises, result) and is_raised(result, openings, rises)

  var notches = copy openings
  for i in 1..notches.size { notches[i] = max(notches[i], notches[i - 1] + rises[i].low) }

  for i in reverse 1..notches.size {
    invariant every j in 1..notches.size {
      notches[j] - notches[j - 1] >= rises[j].low
        and if j >= i { notches[j] - notches[j - 1] <= rises[j].high }
    }

    notches[i - 1] = max(notches[i - 1], notches[i] - rises[i].high)
  }

  notches
}

// No gate has opened, and none has closed further than `rises` made it.
spec fn is_lowered(notches: [Int], openings: [Int], rises: [Span]) -> Bool {
  can_fit(notches, rises) and is_at_most(notches, openings) and every other: List<Int> {
    if keeps(rises, other) and is_at_most(other, openings) { is_at_most(other, notches) }
  }
}

// No gate has closed, and none has opened further than `rises` made it.
spec fn is_raised(notches: [Int], openings: [Int], rises: [Span]) -> Bool {
  can_fit(notches, rises) and is_at_most(openings, notches) and every other: List<Int> {
    if keeps(rises, other) and is_at_most(openings, other) { is_at_most(notches, other) }
  }
}

// There's a rise for each gate, and equal openings would keep them all.
spec fn can_fit(openings: [Int], rises: [Span]) -> Bool {
  openings.size == rises.size
    and are_notches(openings)
    and every rise in rises { rise.is_bounded() and rise.holds(0) }
}

// No gate goes against this direction, from one pattern to the other.
pub spec fn Direction.leads(self, from: [Int], to: [Int]) -> Bool {
  if self is :open { is_at_most(from, to) } else { is_at_most(to, from) }
}

pub spec fn is_one_way(first: [Int], second: [Int], third: [Int]) -> Bool {
  (is_at_most(first, second) and is_at_most(second, third))
    or (is_at_most(third, second) and is_at_most(second, first))
}

pub spec fn keeps(rises: [Span], openings: [Int]) -> Bool {
  openings.size == rises.size
    and every i in 1..rises.size { rises[i].holds(openings[i] - openings[i - 1]) }
}

spec fn is_at_most(these: [Int], those: [Int]) -> Bool {
  these.size == those.size and every i, notch in these { notch <= those[i] }
}
