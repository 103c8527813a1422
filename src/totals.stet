// What both searches work out, and how that relates to whole patterns. None of this is built.

import ./bounds { max_list_size }
import ./choice { Choice, is_in_reach, total_flow }
import ./span { Span }

// The gates can reach this pattern, and it keeps `rises`.
pub spec fn is_permitted(gates: [Choice], rises: [Span], openings: [Int]) -> Bool {
  is_in_reach(gates, openings)
    and rises.size == gates.size
    and every i, rise in rises { rise.holds(openings[i] - last_notch(openings, i)) }
}

// The notch of the last of the first `count` gates. The bank comes before them, and is at notch 0.
pub spec fn last_notch(openings: [Int], count: Int) -> Int { openings.get(count - 1) else 0 }

pub spec fn last_reach(gates: [Choice], count: Int) -> Span {
  gates.get(count - 1)?.reach else Span { low: 0, high: 0 }
}

// The first `count` gates can keep `rises` with the last of them at `notch`, while their extra
// flows add up to `total`.
pub spec fn can_total(gates: [Choice], rises: [Span], count: Int, notch: Int, total: Int) -> Bool {
  claim if result {
    0 <= count <= gates.size
      and last_reach(gates, count).holds(notch)
      and 0 <= total <= swing_of(gates, count)
  }

  decreases count

  if not 0 < count <= min(gates.size, rises.size) {
    return count == 0 and notch == 0 and total == 0
  }

  gate = gates[count - 1]
  earlier = last_reach(gates, count - 1)
  gate.reach.holds(notch) and any before in earlier.low..=earlier.high {
    rises[count - 1].holds(notch - before)
      and can_total(gates, rises, count - 1, before, total - gate.extra(notch))
  }
}

pub spec fn least_flow(gates: [Choice], count: Int) -> Int {
  require 0 <= count <= gates.size

  gates[..count].sum(gate => gate.passes(gate.reach.low))
}

pub spec fn swing_of(gates: [Choice], count: Int) -> Int {
  require 0 <= count <= gates.size

  gates[..count].sum(gate => gate.extra(gate.reach.high))
}

pub spec fn notches_of(gates: [Choice], count: Int) -> Int {
  require 0 <= count <= gates.size

  gates[..count].sum(gate => gate.reach.high - gate.reach.low + 1)
}

spec fn flow_of(gates: [Choice], openings: [Int], count: Int) -> Int {
  require 0 <= count <= gates.size

  range_list(0, count).sum(i => gates[i].passes(openings.get(i) else 0))
}

// The searches miss no pattern.
pub proof fn pattern_has_total(gates: [Choice], rises: [Span], openings: [Int], count: Int) {
  require is_permitted(gates, rises, openings), 0 <= count <= gates.size
  claim can_total(
    gates,
    rises,
    count,
    last_notch(openings, count),
    flow_of(gates, openings, count) - least_flow(gates, count),
  )
  decreases count

  if count > 0 { pattern_has_total(gates, rises, openings, count - 1) }
}

// And they invent none. This returns a pattern for the first `count` gates.
spec fn pattern_for(gates: [Choice], rises: [Span], count: Int, notch: Int, total: Int) -> [Int] {
  require 0 <= count <= gates.size == rises.size, can_total(gates, rises, count, notch, total)
  claim result.size == count and last_notch(result, count) == notch
  claim every i in 0..count {
    gates[i].reach.holds(result[i]) and rises[i].holds(result[i] - last_notch(result, i))
  }

  claim flow_of(gates, result, count) == least_flow(gates, count) + total
  decreases count

  if count == 0 { return [] }
  rest = total - gates[count - 1].extra(notch)
  earlier = last_reach(gates, count - 1)
  notches = range_list(earlier.low, earlier.high + 1)
  prove every notch_before in earlier.low..=earlier.high {
    notches[notch_before - earlier.low] == notch_before
  }

  before = notches.first_where(before => {
    rises[count - 1].holds(notch - before) and can_total(gates, rises, count - 1, before, rest)
  }) else return []

  pattern_for(gates, rises, count - 1, before, rest) + [notch]
}

pub spec fn can_release(gates: [Choice], rises: [Span], flow: Int) -> Bool {
  any openings: List<Int> {
    is_permitted(gates, rises, openings) and total_flow(gates, openings) == flow
  }
}

pub proof fn release_is_total(gates: [Choice], rises: [Span], flow: Int) {
  require gates.size == rises.size <= max_list_size

  spec last = last_reach(gates, gates.size)
  spec total = flow - least_flow(gates, gates.size)
  claim can_release(gates, rises, flow)
    == any notch in last.low..=last.high { can_total(gates, rises, gates.size, notch, total) }

  prove every openings: List<Int> {
    if is_permitted(gates, rises, openings) and total_flow(gates, openings) == flow {
      can_total(gates, rises, gates.size, last_notch(openings, gates.size), total)
    }
  } by {
    pattern_has_total(gates, rises, openings, gates.size)
  }

  prove every notch in last.low..=last.high {
    if can_total(gates, rises, gates.size, notch, total) { can_release(gates, rises, flow) }
  } by {
    found = pattern_for(gates, rises, gates.size, notch, total)
    prove is_permitted(gates, rises, found) and total_flow(gates, found) == flow
  }
}

// Both searches keep a table as one list, a row after a row.
pub spec fn row_of<T: Exact>(table: [T], row: Int, width: Int) -> [T] {
  start = row * width
  if 0 <= start <= start + width <= table.size { table[start..start + width] } else { [] }
}
