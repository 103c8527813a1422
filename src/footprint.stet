// Works out the most memory that a decision could need. It's better to refuse a barrier when it's
// compiled than to run out of memory, and so end the simulator, in the middle of a study.
//
// This leaves out what grows no faster than the agreement's own text.

import ./bounds { max_total }
import ./capacity { Table }
import ./choice { Choice }
import ./gate { Gate }
import ./totals { notches_of, swing_of }

const max_bytes = 1 << 30
pub const max_entries = max_bytes / 4
pub const max_gates = max_bytes / 16

pub fn fits_in_memory(gates: [Gate], tables: [Table], clause_count: Size) -> Bool {
  require every gate in gates { gate.table < tables.size }
  claim if result { is_searchable(gates, tables) }

  // The ranking couldn't hold any more, and with this many the sums below can't overflow.
  if gates.size > max_gates { return false }

  search_bytes = 4 * most_search_entries(gates, tables)
  search_bytes + most_ranking_bytes(gates, tables, clause_count) <= max_bytes
}

// The search for the gentlest pattern has at most an entry of 4 bytes for each notch in reach and
// each release.
pub fn most_search_entries(gates: [Gate], tables: [Table]) -> i128 {
  require gates.size <= max_gates, every gate in gates { gate.table < tables.size }

  i128(most_notches(gates)) * i128(most_releases(gates, tables))
}

// Before the first clause and after each one, the ranking keeps a bit for each release and a span
// of 16 bytes for each gate.
pub fn most_ranking_bytes(gates: [Gate], tables: [Table], clause_count: Size) -> i128 {
  require gates.size <= max_gates, every gate in gates { gate.table < tables.size }

  round_bytes = 8 * most_releases(gates, tables).ceil_div(64) + 16 * gates.size
  i128(clause_count + 1) * i128(round_bytes)
}

fn most_notches(gates: [Gate]) -> Int {
  require gates.size <= max_gates
  claim 0 <= result <= max_total

  gates.sum(gate => min(gate.opens + gate.closes, gate.top_notch) + 1)
}

fn most_releases(gates: [Gate], tables: [Table]) -> Int {
  require gates.size <= max_gates, every gate in gates { gate.table < tables.size }
  claim 1 <= result <= max_total

  gates.sum(gate => tables[gate.table].largest_flow()) + 1
}

pub spec fn is_searchable(gates: [Gate], tables: [Table]) -> Bool {
  require every gate in gates { gate.table < tables.size }

  gates.size <= max_gates and most_notches(gates) * most_releases(gates, tables) <= max_entries
}

// A search among these choices stays within the limit.
pub spec fn is_small(gates: [Choice]) -> Bool {
  1 <= gates.size <= max_gates
    and notches_of(gates, gates.size) * (swing_of(gates, gates.size) + 1) <= max_entries
}

// Each factor of that product is at least 1, so neither is over the limit by itself.
pub proof fn parts_are_small(gates: [Choice], i: Int) {
  require is_small(gates), 0 <= i < gates.size

  spec notches = gates[i].reach.high - gates[i].reach.low + 1
  claim 0
    <= swing_of(gates, i)
    <= swing_of(gates, i + 1)
    <= swing_of(gates, gates.size)
    < max_entries
  claim 0 <= notches_of(gates, i)
    and notches_of(gates, i) + notches == notches_of(gates, i + 1) <= max_entries
  claim notches * (swing_of(gates, gates.size) + 1) <= max_entries

  prove notches <= notches_of(gates, i + 1) <= notches_of(gates, gates.size)
}

// So does a search from any openings of the same gates, these included.
pub spec fn is_always_small(gates: [Choice]) -> Bool {
  1 <= gates.size <= max_gates
    and notches_in_any_step(gates) * (largest_release(gates) + 1) <= max_entries
}

spec fn notches_in_any_step(gates: [Choice]) -> Int {
  gates.sum(gate => min(gate.travel.high - gate.travel.low + 1, gate.flows.size))
}

spec fn largest_release(gates: [Choice]) -> Int {
  gates.sum(gate => gate.passes(gate.flows.size - 1))
}

pub proof fn step_is_small(gates: [Choice], step: [Choice]) {
  require is_always_small(gates), step.size == gates.size
  require every i, gate in gates {
    step[i].flows == gate.flows
      and gate.travel.low <= step[i].travel.low
      and step[i].travel.high <= gate.travel.high
  }

  claim is_small(step)

  prove 0 <= notches_of(step, step.size) <= notches_in_any_step(gates)
  prove 0 <= swing_of(step, step.size) <= largest_release(gates)
}

// The estimate covers every step that a barrier can be asked about.
pub proof fn every_step_is_small(gates: [Gate], tables: [Table], choices: [Choice]) {
  require every gate in gates { gate.table < tables.size }
  require is_searchable(gates, tables), choices.size == gates.size >= 1
  require every i, gate in gates {
    choices[i].travel.high - choices[i].travel.low <= gate.opens + gate.closes
      and choices[i].flows.size == gate.top_notch + 1
      and choices[i].passes(gate.top_notch) <= tables[gate.table].largest_flow()
  }

  claim is_always_small(choices)

  prove 0 <= notches_in_any_step(choices) <= most_notches(gates)
  prove 0 <= largest_release(choices) < most_releases(gates, tables)
}
