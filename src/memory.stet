// Works out the most memory that a decision could need. It's better to refuse a barrier when it's
// compiled than to run out of memory, and so end the simulator, in the middle of a study.
//
// This leaves out what grows no faster than the agreement's own text.

import ./capacity { Table }
import ./gate { Gate }

const max_bytes = 1 << 30

pub fn fits_in_memory(gates: [Gate], tables: [Table], clause_count: Size) -> Bool {
  search_bytes = 4 * most_search_entries(gates, tables)
  search_bytes + most_ranking_bytes(gates, tables, clause_count) <= max_bytes
}

// The search for the gentlest pattern has at most an entry of 4 bytes for each notch in reach and
// each release.
pub fn most_search_entries(gates: [Gate], tables: [Table]) -> i128 {
  notches = gates.sum(gate => min(gate.opens + gate.closes, gate.top_notch) + 1)
  i128(notches) * i128(most_releases(gates, tables))
}

// Before the first clause and after each one, the ranking keeps a bit for each release and a span
// of 16 bytes for each gate.
pub fn most_ranking_bytes(gates: [Gate], tables: [Table], clause_count: Size) -> i128 {
  round_bytes = 8 * most_releases(gates, tables).ceil_div(64) + 16 * gates.size
  i128(clause_count + 1) * i128(round_bytes)
}

fn most_releases(gates: [Gate], tables: [Table]) -> Int {
  gates.sum(gate => tables[gate.table].largest_flow()) + 1
}
