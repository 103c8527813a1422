// The claims that take more than one call. Nothing calls these functions, so they aren't built.

part of floodgate

// Through any run, a clause stays for its whole hold and while its `until` values allow, unless its
// seasons end, and it stays no longer. This keeps its own count, and doesn't trust the memory's.
pub fn keeps_time(agreement: Agreement, readings: [Reading], index: Size) -> ProofOnly<Bool> {
  proved require index < agreement.terms.clauses.size
  claim result

  spec terms = agreement.terms
  spec clause = terms.clauses[index]
  spec var is_kept = true
  var memory = agreement.fresh_memory(), age = 0
  for step, reading in readings {
    invariant is_kept and 0 <= age <= step and is_possible_memory(terms, memory.clauses)
    invariant memory.clauses[index].steps == age
      or (0 < memory.clauses[index].steps < age
        and not is_within_hold(terms, clause, memory.clauses[index].steps))

    _ = agreement.decide_with(reading, edit memory) catch _ { continue }
    is_in_force = memory.clauses[index].steps > 0
    spec is_owed_time =
      age > 0 and clause.hold is some(minutes) and age * terms.step_minutes < minutes
    spec is_called_for = if age > 0 {
      meets_until(reading, clause)
    } else {
      meets_when(reading, clause)
    }

    spec is_kept = is_kept
      and is_in_force == (is_in_season(terms, reading, clause) and (is_owed_time or is_called_for))
    age = if is_in_force { age + 1 } else { 0 }
  }

  proof_only(is_kept)
}

// With no `until` or `hold`, any memory that's accepted gives the answer that `decide` does.
pub fn ignores_memory(agreement: Agreement, reading: Reading, take memory: Memory) -> Bool {
  proved require not has_until_or_hold(agreement.terms),
    is_possible_memory(agreement.terms, memory.clauses)
  claim succeeds == is_possible(agreement.terms, reading)
  claim if succeeds { result }

  spec terms = agreement.terms
  prove demands_at(terms, reading, memory.clauses) == demands_at(terms, reading, [])
  prove every i, clause in terms.clauses { not is_held(terms, reading, clause, memory.clauses[i]) }
  without = agreement.decide(reading)
  remembering = agreement.decide_with(reading, edit memory)
  prove remembering.held.size == 0
  without == remembering
}
