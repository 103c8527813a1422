// The claims that take more than one call, or follow from those of one. None of this is built.

part of floodgate

// Through any run, a clause stays for its whole hold and while its `until` values allow, unless its
// seasons end, and it stays no longer. This keeps its own count, and doesn't trust the memory's.
pub fn keeps_time(agreement: Agreement, readings: [Reading], index: Size) -> ProofOnly<Bool> {
  proved require index < agreement.terms.clauses.size
  claim result

  spec terms = agreement.terms
  spec clause = terms.clauses[index]
  spec var is_kept = true
  var memory = agreement.fresh_memory(), age = 0
  for step, reading in readings {
    // The rule has held in each step so far, and the next step will accept the memory.
    invariant is_kept and 0 <= age <= step and is_possible_memory(terms, memory.clauses)
    invariant memory.clauses[index].steps == age
      or (0 < memory.clauses[index].steps < age
        and not is_within_hold(terms, clause, memory.clauses[index].steps))

    _ = agreement.decide_with(reading, edit memory) catch _ { continue }
    is_in_force = memory.clauses[index].steps > 0
    spec is_owed_time =
      age > 0 and clause.hold is some(minutes) and age * terms.step_minutes < minutes
    spec is_called_for = if age > 0 {
      meets_until(reading, clause)
    } else {
      meets_when(reading, clause)
    }

    spec is_kept = is_kept
      and is_in_force == (is_in_season(terms, reading, clause) and (is_owed_time or is_called_for))
    age = if is_in_force { age + 1 } else { 0 }
  }

  proof_only(is_kept)
}

// With no `until` or `hold`, any memory that's accepted gives the answer that `decide` does.
pub fn ignores_memory(agreement: Agreement, reading: Reading, take memory: Memory) -> Bool {
  proved require not has_until_or_hold(agreement.terms),
    is_possible_memory(agreement.terms, memory.clauses)
  claim succeeds == is_possible(agreement.terms, reading)
  claim if succeeds { result }

  spec terms = agreement.terms
  prove demands_at(terms, reading, memory.clauses) == demands_at(terms, reading, [])
  prove every i, clause in terms.clauses { not is_held(terms, reading, clause, memory.clauses[i]) }
  without = agreement.decide(reading)
  remembering = agreement.decide_with(reading, edit memory)
  prove remembering.held.size == 0
  without == remembering
}

// A limit's tolerance never excuses a release on its wrong side. In a decision of either call, the
// governing clause and those above it are served as well as if there were no tolerance.
pub proof fn excuses_nothing(terms: Terms, reading: Reading, asked: [Demand], decision: Decision) {
  require is_right_for(terms, reading, asked, decision)

  spec highest = steering_of(asked)[..decision.governing + 1]
  claim any best: List<Int> {
    is_best_at(terms, reading, highest, best)
      and departs_only_to_cross(terms, reading, highest, decision, best)
  }

  ranked = with_range_at(terms, reading, steering_of(asked), decision)
  prove every best: List<Int> {
    if is_best_at(terms, reading, ranked, best)
        and departs_only_to_cross(terms, reading, ranked, decision, best) {
      is_best_at(terms, reading, highest, best)
        and departs_only_to_cross(terms, reading, highest, decision, best)
    }
  } by {
    best_for_all_is_best_for_highest(terms, reading, ranked, highest, decision, best)
  }
}

proof fn best_for_all_is_best_for_highest(
  terms: Terms,
  reading: Reading,
  all: [Demand],
  highest: [Demand],
  decision: Decision,
  best: [Int],
) {
  require highest.size <= all.size, every i, demand in highest { demand == all[i] }
  require is_best_at(terms, reading, all, best),
    departs_only_to_cross(terms, reading, all, decision, best)
  claim is_best_at(terms, reading, highest, best)
  claim departs_only_to_cross(terms, reading, highest, decision, best)

  prove every served in 0..highest.size {
    if is_worthwhile_at(terms, reading, all, served, decision.openings, best) {
      is_worthwhile_at(terms, reading, highest, served, decision.openings, best)
    }
  }
}

// What a limit's tolerance leaves alone, when the openings are ranked.
pub proof fn tolerance_is_narrow(
  terms: Terms,
  reading: Reading,
  last: [Standing],
  decision: Decision,
) {
  spec steering = steering_of(demands_at(terms, reading, last))
  spec ranked = with_range_at(terms, reading, steering, decision)
  spec rule = terms.clauses.get(decision.governing)?.rule

  // It has no effect while another clause governs, or if it's 0.
  claim (rule is some(:at_least(limit) | :at_most(limit)) and limit.tolerance > 0)
    or ranked == steering

  // It makes no difference to a clause that the target keeps, or to a release outside the range.
  claim every clause, demand in steering {
    every openings: List<Int>, release: Int {
      is_in_range =
        range_at(terms, reading, decision.governing) is some(range) and range.holds(release)
      if demand.allows_flow(decision.target) or not is_in_range {
        ranked[clause].missed_by(openings, release) == demand.missed_by(openings, release)
      }
    }
  }
}
