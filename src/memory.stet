// What a run remembers from one step to the next.

import ./clause { Situation, Standing }
import ./demand { Demand }
import ./meaning { is_fresh, is_possible_in, is_possible_memory }
import ./terms { Terms }

// How each clause stood in a run's last step, in the order of the outline's clauses.
pub data Memory { clauses: List<Standing> }

pub fn Memory.fresh(terms: Terms) -> Memory {
  claim is_fresh(result.clauses) and is_possible_memory(terms, result.clauses)

  Memory { clauses: List.filled(terms.clauses.size, Standing {}) }
}

// Returns a copy that shares nothing with the original, so that a study can branch.
export fn Memory.clone(self) -> Memory { self }

// Says whether the agreement's lines allow for this memory.
pub fn Memory.fits(self, terms: Terms) -> Bool {
  claim result == is_possible_memory(terms, @clauses)

  if @clauses.size != terms.clauses.size { return false }
  for i, clause in terms.clauses {
    if not clause.can_have(@clauses[i], terms.step_minutes) { return false }
  }

  not @clauses.any(standing => standing.is_in_force())
    or any season in 0..terms.seasons.size { @fits_season(terms, season) }
}

fn Memory.fits_season(self, terms: Terms, season: Size) -> Bool {
  proved require @clauses.size == terms.clauses.size
  claim result == is_possible_in(terms, @clauses, season)

  every i, clause in terms.clauses { clause.can_have_in(@clauses[i], season) }
}

// Returns the memory after one more step.
pub fn Memory.after(self, terms: Terms, situation: Situation) -> Memory {
  proved require is_possible_memory(terms, @clauses), situation.season < terms.seasons.size
  claim is_possible_in(terms, result.clauses, situation.season)
  claim is_possible_memory(terms, result.clauses)
  claim every i, clause in terms.clauses {
    result.clauses[i] == clause.standing(@clauses[i], situation, terms.step_minutes)
  }

  clauses = List.filled_by(@clauses.size, i => {
    terms.clauses[i].standing(@clauses[i], situation, terms.step_minutes)
  })

  Memory { clauses }
}

// Returns what each clause asks for. The memory has to be the one after this situation.
pub fn Memory.demands(self, terms: Terms, situation: Situation) -> List<Demand> {
  proved require is_possible_memory(terms, @clauses), situation.gates.size == terms.gates.size
  claim result.size == terms.clauses.size
  claim every i, clause in terms.clauses { result[i] == clause.demand(@clauses[i], situation) }

  List.filled_by(@clauses.size, i => terms.clauses[i].demand(@clauses[i], situation))
}

// Returns the clauses that are held, likewise.
pub fn Memory.held(self, terms: Terms, situation: Situation) -> List<Size> {
  proved require @clauses.size == terms.clauses.size
  claim every i in 1..result.size { result[i - 1] < result[i] }
  claim every listed in result { listed < terms.clauses.size }
  claim every i, clause in terms.clauses {
    (any listed in result { listed == i })
      == clause.is_held(@clauses[i], situation, terms.step_minutes)
  }

  var held = List<Size>()
  for i, clause in terms.clauses {
    if clause.is_held(@clauses[i], situation, terms.step_minutes) { held.push(i) }
  }

  held
}
