// What a run remembers from one step to the next.

import ./clause { Situation, Standing }
import ./meaning { is_fresh, is_possible_in, is_possible_memory }
import ./terms { Terms }

// How each clause stood in a run's last step, in the order of the outline's clauses.
pub data Memory { clauses: List<Standing> }

pub fn Memory.fresh(terms: Terms) -> Memory {
  claim is_fresh(result.clauses) and is_possible_memory(terms, result.clauses)

  Memory { clauses: List.filled(terms.clauses.size, Standing {}) }
}

// Returns a copy that shares nothing with the original, so that a study can branch.
export fn Memory.clone(self) -> Memory { self }

// Says whether the agreement's lines allow for this memory.
pub fn Memory.fits(self, terms: Terms) -> Bool {
  claim result == is_possible_memory(terms, @clauses)

  if @clauses.size != terms.clauses.size { return false }
  for i, clause in terms.clauses {
    if not clause.can_have(@clauses[i], terms.step_minutes) { return false }
  }

  not @clauses.any(standing => standing.is_in_force())
    or any season in 0..terms.seasons.size { @fits_season(terms, season) }
}

fn Memory.fits_season(self, terms: Terms, season: Size) -> Bool {
  proved require @clauses.size == terms.clauses.size
  claim result == is_possible_in(terms, @clauses, season)

  every i, clause in terms.clauses { clause.can_have_in(@clauses[i], season) }
}

// Returns the memory after one more step.
pub fn Memory.after(self, terms: Terms, situation: Situation) -> Memory {
  proved require is_possible_memory(terms, @clauses)
  claim result.clauses.size == terms.clauses.size

  clauses = List.filled_by(@clauses.size, i => {
    terms.clauses[i].standing(@clauses[i], situation, terms.step_minutes)
  })

  Memory { clauses }
}

// Returns the clauses in force that a fresh memory would have out of force, or in another band.
// The memory has to be the one after this situation.
pub fn Memory.held(self, terms: Terms, situation: Situation) -> List<Size> {
  proved require @clauses.size == terms.clauses.size

  var held = List<Size>()
  for i, clause in terms.clauses {
    afresh = clause.standing(Standing {}, situation, terms.step_minutes)
    now = @clauses[i]
    if now.is_in_force() and (not afresh.is_in_force() or afresh.band != now.band) { held.push(i) }
  }

  held
}
