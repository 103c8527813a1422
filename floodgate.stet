// Compiles a river barrier's operating agreement, and decides how to set its gates. The caller
// keeps the water and the clock.

// A panic would end the caller's process. This covers every module, and the parts of std they call.
must not panic

part floodgate_proof

import ./src/clause { Standing }
import ./src/compile { compile }
import ./src/decision {
  BadReading, Decision, Reading, blames_gates_fairly, decide, is_resolved_from,
}
import ./src/demand { Demand }
import ./src/meaning {
  can_move_to, demands_at, departs_only_to_cross, has_notch, has_until_or_hold, is_best_at,
  is_fresh, is_held, is_in_season, is_memory_after, is_on_table, is_possible, is_possible_memory,
  is_right_for, is_within_hold, is_worthwhile_at, lists_held, meets_until, meets_when, range_at,
  release_at, with_range_at,
}
import ./src/memory { Memory }
import ./src/syntax { Mistake }
import ./src/target { follows_priority, is_settled_from, seeks_aim, steering_of }
import ./src/terms { Terms }

// A compiled agreement. It never changes, so several threads may use it at once.
pub type Agreement { terms: Terms }

// What a caller needs in order to fill in a reading, and to put a decision into words.
pub data Outline {
  barrier: Text,
  step_minutes: Int,             // How often to ask for a decision. The gates' speeds assume it.
  gates: List<GateOutline>,      // From one bank to the other.
  clauses: List<ClauseOutline>,  // From the highest priority down.
}

// `opens` and `closes` are the most notches that the gate may travel in a step.
pub data GateOutline { name: Text, top_notch: Int, opens: Int, closes: Int }

pub data ClauseOutline { name: Text, title: Text, priority: Int, is_about_neighbors: Bool }

// Compiles an agreement's text, or says where its first mistake is.
export fn Agreement.compile(source: [u8]) -> Agreement fails Mistake {
  claim terminates

  Agreement { terms: compile(source) }
}

// Returns the memory that a run starts with, in which nothing was in force.
export fn Agreement.fresh_memory(self) -> Memory {
  claim is_fresh(result.clauses) and is_possible_memory(@terms, result.clauses)

  Memory.fresh(@terms)
}

// Decides one step, and brings the run's memory up to date. The answer depends only on the
// agreement, the reading and the memory.
export fn Agreement.decide_with(self, reading: Reading, edit memory: Memory) -> Decision
    fails BadReading uses nothing {
  spec last = old memory.clauses
  spec asked = demands_at(@terms, reading, last)

  // Level bands below the highest in force have no say in the target or the openings.
  spec steering = steering_of(asked)

  claim terminates

  // Just the impossible readings and memories are refused, and a gate that's named is at fault.
  claim succeeds == (is_possible(@terms, reading) and is_possible_memory(@terms, last))
  claim if fails :no_such_notch(gate) { not has_notch(@terms, reading, gate) }
  claim if fails :outside_capacity_table(gate) { not is_on_table(@terms, reading, gate) }

  // Every opening is a notch that the gate has, and no gate moves faster than allowed.
  claim if succeeds {
    result.openings.size == @terms.gates.size == reading.gates.size
      and every i, gate in @terms.gates {
        0 <= result.openings[i] <= gate.top_notch
          and -gate.closes <= result.openings[i] - reading.gates[i].opening <= gate.opens
      }
  }

  // A broken gate never moves.
  claim if succeeds {
    every i, gate in reading.gates {
      if gate.is_broken { result.openings[i] == gate.opening }
    }
  }

  // The release is what the capacity tables give for the openings, and any gap is reported.
  claim if succeeds {
    result.release == release_at(@terms, reading, result.openings)
  }

  claim if succeeds { result.gap == result.release - result.target }

  // The target breaks a clause only if moving toward it would cost a higher one.
  claim if succeeds { follows_priority(steering, result.target, 0) }

  // And it leaves the aim of the highest level band only as far as some clause's limit holds it.
  claim if succeeds { seeks_aim(steering, result.target) }

  // A limit's tolerance is no part of what it asks for, so it can't change the target or its
  // clause.
  claim if succeeds { is_settled_from(steering, result.target, result.governing) }

  // The openings are as good for every clause as the best in reach by priority, except that a
  // clause may give way to a crossing that's worthwhile for a higher one. The governing limit's
  // range is close enough for the lower clauses that the target breaks.
  claim if succeeds {
    ranked = with_range_at(@terms, reading, steering, result)
    any best: List<Int> {
      is_best_at(@terms, reading, ranked, best)
        and departs_only_to_cross(@terms, reading, ranked, result, best)
    }
  }

  // The clause that governed is named, and so is each one that gave way.
  claim if succeeds {
    result.names_governing(steering) and result.names_overridden(asked)
  }

  // The gates are blamed only for a miss that no openings in reach would have made smaller.
  claim if succeeds {
    every other: List<Int> {
      if can_move_to(@terms, reading, other) {
        blames_gates_fairly(result.overridden, asked, other, release_at(@terms, reading, other))
      }
    }
  }

  // The memory has no other say in the answer than through what the clauses ask for.
  claim if succeeds { is_resolved_from(@terms, reading, asked, result) }

  // A refusal leaves the memory as it was, and a step leaves one that the next step accepts.
  claim if fails { memory.clauses == last }
  claim if succeeds { is_possible_memory(@terms, memory.clauses) }

  // The memory says which clauses are in force, for how long and in which band, and the decision
  // lists those that are held.
  claim if succeeds {
    is_memory_after(@terms, reading, last, memory.clauses)
      and lists_held(@terms, reading, last, result.held)
  }

  // Memory never brings a clause into force, and never delays one.
  claim if succeeds {
    every i, clause in @terms.clauses {
      is_due = is_in_season(@terms, reading, clause) and meets_when(reading, clause)
      if is_due {
        memory.clauses[i].steps > 0
      } else {
        memory.clauses[i].steps == 0 or last[i].steps > 0
      }
    }
  }

  // Nor does it delay a band that the water has reached, or bring in one that it hasn't.
  claim if succeeds {
    every i, clause in @terms.clauses {
      now = memory.clauses[i]
      if now.steps > 0 and clause.rule is :bands(bands) {
        every below, band in bands.higher {
          if reading.upstream >= band.from {
            now.band > below
          } else {
            now.band <= below or last[i].band > below
          }
        }
      }
    }
  }

  decide(@terms, reading, edit memory)
}

// Decides one step of an agreement that has no `until` or `hold`, and refuses any other.
export fn Agreement.decide(self, reading: Reading) -> Decision fails BadReading {
  claim terminates
  claim succeeds == (is_possible(@terms, reading) and not has_until_or_hold(@terms))
  claim if fails :no_such_notch(gate) { not has_notch(@terms, reading, gate) }
  claim if fails :outside_capacity_table(gate) { not is_on_table(@terms, reading, gate) }
  claim if succeeds {
    is_right_for(@terms, reading, demands_at(@terms, reading, []), result)
  }

  claim if succeeds {
    is_resolved_from(@terms, reading, demands_at(@terms, reading, []), result)
      and result.held.size == 0
  }

  if @terms.clauses.any(clause => clause.needs_memory()) { fail :needs_memory }
  var memory = @fresh_memory()
  prove demands_at(@terms, reading, memory.clauses) == demands_at(@terms, reading, [])
  @decide_with(reading, edit memory)
}

export fn Agreement.outline(self) -> Outline {
  gates = @terms.gates.map(gate => {
    GateOutline {
      name: gate.name,
      top_notch: gate.top_notch,
      opens: gate.opens,
      closes: gate.closes,
    }
  })

  clauses = @terms.clauses.map(clause => {
    is_about_neighbors = clause.rule is :neighbors(_)
    ClauseOutline {
      name: clause.name,
      title: clause.title,
      priority: clause.priority,
      is_about_neighbors,
    }
  })

  Outline { barrier: @terms.barrier, step_minutes: @terms.step_minutes, gates, clauses }
}
