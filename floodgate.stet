// Compiles a river barrier's operating agreement, and decides how to set its gates. The caller
// keeps the water and the clock.

import ./src/compile { compile }
import ./src/decision { BadReading, Decision, Reading, decide }
import ./src/meaning { release_at }
import ./src/syntax { Mistake }
import ./src/terms { Terms }

// A compiled agreement. It never changes, so several threads may use it at once.
pub type Agreement { terms: Terms }

// What a caller needs in order to fill in a reading, and to put a decision into words.
pub data Outline {
  barrier: Text,
  step_minutes: Int,             // How often to ask for a decision. The gates' speeds assume it.
  gates: List<GateOutline>,      // From one bank to the other.
  clauses: List<ClauseOutline>,  // From the highest priority down.
}

// `opens` and `closes` are the most notches that the gate may travel in a step.
pub data GateOutline { name: Text, top_notch: Int, opens: Int, closes: Int }

pub data ClauseOutline { name: Text, title: Text, priority: Int, is_about_neighbors: Bool }

// Compiles an agreement's text, or says where its first mistake is.
export fn Agreement.compile(source: [u8]) -> Agreement fails Mistake {
  Agreement { terms: compile(source) }
}

// Decides one step. The answer depends only on the agreement and the reading.
export fn Agreement.decide(self, reading: Reading) -> Decision fails BadReading {
  // Every opening is a notch that the gate has, and no gate moves faster than allowed.
  claim if succeeds {
    result.openings.size == @terms.gates.size == reading.gates.size
      and every i, gate in @terms.gates {
        0 <= result.openings[i] <= gate.top_notch
          and -gate.closes <= result.openings[i] - reading.gates[i].opening <= gate.opens
      }
  }

  // A broken gate never moves.
  claim if succeeds {
    every i, gate in reading.gates {
      if gate.is_broken { result.openings[i] == gate.opening }
    }
  }

  // The release is what the capacity tables give for the openings, and any gap is reported.
  claim if succeeds {
    result.release == release_at(@terms, reading, result.openings)
  }

  claim if succeeds { result.gap == result.release - result.target }

  decide(@terms, reading)
}

export fn Agreement.outline(self) -> Outline {
  gates = @terms.gates.map(gate => {
    GateOutline {
      name: gate.name,
      top_notch: gate.top_notch,
      opens: gate.opens,
      closes: gate.closes,
    }
  })

  clauses = @terms.clauses.map(clause => {
    is_about_neighbors = clause.rule is :neighbors(_)
    ClauseOutline {
      name: clause.name,
      title: clause.title,
      priority: clause.priority,
      is_about_neighbors,
    }
  })

  Outline { barrier: @terms.barrier, step_minutes: @terms.step_minutes, gates, clauses }
}
