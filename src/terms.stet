// Everything that an agreement says, once it's compiled.

import ./calendar { Season }
import ./capacity { Table }
import ./clause { Clause }
import ./gate { Gate }
import ./memory { fits_in_memory }

pub data Terms {
  barrier: Text,
  step_minutes: Int,
  seasons: List<Season>,
  tables: List<Table>,
  gates: List<Gate>,  // These go from one bank to the other.
  clauses: List<Clause>,
}
  where every gate in gates {
    gate.table < tables.size and gate.top_notch == tables[gate.table].top_notch
  },
    gates.size >= 1 and fits_in_memory(gates, tables, clauses.size),
    every i in 1..clauses.size { clauses[i - 1].priority < clauses[i].priority },
    every clause in clauses { clause.rule.is_for(gates.size) },
    seasons.size >= 1,
    every i, season in seasons {
      (every j in 0..i { seasons[j].start != season.start })
        and any clause in clauses { clause.always_aims_in(i) }
    }
