// Everything that an agreement says, once it's compiled.

import ./calendar { Season }
import ./capacity { Table }
import ./clause { Clause }
import ./footprint { is_searchable }
import ./gate { Gate }
import ./water { Minutes }

pub type Terms {
  pub readonly barrier: Text,
  pub readonly step_minutes: Minutes,
  pub readonly seasons: List<Season>,
  pub readonly tables: List<Table>,
  pub readonly gates: List<Gate>,      // These go from one bank to the other.
  pub readonly clauses: List<Clause>,  // These go from the highest priority down.
}
  claim are_workable(@seasons, @tables, @gates, @clauses)

pub fn Terms.new(
  barrier: Str,
  step_minutes: Minutes,
  take seasons: List<Season>,
  take tables: List<Table>,
  take gates: List<Gate>,
  take clauses: List<Clause>,
) -> Terms {
  proved require are_workable(seasons, tables, gates, clauses)

  Terms { barrier, step_minutes, seasons, tables, gates, clauses }
}

// Every name refers to something, no two clauses share a priority, no two seasons start on the same
// day, and each season has a target whatever the water does.
pub spec fn are_workable(
  seasons: [Season],
  tables: [Table],
  gates: [Gate],
  clauses: [Clause],
) -> Bool {
  gates.size >= 1
    and seasons.size >= 1
    and (every gate in gates {
      gate.table < tables.size and gate.top_notch == tables[gate.table].top_notch
    })
    and is_searchable(gates, tables)
    and (every clause in clauses { clause.rule.is_for(gates.size) })
    and (every i in 1..clauses.size { clauses[i - 1].priority < clauses[i].priority })
    and (every i, season in seasons {
      every j in 0..i { seasons[j].start != season.start }
    })
    and (every i in 0..seasons.size {
      any clause in clauses { clause.always_aims_in(i) }
    })
}
