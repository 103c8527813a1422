// What an agreement means for a reading, in the terms that the library's claims use. None of this
// is built.

import ./decision { Reading }
import ./terms { Terms }
import ./water { Gauge }

pub spec fn gauge_shows(reading: Reading, gauge: Gauge) -> Int {
  match gauge {
    :upstream => reading.upstream
    :downstream => reading.downstream
    :head => reading.upstream - reading.downstream
    :inflow => reading.inflow
  }
}

// What a gate passes at a notch, by its own table at the reading's levels.
pub spec fn gate_passes(terms: Terms, reading: Reading, gate: Int, notch: Int) -> Int {
  require 0 <= gate < terms.gates.size

  table = terms.tables[terms.gates[gate].table]
  table.flow_at(gauge_shows(reading, table.gauge), notch)
}

pub spec fn release_at(terms: Terms, reading: Reading, openings: [Int]) -> Int {
  range_list(0, terms.gates.size).sum(i => gate_passes(terms, reading, i, openings.get(i) else 0))
}
