// One step's decision: the target, the openings, and an account of what had to give way.

import ./calendar { Date, season_on }
import ./choice { Choice, is_in_reach, total_flow }
import ./clause { Situation }
import ./demand { Demand, beats }
import ./gate { GateState }
import ./meaning { gate_passes, release_at }
import ./priority { Ranking }
import ./target { Target, follows_priority }
import ./terms { Terms }
import ./water { Flow, Level, Water }

// What the simulator knows at the start of a step. These are plain numbers so that a bad one is
// refused, where a bad Level or Flow from C would end the process.
pub data Reading {
  date: Date,
  upstream: Int,       // Millimeters above the agreement's datum.
  downstream: Int,     // Millimeters above the agreement's datum.
  inflow: Int,         // Cubic meters a second.
  gates: [GateState],  // One for each gate, in the agreement's order.
}

pub type BadReading =
  | no_such_date
  | level_out_of_range
  | inflow_out_of_range
  | wrong_gate_count
  | no_such_notch(Size)           // This gate's opening isn't one that it has.
  | outside_capacity_table(Size)  // This gate's table doesn't cover the levels.

// Flows are in cubic meters a second. A clause is given by its position in the outline's clauses.
pub data Decision {
  target: Int,                 // The release that the clauses ask for.
  governing: Size,             // The clause that set the target.
  openings: List<Int>,         // The next notch of each gate.
  release: Int,                // What those openings pass at the reading's levels.
  gap: Int,                    // The release minus the target, so a shortfall is negative.
  overridden: List<Override>,  // Each clause that the target or the openings break.
}

pub data Override {
  clause: Size,
  by: Cause,
  // How far the openings are from keeping the clause, as a flow, or in notches for neighbor rules.
  // It's 0 if only the target breaks the clause.
  miss: Int,
}

// A clause gives way to a higher clause, or to the gates' speed, capacity, notches or faults.
pub type Cause = clause(Size) | gates

pub fn decide(terms: Terms, reading: Reading) -> Decision {
  claim if succeeds {
    result.release == release_at(terms, reading, result.openings)
  }

  situation = check_reading(terms, reading)
  flows = terms.tables.map(table => table.flows(situation.water))
  gates = choices(terms, reading.gates, flows)
  prove every i, gate in gates {
    every notch: Int { gate.passes(notch) == gate_passes(terms, reading, i, notch) }
  }

  resolve(gates, terms.clauses.map(clause => clause.demand(situation)))
}

fn resolve(gates: [Choice], demands: [Demand]) -> Decision {
  claim is_in_reach(gates, result.openings)
  claim result.release == total_flow(gates, result.openings)
  claim result.gap == result.release - result.target

  claim follows_priority(demands, result.target, 0)

  // Any pattern in reach that's better for a clause is worse for a higher one.
  claim every other: List<Int> {
    if is_in_reach(gates, other) {
      beats(demands, demands.size, result.openings, result.release, other, total_flow(gates, other))
    }
  }

  // The governing clause is in force, and the target keeps it.
  claim demands[result.governing] is :release(limit) and limit.allowed.has(result.target)

  // A clause is named exactly when the target or the openings break it.
  claim every clause, demand in demands {
    result.overridden.any(override => override.clause == clause)
      == gives_way(demand, result.target, result.openings, result.release)
  }

  // No clause is said to give way to a lower one.
  claim every override in result.overridden {
    if override.by is :clause(winner) { winner < override.clause }
  }

  target = Target.settle(demands)
  ranking = Ranking.of(gates, demands)
  openings = ranking.best_pattern(gates, target.flow)
  var release = 0
  for i, gate in gates { release += gate.flow(openings[i]) }

  prove release == total_flow(gates, openings)

  var overridden = List<Override>()
  for clause, demand in demands {
    // So far, each clause that's named does give way.
    invariant every override in overridden {
      override.clause < clause
        and gives_way(demands[override.clause], target.flow, openings, release)
    }

    // And each one that gives way is named.
    invariant every earlier in 0..clause {
      if gives_way(demands[earlier], target.flow, openings, release) {
        overridden.any(override => override.clause == earlier)
      }
    }

    miss = demand.miss(openings, release)
    if target.overrider(clause, demands) is some(winner) {
      overridden.push(Override { clause, by: :clause(winner), miss })
    } else if miss > 0 {
      by = ranking.overrider(clause, gates, demand).map(winner => Cause.clause(winner)) else :gates
      overridden.push(Override { clause, by, miss })
    }
  }

  gap = release - target.flow
  Decision { target: target.flow, governing: target.governing, openings, release, gap, overridden }
}

spec fn gives_way(demand: Demand, target: Int, openings: [Int], release: Int) -> Bool {
  not demand.allows_flow(target)
    or not demand.allows_flow(release)
    or not demand.allows_pattern(openings)
}

fn check_reading(terms: Terms, reading: Reading) -> Situation {
  claim if succeeds { reading.gates.size == terms.gates.size }

  if not reading.date.exists() { fail BadReading.no_such_date }
  upstream = Level.of(reading.upstream) else fail BadReading.level_out_of_range
  downstream = Level.of(reading.downstream) else fail BadReading.level_out_of_range
  inflow = Flow.of(reading.inflow) else fail BadReading.inflow_out_of_range
  if reading.gates.size != terms.gates.size { fail BadReading.wrong_gate_count }
  for i, gate in terms.gates {
    if not 0 <= reading.gates[i].opening <= gate.top_notch { fail BadReading.no_such_notch(i) }
  }

  season = season_on(terms.seasons, reading.date)
  Situation { season, water: Water { upstream, downstream, inflow }, gates: reading.gates }
}

fn choices(terms: Terms, states: [GateState], table_flows: [List<Flow>?]) -> List<Choice> {
  proved require every found in table_flows {
    if found is some(flows) { flows.is_sorted() }
  }

  claim if succeeds {
    result.size == terms.gates.size and every i, gate in terms.gates {
      result[i].reach == gate.reach(states[i])
        and table_flows[gate.table] is some(flows)
        and result[i].flows == flows
    }
  }

  var found = List<Choice>()
  for i, gate in terms.gates {
    flows = table_flows[gate.table] else fail BadReading.outside_capacity_table(i)
    found.push(Choice.new(states[i].opening, gate.reach(states[i]), flows))
  }

  found
}
