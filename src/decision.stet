// One step's decision: the target, the openings, and an account of what had to give way.

import ./calendar { Date, season_on }
import ./choice { Choice }
import ./clause { Situation }
import ./gate { GateState }
import ./priority { Ranking }
import ./target { Target }
import ./terms { Terms }
import ./water { Flow, Level, Water }

// What the simulator knows at the start of a step. These are plain numbers so that a bad one is
// refused, where a bad Level or Flow from C would end the process.
pub data Reading {
  date: Date,
  upstream: Int,       // Millimeters above the agreement's datum.
  downstream: Int,     // Millimeters above the agreement's datum.
  inflow: Int,         // Cubic meters a second.
  gates: [GateState],  // One for each gate, in the agreement's order.
}

pub type BadReading =
  | no_such_date
  | level_out_of_range
  | inflow_out_of_range
  | wrong_gate_count
  | no_such_notch(Size)           // This gate's opening isn't one that it has.
  | outside_capacity_table(Size)  // This gate's table doesn't cover the levels.

// Flows are in cubic meters a second. A clause is given by its position in the outline's clauses.
pub data Decision {
  target: Int,                 // The release that the clauses ask for.
  governing: Size,             // The clause that set the target.
  openings: List<Int>,         // The next notch of each gate.
  release: Int,                // What those openings pass at the reading's levels.
  gap: Int,                    // The release minus the target, so a shortfall is negative.
  overridden: List<Override>,  // Each clause that the target or the openings break.
}

pub data Override {
  clause: Size,
  by: Cause,
  // How far the openings are from keeping the clause, as a flow, or in notches for neighbor rules.
  // It's 0 if only the target breaks the clause.
  miss: Int,
}

// A clause gives way to a higher clause, or to the gates' speed, capacity, notches or faults.
pub type Cause = clause(Size) | gates

pub fn decide(terms: Terms, reading: Reading) -> Decision {
  situation = check_reading(terms, reading)
  flows = terms.tables.map(table => table.flows(situation.water))
  gates = choices(terms, reading.gates, flows)
  demands = terms.clauses.map(clause => clause.demand(situation))

  target = Target.settle(demands)
  ranking = Ranking.of(gates, demands)
  openings = ranking.best_pattern(gates, target.flow)
  var release = 0
  for i, gate in gates { release += gate.flow(openings[i]) }

  var overridden = List<Override>()
  for clause, demand in demands {
    miss = demand.miss(openings, release)
    winner = target.overrider(clause, demands)
    if winner is none and miss == 0 { continue }

    by: Cause = match winner else ranking.overrider(clause, gates, demand) {
      some(higher) => :clause(higher)
      none => :gates
    }

    overridden.push(Override { clause, by, miss })
  }

  gap = release - target.flow
  Decision { target: target.flow, governing: target.governing, openings, release, gap, overridden }
}

fn check_reading(terms: Terms, reading: Reading) -> Situation {
  if not reading.date.exists() { fail BadReading.no_such_date }
  upstream = Level.of(reading.upstream) else fail BadReading.level_out_of_range
  downstream = Level.of(reading.downstream) else fail BadReading.level_out_of_range
  inflow = Flow.of(reading.inflow) else fail BadReading.inflow_out_of_range
  if reading.gates.size != terms.gates.size { fail BadReading.wrong_gate_count }
  for i, gate in terms.gates {
    if not 0 <= reading.gates[i].opening <= gate.top_notch { fail BadReading.no_such_notch(i) }
  }

  season = season_on(terms.seasons, reading.date)
  Situation { season, water: Water { upstream, downstream, inflow }, gates: reading.gates }
}

fn choices(terms: Terms, states: [GateState], table_flows: [List<Flow>?]) -> List<Choice> {
  var found = List<Choice>()
  for i, gate in terms.gates {
    flows = table_flows[gate.table] else fail BadReading.outside_capacity_table(i)
    found.push(Choice.new(states[i].opening, gate.reach(states[i]), flows))
  }

  found
}
