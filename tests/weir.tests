// What the examples share. It writes small agreements, asks them, and puts decisions into words.

import /floodgate { Agreement }
import /src/calendar { Date }
import /src/decision { Decision, Reading }
import /src/gate { GateState }

pub const pool = "pool; release inflow"

// Adds clauses to a barrier's text. They go from the highest priority down, and semicolons separate
// their lines.
pub fn with_clauses(barrier: Str, clauses: [Str]) -> Text {
  var text: Text = barrier
  for i, clause in clauses {
    text.add("\nclause {clause}; priority {i + 1}".replace(";", "\n"))
  }

  text
}

// Writes an agreement with a gate for each table, from A on. A table is one row of flows, at 2 m. A
// gate moves one notch in a step, unless it has an entry in `speeds`.
pub fn weir(tables: [Str], clauses: [Str], speeds: [Str] = []) -> Text {
  var text = "barrier Weir\nstep 15 minutes\nseason year from Jan 1"
  for i, flows in tables {
    text.add("\ncapacity T{i} by upstream\n  at 2.00 flows {flows}")
    text.add("\ngate {"ABCDE"[i..i + 1]} capacity T{i} {speeds.get(i) else "opens 1 closes 1"}")
  }

  with_clauses(text, clauses)
}

pub fn states(openings: [Int], broken: [Int] = []) -> List<GateState> {
  List.filled_by(openings.size, i => GateState { opening: openings[i], is_broken: broken.has(i) })
}

// Returns a reading with the water at 2 m, where a weir's tables have their row.
pub fn weir_reading(inflow: Int, gates: [GateState], downstream: Int = 0) -> Reading {
  Reading { date: Date { month: 1, day: 8 }, upstream: 2000, downstream, inflow, gates }
}

// Gives the openings, the release, each overridden clause with its cause and its miss, and each
// held clause, as in "[6, 4] 600, scour by town 1, town held".
pub fn outcome(agreement: Agreement, decision: Decision) -> Text {
  names = agreement.outline().clauses.map(clause => clause.name)
  var text = "{decision.openings} {decision.release}"
  for override in decision.overridden {
    cause = if override.by is :clause(clause) { names[clause] } else { "gates" }
    text.add(", {names[override.clause]} by {cause} {override.miss}")
  }

  for clause in decision.held { text.add(", {names[clause]} held") }

  text
}

// Puts the target, the governing clause and the gap first, as in "500 by town, gap -100: [3] 400".
pub fn target_and_outcome(agreement: Agreement, decision: Decision) -> Text {
  governing = agreement.outline().clauses[decision.governing].name
  "{decision.target} by {governing}, gap {decision.gap}: {outcome(agreement, decision)}"
}

// Decides with a fresh memory and with none, which have to give the same answer.
fn decide_both_ways(agreement: Agreement, reading: Reading) -> Decision {
  decision = agreement.decide(reading)
  var memory = agreement.fresh_memory()
  expect agreement.decide_with(reading, edit memory) == decision
  decision
}

// Gives the target and the outcome of one step.
pub fn step(source: Str, inflow: Int, start: [Int]) -> Text {
  (agreement, gates) = (Agreement.compile(source), states(start))
  target_and_outcome(agreement, decide_both_ways(agreement, weir_reading(inflow, gates)))
}

// Gives the outcome of each step in steady water, up to the first in which no gate moves.
pub fn steps(source: Str, inflow: Int, start: [Int], broken: [Int] = []) -> List<Text> {
  agreement = Agreement.compile(source)
  var openings = copy start, lines = List<Text>()
  loop {
    gates = states(openings, broken)
    decision = decide_both_ways(agreement, weir_reading(inflow, gates))
    lines.push(outcome(agreement, decision))
    if decision.openings == openings { return lines }
    expect lines.size < 20
    openings = decision.openings
  }
}
