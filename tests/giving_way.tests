// Examples of when a neighbor clause gives way to a crossing, step by step in steady water.

import /floodgate { Agreement }
import /src/calendar { Date }
import /src/decision { Reading }
import /src/gate { GateState }

const town = "town\n  release at most 450"
const scour = "scour\n  neighbors A B differ by at most 1"
const pool = "pool\n  release inflow"

// Writes an agreement with a gate for each table. The clauses go from the highest priority down. A
// gate moves one notch in a step, unless it has an entry in `speeds`.
fn weir(tables: [Str], clauses: [Str], speeds: [Str] = []) -> Text {
  var text = "barrier Weir\nstep 5 minutes\nseason year from Jan 1\n"
  for i, flows in tables {
    text.add("capacity T{i} by upstream\n  at 2.00 flows {flows}\n")
    text.add("gate {"ABCDE"[i..i + 1]} capacity T{i} {speeds.get(i) else "opens 1 closes 1"}\n")
  }

  for i, clause in clauses { text.add("clause {clause}\n  priority {i + 1}\n") }
  text
}

// Gives each step's openings, release and overridden clauses. In the last step no gate moves.
fn steps(source: Str, inflow: Int, start: [Int], broken: [Int] = []) -> List<Text> {
  agreement = Agreement.compile(source)
  names = agreement.outline().clauses.map(clause => clause.name)
  date = Date { month: 1, day: 8 }
  var openings = copy start, lines = List<Text>()
  loop {
    gates =
      List.filled_by(start.size, i => GateState { opening: openings[i], is_broken: broken.has(i) })
    decision = agreement.decide(Reading { date, upstream: 2000, downstream: 0, inflow, gates })
    var line = "{decision.openings} {decision.release}"
    for override in decision.overridden {
      winner = if override.by is :clause(clause) { names[clause] } else { "gates" }
      line.add(", {names[override.clause]} by {winner} {override.miss}")
    }

    lines.push(line)
    if decision.openings == openings { return lines }
    expect lines.size < 20
    openings = decision.openings
  }
}

const lifted = "100 200 300 300 300 300"

test "a jammed gate doesn't keep its neighbor from closing for a higher limit" {
  expect steps(weir([lifted; 2], [town, scour, pool]), 400, [6, 6], broken: [0]) == [
    "[6, 5] 600, town by gates 150, pool by gates 200",
    "[6, 4] 600, town by gates 150, scour by town 1, pool by gates 200",
    "[6, 3] 600, town by gates 150, scour by town 2, pool by gates 200",
    "[6, 2] 500, town by gates 50, scour by town 3, pool by gates 100",
    "[6, 1] 400, scour by town 4",
    "[6, 1] 400, scour by town 4",
  ]
}

test "it does if the neighbor clause is the higher" {
  expect steps(weir([lifted; 2], [scour, town, pool]), 400, [6, 6], broken: [0]) == [
    "[6, 5] 600, town by gates 150, pool by gates 200",
    "[6, 5] 600, town by gates 150, pool by gates 200",
  ]
}

test "a short gate doesn't keep its neighbor from opening for higher level bands" {
  expect steps(weir(["50", "0 0 0 80 160"], [pool, scour]), 130, [0, 0]) == [
    "[1, 1] 50, pool by gates 80",
    "[1, 2] 50, pool by gates 80",
    "[1, 3] 50, pool by gates 80, scour by pool 1",
    "[1, 4] 130, scour by pool 2",
    "[1, 4] 130, scour by pool 2",
  ]
}

test "nothing gives way if the flow ahead wouldn't help" {
  expect steps(weir(["50", "0 0 0 80 160"], [pool, scour]), 60, [0, 0])
    == ["[1, 1] 50, pool by gates 10", "[1, 2] 50, pool by gates 10", "[1, 2] 50, pool by gates 10"]
}

const dry = "0 0 0 80"

test "nothing gives way if another gate is enough" {
  expect steps(weir([dry; 3], [pool, scour]), 80, [0, 0, 0], broken: [0]) == [
    "[0, 1, 1] 0, pool by gates 80",
    "[0, 1, 2] 0, pool by gates 80",
    "[0, 1, 3] 0, pool by gates 80",
    "[0, 1, 4] 80",
    "[0, 1, 4] 80",
  ]
}

test "gates that are both needed cross together" {
  expect steps(weir([dry; 3], [pool, scour]), 160, [0, 0, 0], broken: [0]) == [
    "[0, 1, 1] 0, pool by gates 160",
    "[0, 2, 2] 0, pool by gates 160, scour by pool 1",
    "[0, 3, 3] 0, pool by gates 160, scour by pool 2",
    "[0, 4, 4] 160, scour by pool 3",
    "[0, 4, 4] 160, scour by pool 3",
  ]
}

test "a neighbor clause counts again once no crossing needs it to give way" {
  expect steps(weir([dry; 3], [pool, scour]), 0, [0, 3, 3], broken: [0])
    == ["[0, 2, 3] 0, scour by gates 1", "[0, 1, 3] 0", "[0, 1, 3] 0"]
}
