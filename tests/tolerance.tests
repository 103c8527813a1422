// Examples of a tolerance on a limit.

import /floodgate { Agreement }
import /src/calendar { Date }
import /src/decision { Reading }
import /src/gate { GateState }

const town = "town; release at most 500; tolerance 100"
const dike = "dike; release at least inflow + 200; tolerance 100"
const pool = "pool; release inflow"

const ladder = "300 350 400 450 500 550 600 650"

// There's a gate for each table. The clauses go from the highest priority down, and semicolons
// separate their lines.
fn weir(clauses: [Str], tables: [Str] = [ladder], speed: Int = 8) -> Agreement {
  var text = "barrier Weir\nstep 5 minutes\nseason year from Jan 1\n"
  for i, flows in tables {
    text.add("capacity T{i} by upstream\n  at 2.00 flows {flows}\n")
    text.add("gate {"ABC"[i..i + 1]} capacity T{i} opens {speed} closes {speed}\n")
  }

  for i, clause in clauses {
    text.add("clause {clause}; priority {i + 1}\n".replace(";", "\n"))
  }

  Agreement.compile(text)
}

fn states(openings: [Int]) -> List<GateState> {
  openings.map(opening => GateState { opening, is_broken: false })
}

fn at(gates: [GateState], inflow: Int, downstream: Int = 0) -> Reading {
  Reading { date: Date { month: 1, day: 8 }, upstream: 2000, downstream, inflow, gates }
}

// Puts one step into words. Both calls have to give the same answer.
fn step(agreement: Agreement, from: [Int], inflow: Int = 800) -> Text {
  gates = states(from)
  decision = agreement.decide(at(gates, inflow))
  var memory = agreement.fresh_memory()
  expect agreement.decide_with(at(gates, inflow), edit memory) == decision

  names = agreement.outline().clauses.map(clause => clause.name)
  var text =
    "{decision.target} by {names[decision.governing]}, {decision.openings}, gap {decision.gap}"
  for override in decision.overridden {
    winner = if override.by is :clause(clause) { names[clause] } else { "gates" }
    text.add(", {names[override.clause]} by {winner} {override.miss}")
  }

  text
}

test "a gate rests anywhere in the governing limit's range, and each miss is given in full" {
  agreement = weir([town, pool])
  expect step(agreement, [3]) == "500 by town, [3], gap -100, pool by town 400"
  expect step(agreement, [4]) == "500 by town, [4], gap -50, pool by town 350"
  expect step(agreement, [5]) == "500 by town, [5], gap 0, pool by town 300"
}

test "from outside the range, it comes back by the fewest notches" {
  agreement = weir([town, pool])
  expect step(agreement, [1]) == "500 by town, [3], gap -100, pool by town 400"
  expect step(agreement, [each(6, 8)]) == "500 by town, [5], gap 0, pool by town 300"
}

test "the range is no wider than the tolerance" {
  expect step(weir(["town; release at most 500; tolerance 99", pool]), [3])
    == "500 by town, [4], gap -50, pool by town 350"
  expect step(weir(["town; release at most 500; tolerance 0", pool]), [3])
    == "500 by town, [5], gap 0, pool by town 300"
}

test "if the range is out of reach, the gate goes toward it" {
  slow = weir([town, pool], speed: 1)
  expect step(slow, [1]) == "500 by town, [2], gap -150, pool by town 450"
  expect step(slow, [8]) == "500 by town, [7], gap 100, town by gates 100, pool by town 200"
}

test "the range of an at-least limit lies above it" {
  agreement = weir([dike, pool])
  expect step(agreement, [each(5, 8)], inflow: 200) == "400 by dike, [5], gap 100, pool by dike 300"
  expect step(agreement, [1], inflow: 200) == "400 by dike, [3], gap 0, pool by dike 200"
}

test "while another clause governs, the tolerance has no effect" {
  agreement = weir([town, pool])
  expect step(agreement, [3], inflow: 450) == "450 by pool, [4], gap 0"
  expect step(agreement, [3], inflow: 500) == "500 by pool, [5], gap 0"
  expect step(weir(["bridge; release at most 500", town, pool]), [3])
    == "500 by bridge, [5], gap 0, pool by bridge 300"
}

test "of the patterns that move as few notches, the one nearest the target wins" {
  agreement = weir([town, pool], ["100 200 300 400", "30 60 90 120"], speed: 4)
  expect step(agreement, [3, 1]) == "500 by town, [4, 1], gap -70, pool by town 370"
  expect step(agreement, [4, 4]) == "500 by town, [4, 3], gap -10, pool by town 310"
}

test "a limit that's held keeps its tolerance" {
  agreement = weir(["{town}; when downstream >= 1.00 until 0.80", pool])
  var memory = agreement.fresh_memory(), gates = states([3]), steps = List<Text>()
  for downstream in [1000, 900, 700] {
    decision = agreement.decide_with(at(gates, 800, downstream), edit memory)
    steps.push("{decision.openings} held {decision.held}")
    gates = states(decision.openings)
  }

  expect steps == ["[3] held []", "[3] held [0]", "[8] held []"]
}

test "the gates still move for a clause that the target keeps, whatever its priority" {
  fish = "fish; release at least 450"
  expect step(weir(each([fish, town, pool], [town, fish, pool], [town, pool, fish])), [3])
    == "500 by town, [4], gap -50, pool by town 350"
  expect step(weir([dike, "town; release at most 450", pool]), [5], inflow: 200)
    == "400 by dike, [4], gap 50, pool by dike 250"
  expect step(weir([town, "{pool}; tolerance 100"]), [3], inflow: 550)
    == "500 by town, [4], gap -50"
}

test "but they don't come back to the range if every clause is kept outside it" {
  expect step(weir([town, "{pool}; tolerance 300"]), [1], inflow: 550)
    == "500 by town, [1], gap -200"
}

test "a lower limit that the target breaks can get less water for asking more, or none" {
  expect step(weir([town, "fish; release at least 500", pool]), [3])
    == "500 by town, [5], gap 0, pool by town 300"
  expect step(weir([town, "fish; release at least 501", pool]), [3])
    == "500 by town, [3], gap -100, fish by town 101, pool by town 400"

  vast = "town; release at most 300; tolerance 300"
  expect step(weir([vast, "fish; release at least 400", pool]), [0])
    == "300 by town, [0], gap -300, fish by town 400, pool by town 800"
}

test "a higher clause can hold the gates in the range while they break one that the target keeps" {
  clauses = [town, pool, "scour; neighbors A B differ by at most 0", "fish; release at least 450"]
  expect step(weir(clauses, ["200 300", "200"]), [1, 1])
    == "500 by town, [1, 1], gap -100, pool by town 400, fish by scour 50"
}

test "overridden clauses on both sides of the target leave the gates alone" {
  agreement = weir([dike, "town; release at most 300", "pool; release 800"])
  expect step(agreement, [4], inflow: 200)
    == "400 by dike, [4], gap 50, town by dike 150, pool by town 350"
  expect step(agreement, [8], inflow: 200)
    == "400 by dike, [5], gap 100, town by dike 200, pool by town 300"
}

test "a lower neighbor clause isn't broken just to come nearer" {
  clauses = [town, pool, "scour; neighbors A B differ by at most 0"]
  expect step(weir(clauses, ["100 200 300"; 2]), [2, 3])
    == "500 by town, [2, 2], gap -100, pool by town 400"
}

test "gates cross notches that pass the same flow to get to the range, but not once they're in it" {
  agreement = weir([town, pool], ["0 0 400 400 400 500"], speed: 1)
  expect step(agreement, [1]) == "500 by town, [2], gap -500, pool by town 800"
  expect step(agreement, [3]) == "500 by town, [3], gap -100, pool by town 400"
}

test "a neighbor clause gives way to a crossing into the range, but not to one that ends nearer" {
  clauses = [town, pool, "scour; neighbors A B differ by at most 1"]
  expect step(weir(clauses, ["100", "0 0 0 300"], speed: 1), [1, 2])
    == "500 by town, [1, 3], gap -400, pool by town 700, scour by pool 1"
  expect step(weir(clauses, ["100", "300 300 300 400"], speed: 1), [1, 2])
    == "500 by town, [1, 2], gap -100, pool by town 400"

  // B could end at 500, but C gets to 400 with no clause giving way.
  expect step(weir(clauses, ["0", "0 0 0 500", "0 0 0 400"], speed: 1), [1, 2, 2])
    == "500 by town, [1, 2, 3], gap -500, pool by town 800"
}

test "the largest tolerance doesn't overflow, and may reach below zero" {
  vast = "vast; release at least 1000000% of inflow + 1000000; tolerance 1000000"
  expect step(weir([vast, pool]), [1], inflow: 1_000_000)
    == "10001000000 by vast, [8], gap -10000999350, vast by gates 10000999350, pool by vast 999350"
  expect step(weir(["town; release at most 500; tolerance 1000000", pool]), [0])
    == "500 by town, [0], gap -500, pool by town 800"
}
