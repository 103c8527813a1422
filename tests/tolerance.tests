// Examples of a tolerance on a limit.

import /floodgate { Agreement }
import ./weir { outcome, pool, states, step, steps, weir, weir_reading }

const town = "town; release at most 500; tolerance 100"
const dike = "dike; release at least inflow + 200; tolerance 100"

const ladder = "300 350 400 450 500 550 600 650"
const fast = "opens 8 closes 8"

// Writes an agreement for one gate, which can get to any notch of the ladder in a step.
fn one_gate(clauses: [Str]) -> Text { weir([ladder], clauses, [fast]) }

test "a gate rests anywhere in the governing limit's range, and each miss is given in full" {
  source = one_gate([town, pool])
  expect step(source, 800, [3]) == "500 by town, gap -100: [3] 400, pool by town 400"
  expect step(source, 800, [4]) == "500 by town, gap -50: [4] 450, pool by town 350"
  expect step(source, 800, [5]) == "500 by town, gap 0: [5] 500, pool by town 300"
}

test "a gate that's outside the range comes back to it by the fewest notches" {
  source = one_gate([town, pool])
  expect step(source, 800, [1]) == "500 by town, gap -100: [3] 400, pool by town 400"
  expect step(source, 800, [each(6, 8)]) == "500 by town, gap 0: [5] 500, pool by town 300"
}

test "the range is no wider than the tolerance" {
  expect step(one_gate(["town; release at most 500; tolerance 99", pool]), 800, [3])
    == "500 by town, gap -50: [4] 450, pool by town 350"
  expect step(one_gate(["town; release at most 500; tolerance 0", pool]), 800, [3])
    == "500 by town, gap 0: [5] 500, pool by town 300"
}

test "if the range is out of reach, the gate goes toward it" {
  slow = weir([ladder], [town, pool])
  expect step(slow, 800, [1]) == "500 by town, gap -150: [2] 350, pool by town 450"
  expect step(slow, 800, [8])
    == "500 by town, gap 100: [7] 600, town by gates 100, pool by town 200"
}

test "the range of an at-least limit lies above it" {
  source = one_gate([dike, pool])
  expect step(source, 200, [each(5, 8)]) == "400 by dike, gap 100: [5] 500, pool by dike 300"
  expect step(source, 200, [1]) == "400 by dike, gap 0: [3] 400, pool by dike 200"
}

test "a limit's tolerance has no effect while another clause governs" {
  source = one_gate([town, pool])
  expect step(source, 450, [3]) == "450 by pool, gap 0: [4] 450"
  expect step(source, 500, [3]) == "500 by pool, gap 0: [5] 500"
  expect step(one_gate(["bridge; release at most 500", town, pool]), 800, [3])
    == "500 by bridge, gap 0: [5] 500, pool by bridge 300"
}

test "of the patterns that move as few notches, the one nearest the target wins" {
  source = weir(["100 200 300 400", "30 60 90 120"], [town, pool], [fast; 2])
  expect step(source, 800, [3, 1]) == "500 by town, gap -70: [4, 1] 430, pool by town 370"
  expect step(source, 800, [4, 4]) == "500 by town, gap -10: [4, 3] 490, pool by town 310"
}

test "a limit that's held keeps its tolerance" {
  source = one_gate(["{town}; when downstream >= 1.00 until 0.80", pool])
  agreement = Agreement.compile(source)
  var memory = agreement.fresh_memory(), gates = states([3]), lines = List<Text>()
  for downstream in [1000, 900, 700] {
    decision = agreement.decide_with(weir_reading(800, gates, downstream), edit memory)
    lines.push(outcome(agreement, decision))
    gates = states(decision.openings)
  }

  expect lines == [
    "[3] 400, pool by town 400",
    "[3] 400, pool by town 400, town held",
    "[8] 650, pool by gates 150",
  ]
}

test "gates in the range still move for a clause that the target keeps, whatever its priority" {
  fish = "fish; release at least 450"
  expect step(one_gate(each([fish, town, pool], [town, fish, pool], [town, pool, fish])), 800, [3])
    == "500 by town, gap -50: [4] 450, pool by town 350"
  expect step(one_gate([dike, "town; release at most 450", pool]), 200, [5])
    == "400 by dike, gap 50: [4] 450, pool by dike 250"
  expect step(one_gate([town, "{pool}; tolerance 100"]), 550, [3])
    == "500 by town, gap -50: [4] 450"
}

test "the gates don't come back to the range if every clause is kept outside it" {
  expect step(one_gate([town, "{pool}; tolerance 300"]), 550, [1])
    == "500 by town, gap -200: [1] 300"
}

test "a lower limit that the target breaks can get less water for asking more, or none" {
  expect step(one_gate([town, "fish; release at least 500", pool]), 800, [3])
    == "500 by town, gap 0: [5] 500, pool by town 300"
  expect step(one_gate([town, "fish; release at least 501", pool]), 800, [3])
    == "500 by town, gap -100: [3] 400, fish by town 101, pool by town 400"

  vast = "town; release at most 300; tolerance 300"
  expect step(one_gate([vast, "fish; release at least 400", pool]), 800, [0])
    == "300 by town, gap -300: [0] 0, fish by town 400, pool by town 800"
}

test "a higher clause can hold the gates in the range while they break one that the target keeps" {
  clauses = [town, pool, "scour; neighbors A B differ by at most 0", "fish; release at least 450"]
  expect step(weir(["200 300", "200"], clauses, [fast; 2]), 800, [1, 1])
    == "500 by town, gap -100: [1, 1] 400, pool by town 400, fish by scour 50"
}

test "a limit's tolerance can leave even a lower clause that the target keeps worse off" {
  tables = ["200 300", "200"]
  lower = [pool, "scour; neighbors A B differ by at most 0", "fish; release at least 450"]
  expect steps(weir(tables, ["town; release at most 500"] + lower), 800, [2, 1])
    == ["[2, 1] 500, pool by town 300, scour by pool 1"]
  expect steps(weir(tables, [town] + lower), 800, [2, 1])
    == ["[1, 1] 400, pool by town 400, fish by scour 50"; 2]
}

test "overridden clauses on both sides of the target leave the gates alone" {
  source = one_gate([dike, "town; release at most 300", "pool; release 800"])
  expect step(source, 200, [4])
    == "400 by dike, gap 50: [4] 450, town by dike 150, pool by town 350"
  expect step(source, 200, [8])
    == "400 by dike, gap 100: [5] 500, town by dike 200, pool by town 300"
}

test "a lower neighbor clause isn't broken just to come nearer the target within the range" {
  clauses = [town, pool, "scour; neighbors A B differ by at most 0"]
  expect step(weir(["100 200 300"; 2], clauses, [fast; 2]), 800, [2, 3])
    == "500 by town, gap -100: [2, 2] 400, pool by town 400"
}

test "gates cross notches that pass the same flow to get to the range, but not once they're in it" {
  source = weir(["0 0 400 400 400 500"], [town, pool])
  expect step(source, 800, [1]) == "500 by town, gap -500: [2] 0, pool by town 800"
  expect step(source, 800, [3]) == "500 by town, gap -100: [3] 400, pool by town 400"
}

test "a neighbor clause gives way to a crossing into the range, but not to one that ends nearer" {
  clauses = [town, pool, "scour; neighbors A B differ by at most 1"]
  expect step(weir(["100", "0 0 0 300"], clauses), 800, [1, 2])
    == "500 by town, gap -400: [1, 3] 100, pool by town 700, scour by pool 1"
  expect step(weir(["100", "300 300 300 400"], clauses), 800, [1, 2])
    == "500 by town, gap -100: [1, 2] 400, pool by town 400"

  // B could end at 500, but C gets to 400 with no clause giving way.
  expect step(weir(["0", "0 0 0 500", "0 0 0 400"], clauses), 800, [1, 2, 2])
    == "500 by town, gap -500: [1, 2, 3] 0, pool by town 800"
}

test "the largest tolerance doesn't overflow, and may reach below zero" {
  vast = "vast; release at least 1000000% of inflow + 1000000; tolerance 1000000"
  expect step(one_gate([vast, pool]), 1_000_000, [1])
    == "10001000000 by vast, gap -10000999350: [8] 650, vast by gates 10000999350, pool by vast 999350"
  expect step(one_gate(["town; release at most 500; tolerance 1000000", pool]), 800, [0])
    == "500 by town, gap -500: [0] 0, pool by town 800"
}
