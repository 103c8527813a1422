// Examples of when a neighbor clause gives way to a crossing, step by step in steady water.

import /floodgate { Agreement }
import /src/calendar { Date }
import /src/decision { Reading }
import /src/gate { GateState }

const town = "town\n  release at most 450"
const scour = "scour\n  neighbors A B differ by at most 1"
const pool = "pool\n  release inflow"

// Writes an agreement with a gate for each table. The clauses go from the highest priority down. A
// gate moves one notch in a step, unless it has an entry in `speeds`.
fn weir(tables: [Str], clauses: [Str], speeds: [Str] = []) -> Text {
  var text = "barrier Weir\nstep 5 minutes\nseason year from Jan 1\n"
  for i, flows in tables {
    text.add("capacity T{i} by upstream\n  at 2.00 flows {flows}\n")
    text.add("gate {"ABCDE"[i..i + 1]} capacity T{i} {speeds.get(i) else "opens 1 closes 1"}\n")
  }

  for i, clause in clauses { text.add("clause {clause}\n  priority {i + 1}\n") }
  text
}

// Gives each step's openings, release and overridden clauses. In the last step no gate moves.
fn steps(source: Str, inflow: Int, start: [Int], broken: [Int] = []) -> List<Text> {
  agreement = Agreement.compile(source)
  names = agreement.outline().clauses.map(clause => clause.name)
  date = Date { month: 1, day: 8 }
  var openings = copy start, lines = List<Text>()
  loop {
    gates =
      List.filled_by(start.size, i => GateState { opening: openings[i], is_broken: broken.has(i) })
    decision = agreement.decide(Reading { date, upstream: 2000, downstream: 0, inflow, gates })
    var line = "{decision.openings} {decision.release}"
    for override in decision.overridden {
      winner = if override.by is :clause(clause) { names[clause] } else { "gates" }
      line.add(", {names[override.clause]} by {winner} {override.miss}")
    }

    lines.push(line)
    if decision.openings == openings { return lines }
    expect lines.size < 20
    openings = decision.openings
  }
}

const lifted = "100 200 300 300 300 300"

test "a jammed gate doesn't keep its neighbor from closing for a higher limit" {
  expect steps(weir([lifted; 2], [town, scour, pool]), 400, [6, 6], broken: [0]) == [
    "[6, 5] 600, town by gates 150, pool by gates 200",
    "[6, 4] 600, town by gates 150, scour by town 1, pool by gates 200",
    "[6, 3] 600, town by gates 150, scour by town 2, pool by gates 200",
    "[6, 2] 500, town by gates 50, scour by town 3, pool by gates 100",
    "[6, 1] 400, scour by town 4",
    "[6, 1] 400, scour by town 4",
  ]
}

test "it does if the neighbor clause is the higher" {
  expect steps(weir([lifted; 2], [scour, town, pool]), 400, [6, 6], broken: [0]) == [
    "[6, 5] 600, town by gates 150, pool by gates 200",
    "[6, 5] 600, town by gates 150, pool by gates 200",
  ]
}

test "a short gate doesn't keep its neighbor from opening for higher level bands" {
  expect steps(weir(["50", "0 0 0 80 160"], [pool, scour]), 130, [0, 0]) == [
    "[1, 1] 50, pool by gates 80",
    "[1, 2] 50, pool by gates 80",
    "[1, 3] 50, pool by gates 80, scour by pool 1",
    "[1, 4] 130, scour by pool 2",
    "[1, 4] 130, scour by pool 2",
  ]
}

test "nothing gives way if the flow ahead wouldn't help" {
  expect steps(weir(["50", "0 0 0 80 160"], [pool, scour]), 60, [0, 0])
    == ["[1, 1] 50, pool by gates 10", "[1, 2] 50, pool by gates 10", "[1, 2] 50, pool by gates 10"]
}

const dry = "0 0 0 80"

test "nothing gives way if another gate is enough" {
  expect steps(weir([dry; 3], [pool, scour]), 80, [0, 0, 0], broken: [0]) == [
    "[0, 1, 1] 0, pool by gates 80",
    "[0, 1, 2] 0, pool by gates 80",
    "[0, 1, 3] 0, pool by gates 80",
    "[0, 1, 4] 80",
    "[0, 1, 4] 80",
  ]
}

test "gates that are both needed cross together" {
  expect steps(weir([dry; 3], [pool, scour]), 160, [0, 0, 0], broken: [0]) == [
    "[0, 1, 1] 0, pool by gates 160",
    "[0, 2, 2] 0, pool by gates 160, scour by pool 1",
    "[0, 3, 3] 0, pool by gates 160, scour by pool 2",
    "[0, 4, 4] 160, scour by pool 3",
    "[0, 4, 4] 160, scour by pool 3",
  ]
}

test "a neighbor clause counts again once no crossing needs it to give way" {
  expect steps(weir([dry; 3], [pool, scour]), 0, [0, 3, 3], broken: [0])
    == ["[0, 2, 3] 0, scour by gates 1", "[0, 1, 3] 0", "[0, 1, 3] 0"]
}

const bank = "bank\n  neighbors C D differ by at most 1"

test "nothing gives way to a crossing that's only sooner" {
  source = weir([dry, "0 0 80", "0 0 0 0 0 80"], [pool, scour])
  expect steps(source, 80, [0, 1, 1], broken: [0])[3..]
    == ["[0, 1, 5] 0, pool by gates 80", "[0, 1, 6] 80", "[0, 1, 6] 80"]
}

test "if either of two neighbor clauses would do, the lower gives way" {
  expect steps(weir([dry; 4], [pool, scour, bank]), 80, [0, 1, 1, 0], broken: [0, 3])[0]
    == "[0, 1, 2, 0] 0, pool by gates 80, bank by pool 1"
  expect steps(weir([dry; 4], [pool, bank, scour]), 80, [0, 1, 1, 0], broken: [0, 3])[0]
    == "[0, 2, 1, 0] 0, pool by gates 80, scour by pool 1"
}

test "each neighbor clause is put down to the highest clause that needs it to give way" {
  source = weir([dry, "0 0 0 40", dry, dry], ["fish\n  release at least 50", pool, scour, bank])
  expect steps(source, 120, [0, 1, 1, 0], broken: [0, 3])[0]
    == "[0, 2, 2, 0] 0, fish by gates 50, pool by gates 120, scour by pool 1, bank by fish 1"
}

test "nothing gives way to a crossing that would break a higher limit" {
  expect steps(weir([dry, "0 0 0 500"], [town, pool, scour]), 400, [0, 1], broken: [0])
    == ["[0, 1] 0, pool by gates 400"]
}

test "if crossings pull opposite ways, the higher clause's wins" {
  (flows, fish) = ("200 500 500 500 500 500 800", "fish\n  release at least 700")
  expect steps(weir(["0 0 0 0", flows], [town, fish, scour, pool]), 500, [4, 4], broken: [0])[1]
    == "[4, 2] 500, town by gates 50, fish by town 200, scour by town 1, pool by town 0"
  expect steps(weir(["0 0 0 0", flows], [fish, town, scour, pool]), 500, [4, 4], broken: [0])[1]
    == "[4, 6] 500, fish by gates 200, town by fish 50, scour by fish 1, pool by fish 0"
}

test "a gate crosses as fast as it may, while another is still gaining water" {
  source = weir([dry, "0 0 0 0 0 0 80", "10 20 30"], [pool, scour], ["opens 3 closes 1"; 2])
  expect steps(source, 110, [0, 0, 0], broken: [0])[..3] == [
    "[0, 3, 1] 10, pool by gates 100, scour by pool 2",
    "[0, 6, 2] 20, pool by gates 90, scour by pool 5",
    "[0, 7, 3] 110, scour by pool 6",
  ]
}

test "a clause that gives way still keeps the pairs that it can" {
  source = weir([dry, dry, "0 0 0 0"], [pool, "scour\n  neighbors A B C differ by at most 1"])
  expect steps(source, 80, [0, 2, 1], broken: [0])[0]
    == "[0, 3, 2] 0, pool by gates 80, scour by pool 2"
}

test "two neighbor clauses that pull a gate opposite ways both give way" {
  (left, right) =
    ("left\n  neighbors A B differ by at most 0", "right\n  neighbors B C differ by at most 0")
  source = weir(["4", "0 0 0 0 0 0 0 6", "0 2 2 2 2"], [pool, left, right])
  expect steps(source, 12, [1, 5, 5], broken: [2])[..3] == [
    "[1, 6, 5] 6, pool by gates 6, left by pool 5, right by pool 1",
    "[1, 7, 5] 6, pool by gates 6, left by pool 6, right by pool 2",
    "[1, 8, 5] 12, left by pool 7, right by pool 3",
  ]
}

test "of crossings that end as well, the one that misses a neighbor clause least wins" {
  // Closing B would end at 32, which is nearer the pool's aim than the 28 of closing C and D.
  clauses = [
    "town\n  release at most 35",
    pool,
    "twins\n  neighbors C D differ by at most 0",
    "scour\n  neighbors D C B A differ by at most 0",
  ]

  flat = "8 8 8 8 8 8"
  expect steps(weir([flat, "8 20 20 32 32", flat, flat], clauses), 47, [6, 3, 3, 3], broken: [0])[0]
    == "[6, 3, 2, 2] 44, town by gates 9, pool by town 3, scour by town 3"
}

test "a crossing isn't given up halfway for a release that misses the bands by as much" {
  // Opening C would miss the pool by 50 on the other side, which both lower clauses would prefer.
  clauses = [pool, "scour\n  neighbors A B C differ by at most 0", "fish\n  release at least 40"]
  source = weir([dry, "0 0 0 0 0 0 50", "100"], clauses, ["opens 2 closes 1"; 2])
  expect steps(source, 50, [0, 0, 0], broken: [0])[..4] == [
    "[0, 2, 0] 0, pool by gates 50, scour by pool 2, fish by scour 40",
    "[0, 4, 0] 0, pool by gates 50, scour by pool 4, fish by pool 40",
    "[0, 6, 0] 0, pool by gates 50, scour by pool 6, fish by pool 40",
    "[0, 7, 0] 50, scour by pool 7",
  ]
}

test "a neighbor clause isn't put down to a limit that's only served along the way" {
  tables = ["100 200 400", "0 100 100 100 100", "100 100 200 200"]
  (limit, row) = ("town\n  release at most 200", "scour\n  neighbors C B A differ by at most 0")
  expect steps(weir(tables, [pool, limit, row]), 100, [0, 5, 4])[0]
    == "[0, 4, 3] 300, pool by gates 200, town by gates 100, scour by pool 4"
  expect steps(weir(tables, [pool, row]), 100, [0, 5, 4])[0]
    == "[0, 4, 3] 300, pool by gates 200, scour by pool 4"
}

test "nor to one that only makes a higher neighbor clause give way too" {
  // The pool needs B or D to cross, and so has scour give way, as the lower. The fish need both.
  tables = ["0", "0 100 100 100 300 300", "300", "0 0 0 200"]
  (loose, fish) = ("{pool}\n  tolerance 100", "fish\n  release at least 700")
  neighbors = [
    "bank\n  neighbors C D differ by at most 2",
    "scour\n  neighbors A B differ by at most 0",
  ]
  expect steps(weir(tables, [loose, fish] + neighbors), 700, [1, 3, 1, 0])[0]
    == "[1, 4, 1, 1] 400, pool by gates 200, fish by gates 300, scour by pool 3"
  expect steps(weir(tables, [loose] + neighbors), 700, [1, 3, 1, 0])[0]
    == "[1, 4, 1, 1] 400, pool by gates 200, scour by pool 3"
}

test "nothing gives way if a crossing from the best pattern keeps it and ends as well" {
  ordered = "scour\n  neighbors B A open in order"
  source = weir(["100 300 500 500 600", "0 200 400 500 600"], [pool, ordered])
  expect steps(source, 770, [3, 2]) == [
    "[2, 3] 700, pool by gates 70",
    "[2, 4] 800, pool by gates 30",
    "[2, 4] 800, pool by gates 30",
  ]
}

const level = "scour\n  neighbors A B differ by at most 0"

test "that's also so if the best pattern still misses the clause" {
  expect steps(weir(["200 300 400", "100 200 200 400 400 500"], [pool, level]), 500, [0, 4])
    == ["[1, 3] 400, pool by gates 100, scour by gates 2", "[2, 2] 500", "[2, 2] 500"]

  // The gates could settle at (2, 2), but the crossing is no worse for scour than (3, 2) is.
  source = weir(["100 200 200 200 200 300 300", "0 200"], [pool, level])
  expect steps(source, 300, [4, 1]) == [
    "[3, 2] 400, pool by gates 100, scour by gates 1",
    "[2, 2] 400, pool by gates 100",
    "[1, 2] 300, scour by pool 1",
    "[1, 2] 300, scour by pool 1",
  ]
}

test "a clause that holds up one crossing doesn't give way if another only needs a lower one to" {
  // Scour holds up B, which would otherwise be the one to cross.
  tables = ["100 200 400", "0 100 100 100 100", "100 100 200 200", "200 200 200 200", "0 0 0 0"]
  neighbors = [
    "scour\n  neighbors C B A differ by at most 0",
    "bank\n  neighbors D E differ by at most 0",
  ]
  expect steps(weir(tables, [pool] + neighbors), 300, [0, 5, 4, 4, 4], broken: [0, 4])[0]
    == "[0, 4, 4, 3, 4] 500, pool by gates 200, scour by gates 4, bank by pool 1"
}

// From (1, 2, 8), A or B could close to 500 at once, which misses an aim of 600 by as much as 700
// does. Only C can get there.
const tied = ["200", "200 400", "100 100 100 100 100 100 100 100"]
const high_town = "town\n  release at most 650"
const twins = "scour\n  neighbors B C differ by at most 0"

// Gives the steps in which C closes from 7 down to `last` while the release stays at 700.
fn closing_to(last: Int, named: Str) -> List<Text> {
  List.filled_by(8 - last, step => "[1, 2, {7 - step}] 700, pool by gates 100, {named}")
}

test "a crossing that a lower limit has waited for is finished" {
  expect steps(weir(tied, [pool, twins, high_town]), 600, [1, 2, 8]) == [
    "[1, 2, 7] 700, pool by gates 100, scour by gates 5, town by pool 50",
    "[1, 2, 6] 700, pool by gates 100, scour by gates 4, town by pool 50",
    "[1, 2, 5] 700, pool by gates 100, scour by gates 3, town by pool 50",
    "[1, 2, 4] 700, pool by gates 100, scour by gates 2, town by pool 50",
    "[1, 2, 3] 700, pool by gates 100, scour by gates 1, town by pool 50",
    "[1, 2, 2] 700, pool by gates 100, town by pool 50",
    "[1, 2, 1] 700, pool by gates 100, scour by pool 1, town by pool 50",
    "[1, 2, 0] 600, scour by pool 2",
    "[1, 2, 0] 600, scour by pool 2",
  ]
}

test "a lower limit waits for a crossing even if no neighbor clause gives way" {
  expect steps(weir(tied, [pool, high_town]), 600, [1, 2, 8])
    == closing_to(1, "town by pool 50") + ["[1, 2, 0] 600", "[1, 2, 0] 600"]
}

test "but not if the best pattern is better for the clause that would be served" {
  expect steps(weir(tied, [pool, high_town]), 599, [1, 2, 8])
    == ["[1, 1, 8] 500, pool by gates 99", "[1, 1, 8] 500, pool by gates 99"]
}

test "a neighbor clause waits too, though the crossing makes it no worse" {
  expect steps(weir(tied, [pool, level]), 600, [1, 2, 8])
    == closing_to(1, "scour by pool 1")
      + ["[1, 2, 0] 600, scour by pool 1", "[1, 2, 0] 600, scour by pool 1"]
}

test "a crossing that a neighbor clause has given way to is finished" {
  source = weir([tied[0], "100 400 600", tied[2]], [pool, twins, high_town])
  expect steps(source, 600, [1, 2, 8]).last() == some("[1, 2, 0] 600, scour by pool 2")
}

test "no limit waits if a crossing from the best pattern keeps it and ends as well" {
  source = weir(tied + ["0 0 0 100"], [pool, high_town])
  expect steps(source, 600, [1, 2, 8, 0]) == [
    "[1, 1, 8, 1] 500, pool by gates 100",
    "[1, 1, 8, 2] 500, pool by gates 100",
    "[1, 1, 8, 3] 500, pool by gates 100",
    "[1, 1, 8, 4] 600",
    "[1, 1, 8, 4] 600",
  ]
}

test "it does wait if that crossing ends worse, or breaks it at the end" {
  (flows, most) = each(("0 0 0 50", 650), ("0 0 0 100", 550))
  source = weir(tied + [flows], [pool, "town\n  release at most {most}"])
  expect steps(source, 600, [1, 2, 8, 0])[0]
    == "[1, 2, 7, 0] 700, pool by gates 100, town by pool {700 - most}"
}

test "nothing waits if a crossing from the best pattern ends better, even one that breaks it" {
  // Closing C would end at 620.
  tables = ["200", "220 420", "80 80 80 80", "0 0 0 100"]
  expect steps(weir(tables, [pool, "town\n  release at most 550"]), 600, [1, 2, 4, 0])[2..] == [
    "[1, 1, 4, 3] 500, pool by gates 100, town by pool 0",
    "[1, 1, 4, 4] 600, town by pool 50",
    "[1, 1, 4, 4] 600, town by pool 50",
  ]
}

test "a wait is put down to the highest clause that the best pattern's crossing would fail" {
  // From the best pattern, (2, 3), a crossing that keeps scour ends at 300 and B's last flow.
  (last_flow, served) = each((420, "fish"), (460, "pool"))
  clauses = [
    "town\n  release at most 800",
    "fish\n  release at least 750",
    pool,
    "scour\n  neighbors B A open in order",
  ]

  source = weir(["100 300 500 500 600", "0 200 400 {last_flow}"], clauses)
  expect steps(source, 800, [3, 2])[0]
    == "[4, 2] 700, fish by town 50, pool by gates 100, scour by {served} 2"
}

test "a clause that's already missed gives way if the gates could have settled nearer" {
  expect steps(weir(["0 0 200 200 300", "0 0 0"], [pool, level]), 300, [3, 0]) == [
    "[4, 1] 200, pool by gates 100, scour by pool 3",
    "[5, 2] 300, scour by pool 3",
    "[5, 3] 300, scour by pool 2",
    "[5, 3] 300, scour by pool 2",
  ]
}
