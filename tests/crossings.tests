// Examples of crossings, step by step in steady water. They show gates crossing at no cost,
// neighbor clauses giving way, and lower limits and neighbor clauses waiting.

import ./weir { pool, steps, weir, with_clauses }

const town = "town; release at most 450"
const scour = "scour; neighbors A B differ by at most 1"

// At 2 m, a flap is dry up to notch 2, and clear of the water from notch 4.
const flaps = """
  barrier Flaps
  step 5 minutes
  season year from Jan 1
  capacity flap by upstream
    at 2 flows 0 0 30 80 80 80 80
    at 4 flows 70 140 210 280 350 420 490
  gate A capacity flap opens 1 closes 2
  gate B capacity flap opens 1 closes 2
  """

test "gates cross notches that pass the same flow, to get to those that help" {
  expect steps(with_clauses(flaps, [pool]), 160, [0, 0]) == [
    "[1, 1] 0, pool by gates 160",
    "[2, 2] 0, pool by gates 160",
    "[3, 3] 60, pool by gates 100",
    "[4, 4] 160",
    "[4, 4] 160",
  ]
  expect steps(with_clauses(flaps, [pool]), 60, [7, 7])
    == ["[5, 5] 160, pool by gates 100", "[3, 3] 60", "[3, 3] 60"]
}

test "gates rest on a run while no clause wants another flow, or none is ahead" {
  expect steps(with_clauses(flaps, ["{pool}; tolerance 20"]), 20, [0, 0]) == ["[0, 0] 0"]
  expect steps(with_clauses(flaps, [pool]), 900, [4, 5]) == ["[4, 5] 160, pool by gates 740"]
}

test "a dry gate goes along with its neighbor, as far as a rule needs it to" {
  high = "capacity high by upstream\n  at 3 flows 0 0 0 0\ngate C capacity high opens 1 closes 1"
  source = with_clauses("{flaps}\n{high}", [pool, "scour; neighbors B C differ by at most 1"])
  expect steps(source, 160, [0, 0, 0]) == [
    "[1, 1, 0] 0, pool by gates 160",
    "[2, 2, 1] 0, pool by gates 160",
    "[3, 3, 2] 60, pool by gates 100",
    "[4, 4, 3] 160",
    "[4, 4, 3] 160",
  ]
}

test "a lower neighbor rule doesn't tie a gate to a broken one for good" {
  expect steps(with_clauses(flaps, [pool, scour]), 160, [0, 0], broken: [0]) == [
    "[0, 1] 0, pool by gates 160",
    "[0, 2] 0, pool by gates 160, scour by pool 1",
    "[0, 3] 30, pool by gates 130, scour by pool 2",
    "[0, 4] 80, pool by gates 80, scour by pool 3",
    "[0, 4] 80, pool by gates 80, scour by pool 3",
  ]
}

const lifted = "100 200 300 300 300 300"

test "a jammed gate doesn't keep its neighbor from closing for a higher limit" {
  expect steps(weir([lifted; 2], [town, scour, pool]), 400, [6, 6], broken: [0]) == [
    "[6, 5] 600, town by gates 150, pool by gates 200",
    "[6, 4] 600, town by gates 150, scour by town 1, pool by gates 200",
    "[6, 3] 600, town by gates 150, scour by town 2, pool by gates 200",
    "[6, 2] 500, town by gates 50, scour by town 3, pool by gates 100",
    "[6, 1] 400, scour by town 4",
    "[6, 1] 400, scour by town 4",
  ]
}

test "a jammed gate keeps its neighbor from closing if the neighbor clause outranks the limit" {
  expect steps(weir([lifted; 2], [scour, town, pool]), 400, [6, 6], broken: [0]) == [
    "[6, 5] 600, town by gates 150, pool by gates 200",
    "[6, 5] 600, town by gates 150, pool by gates 200",
  ]
}

test "a short gate doesn't keep its neighbor from opening for higher level bands" {
  expect steps(weir(["50", "0 0 0 80 160"], [pool, scour]), 130, [0, 0]) == [
    "[1, 1] 50, pool by gates 80",
    "[1, 2] 50, pool by gates 80",
    "[1, 3] 50, pool by gates 80, scour by pool 1",
    "[1, 4] 130, scour by pool 2",
    "[1, 4] 130, scour by pool 2",
  ]
}

test "nothing gives way if the flow ahead wouldn't help" {
  expect steps(weir(["50", "0 0 0 80 160"], [pool, scour]), 60, [0, 0])
    == ["[1, 1] 50, pool by gates 10", "[1, 2] 50, pool by gates 10", "[1, 2] 50, pool by gates 10"]
}

test "any gain makes a crossing worthwhile, however much it costs a lower neighbor clause" {
  expect steps(weir(["1000 1000 1000 1000 1000 1001", "1000"], [pool, scour]), 3000, [1, 1]) == [
    "[2, 1] 2000, pool by gates 1000",
    "[3, 1] 2000, pool by gates 1000, scour by pool 1",
    "[4, 1] 2000, pool by gates 1000, scour by pool 2",
    "[5, 1] 2000, pool by gates 1000, scour by pool 3",
    "[6, 1] 2001, pool by gates 999, scour by pool 4",
    "[6, 1] 2001, pool by gates 999, scour by pool 4",
  ]
}

test "a crossing looks only one step past its runs" {
  tables = ["200 200 200 200 200 400", "100 200 200 200"]
  source = weir(tables, [pool, "scour; neighbors A B open in order"])

  // A crossing that kept scour would end at (1, 1) with 300, which is a step short of (1, 0).
  expect steps(source, 200, [3, 4]) == [
    "[2, 3] 400, pool by gates 200, scour by pool 1",
    "[1, 2] 400, pool by gates 200, scour by pool 1",
    "[0, 2] 200, scour by pool 2",
    "[0, 2] 200, scour by pool 2",
  ]
  expect steps(source, 200, [3, 3]) == [
    "[2, 2] 400, pool by gates 200",
    "[1, 1] 300, pool by gates 100",
    "[1, 0] 200",
    "[1, 0] 200",
  ]
}

const dry = "0 0 0 80"

test "nothing gives way if another gate is enough" {
  expect steps(weir([dry; 3], [pool, scour]), 80, [0, 0, 0], broken: [0]) == [
    "[0, 1, 1] 0, pool by gates 80",
    "[0, 1, 2] 0, pool by gates 80",
    "[0, 1, 3] 0, pool by gates 80",
    "[0, 1, 4] 80",
    "[0, 1, 4] 80",
  ]
}

test "gates that are both needed cross together" {
  expect steps(weir([dry; 3], [pool, scour]), 160, [0, 0, 0], broken: [0]) == [
    "[0, 1, 1] 0, pool by gates 160",
    "[0, 2, 2] 0, pool by gates 160, scour by pool 1",
    "[0, 3, 3] 0, pool by gates 160, scour by pool 2",
    "[0, 4, 4] 160, scour by pool 3",
    "[0, 4, 4] 160, scour by pool 3",
  ]
}

test "a neighbor clause counts again once no crossing needs it to give way" {
  expect steps(weir([dry; 3], [pool, scour]), 0, [0, 3, 3], broken: [0])
    == ["[0, 2, 3] 0, scour by gates 1", "[0, 1, 3] 0", "[0, 1, 3] 0"]
}

const bank = "bank; neighbors C D differ by at most 1"

test "nothing gives way to a crossing that's only sooner" {
  source = weir([dry, "0 0 80", "0 0 0 0 0 80"], [pool, scour])
  expect steps(source, 80, [0, 1, 1], broken: [0])[3..]
    == ["[0, 1, 5] 0, pool by gates 80", "[0, 1, 6] 80", "[0, 1, 6] 80"]
}

test "if either of two neighbor clauses would do, the lower gives way" {
  expect steps(weir([dry; 4], [pool, scour, bank]), 80, [0, 1, 1, 0], broken: [0, 3])[0]
    == "[0, 1, 2, 0] 0, pool by gates 80, bank by pool 1"
  expect steps(weir([dry; 4], [pool, bank, scour]), 80, [0, 1, 1, 0], broken: [0, 3])[0]
    == "[0, 2, 1, 0] 0, pool by gates 80, scour by pool 1"
}

test "each neighbor clause is put down to the highest clause that needs it to give way" {
  source = weir([dry, "0 0 0 40", dry, dry], ["fish; release at least 50", pool, scour, bank])
  expect steps(source, 120, [0, 1, 1, 0], broken: [0, 3])[0]
    == "[0, 2, 2, 0] 0, fish by gates 50, pool by gates 120, scour by pool 1, bank by fish 1"
}

test "nothing gives way to a crossing that would break a higher limit" {
  expect steps(weir([dry, "0 0 0 500"], [town, pool, scour]), 400, [0, 1], broken: [0])
    == ["[0, 1] 0, pool by gates 400"]
}

test "if crossings pull opposite ways, the higher clause's wins" {
  (flows, fish) = ("200 500 500 500 500 500 800", "fish; release at least 700")
  expect steps(weir(["0 0 0 0", flows], [town, fish, scour, pool]), 500, [4, 4], broken: [0])[1]
    == "[4, 2] 500, town by gates 50, fish by town 200, scour by town 1, pool by town 0"
  expect steps(weir(["0 0 0 0", flows], [fish, town, scour, pool]), 500, [4, 4], broken: [0])[1]
    == "[4, 6] 500, fish by gates 200, town by fish 50, scour by fish 1, pool by fish 0"
}

test "a gate crosses as fast as it may, while another is still gaining water" {
  source = weir([dry, "0 0 0 0 0 0 80", "10 20 30"], [pool, scour], ["opens 3 closes 1"; 2])
  expect steps(source, 110, [0, 0, 0], broken: [0])[..3] == [
    "[0, 3, 1] 10, pool by gates 100, scour by pool 2",
    "[0, 6, 2] 20, pool by gates 90, scour by pool 5",
    "[0, 7, 3] 110, scour by pool 6",
  ]
}

test "a clause that gives way still keeps the pairs that it can" {
  source = weir([dry, dry, "0 0 0 0"], [pool, "scour; neighbors A B C differ by at most 1"])
  expect steps(source, 80, [0, 2, 1], broken: [0])[0]
    == "[0, 3, 2] 0, pool by gates 80, scour by pool 2"
}

test "two neighbor clauses that pull a gate opposite ways both give way" {
  (left, right) =
    ("left; neighbors A B differ by at most 0", "right; neighbors B C differ by at most 0")
  source = weir(["4", "0 0 0 0 0 0 0 6", "0 2 2 2 2"], [pool, left, right])
  expect steps(source, 12, [1, 5, 5], broken: [2])[..3] == [
    "[1, 6, 5] 6, pool by gates 6, left by pool 5, right by pool 1",
    "[1, 7, 5] 6, pool by gates 6, left by pool 6, right by pool 2",
    "[1, 8, 5] 12, left by pool 7, right by pool 3",
  ]
}

test "of crossings that end as well, the one that misses a neighbor clause least wins" {
  // Closing B would end at 32, which is nearer the pool's aim than the 28 of closing C and D.
  clauses = [
    "town; release at most 35",
    pool,
    "twins; neighbors C D differ by at most 0",
    "scour; neighbors D C B A differ by at most 0",
  ]

  flat = "8 8 8 8 8 8"
  expect steps(weir([flat, "8 20 20 32 32", flat, flat], clauses), 47, [6, 3, 3, 3], broken: [0])[0]
    == "[6, 3, 2, 2] 44, town by gates 9, pool by town 3, scour by town 3"
}

test "a crossing isn't given up halfway for a release that misses the bands by as much" {
  // Opening C would miss the pool by 50 on the other side, which both lower clauses would prefer.
  clauses = [pool, "scour; neighbors A B C differ by at most 0", "fish; release at least 40"]
  source = weir([dry, "0 0 0 0 0 0 50", "100"], clauses, ["opens 2 closes 1"; 2])
  expect steps(source, 50, [0, 0, 0], broken: [0])[..4] == [
    "[0, 2, 0] 0, pool by gates 50, scour by pool 2, fish by scour 40",
    "[0, 4, 0] 0, pool by gates 50, scour by pool 4, fish by pool 40",
    "[0, 6, 0] 0, pool by gates 50, scour by pool 6, fish by pool 40",
    "[0, 7, 0] 50, scour by pool 7",
  ]
}

test "a neighbor clause isn't put down to a limit that's only served along the way" {
  tables = ["100 200 400", "0 100 100 100 100", "100 100 200 200"]
  (limit, row) = ("town; release at most 200", "scour; neighbors C B A differ by at most 0")
  expect steps(weir(tables, [pool, limit, row]), 100, [0, 5, 4])[0]
    == "[0, 4, 3] 300, pool by gates 200, town by gates 100, scour by pool 4"
  expect steps(weir(tables, [pool, row]), 100, [0, 5, 4])[0]
    == "[0, 4, 3] 300, pool by gates 200, scour by pool 4"
}

test "a neighbor clause isn't put down to a limit that only makes a higher one give way too" {
  // The pool needs B or D to cross, and so has scour give way, as the lower. The fish need both.
  tables = ["0", "0 100 100 100 300 300", "300", "0 0 0 200"]
  (loose, fish) = ("{pool}; tolerance 100", "fish; release at least 700")
  neighbors = [
    "bank; neighbors C D differ by at most 2",
    "scour; neighbors A B differ by at most 0",
  ]
  expect steps(weir(tables, [loose, fish] + neighbors), 700, [1, 3, 1, 0])[0]
    == "[1, 4, 1, 1] 400, pool by gates 200, fish by gates 300, scour by pool 3"
  expect steps(weir(tables, [loose] + neighbors), 700, [1, 3, 1, 0])[0]
    == "[1, 4, 1, 1] 400, pool by gates 200, scour by pool 3"
}

test "no neighbor clause waits if a crossing from the best pattern keeps it and ends as well" {
  ordered = "scour; neighbors B A open in order"
  source = weir(["100 300 500 500 600", "0 200 400 500 600"], [pool, ordered])
  expect steps(source, 770, [3, 2]) == [
    "[2, 3] 700, pool by gates 70",
    "[2, 4] 800, pool by gates 30",
    "[2, 4] 800, pool by gates 30",
  ]
}

const level = "scour; neighbors A B differ by at most 0"

test "the gates take a best pattern that misses a neighbor clause, if its crossing ends as well" {
  expect steps(weir(["200 300 400", "100 200 200 400 400 500"], [pool, level]), 500, [0, 4])
    == ["[1, 3] 400, pool by gates 100, scour by gates 2", "[2, 2] 500", "[2, 2] 500"]

  // The gates could settle at (2, 2), but the crossing is no worse for scour than (3, 2) is.
  source = weir(["100 200 200 200 200 300 300", "0 200"], [pool, level])
  expect steps(source, 300, [4, 1]) == [
    "[3, 2] 400, pool by gates 100, scour by gates 1",
    "[2, 2] 400, pool by gates 100",
    "[1, 2] 300, scour by pool 1",
    "[1, 2] 300, scour by pool 1",
  ]
}

test "a clause that holds up one crossing doesn't give way if another only needs a lower one to" {
  // Scour holds up B, which would otherwise be the one to cross.
  tables = ["100 200 400", "0 100 100 100 100", "100 100 200 200", "200 200 200 200", "0 0 0 0"]
  neighbors = [
    "scour; neighbors C B A differ by at most 0",
    "bank; neighbors D E differ by at most 0",
  ]
  expect steps(weir(tables, [pool] + neighbors), 300, [0, 5, 4, 4, 4], broken: [0, 4])[0]
    == "[0, 4, 4, 3, 4] 500, pool by gates 200, scour by gates 4, bank by pool 1"
}

// From (1, 2, 8), A or B could close to 500 at once, which misses an aim of 600 by as much as 700
// does. Only C can get there.
const tied = ["200", "200 400", "100 100 100 100 100 100 100 100"]
const high_town = "town; release at most 650"
const twins = "scour; neighbors B C differ by at most 0"

// Gives the steps in which C closes from 7 down to `last` while the release stays at 700.
fn closing_to(last: Int, named: Str) -> List<Text> {
  List.filled_by(8 - last, step => "[1, 2, {7 - step}] 700, pool by gates 100, {named}")
}

test "a crossing that a lower limit has waited for is finished" {
  expect steps(weir(tied, [pool, twins, high_town]), 600, [1, 2, 8]) == [
    "[1, 2, 7] 700, pool by gates 100, scour by gates 5, town by pool 50",
    "[1, 2, 6] 700, pool by gates 100, scour by gates 4, town by pool 50",
    "[1, 2, 5] 700, pool by gates 100, scour by gates 3, town by pool 50",
    "[1, 2, 4] 700, pool by gates 100, scour by gates 2, town by pool 50",
    "[1, 2, 3] 700, pool by gates 100, scour by gates 1, town by pool 50",
    "[1, 2, 2] 700, pool by gates 100, town by pool 50",
    "[1, 2, 1] 700, pool by gates 100, scour by pool 1, town by pool 50",
    "[1, 2, 0] 600, scour by pool 2",
    "[1, 2, 0] 600, scour by pool 2",
  ]
}

test "a lower limit waits for a crossing even if no neighbor clause gives way" {
  expect steps(weir(tied, [pool, high_town]), 600, [1, 2, 8])
    == closing_to(1, "town by pool 50") + ["[1, 2, 0] 600", "[1, 2, 0] 600"]
}

test "no limit waits if the best pattern is better for the clause that would be served" {
  expect steps(weir(tied, [pool, high_town]), 599, [1, 2, 8])
    == ["[1, 1, 8] 500, pool by gates 99", "[1, 1, 8] 500, pool by gates 99"]
}

test "a lower neighbor clause waits for a crossing, even one that makes it no worse" {
  expect steps(weir(tied, [pool, level]), 600, [1, 2, 8])
    == closing_to(1, "scour by pool 1")
      + ["[1, 2, 0] 600, scour by pool 1", "[1, 2, 0] 600, scour by pool 1"]
}

test "a crossing that a neighbor clause has given way to is finished" {
  source = weir([tied[0], "100 400 600", tied[2]], [pool, twins, high_town])
  expect steps(source, 600, [1, 2, 8]).last() == some("[1, 2, 0] 600, scour by pool 2")
}

test "no limit waits if a crossing from the best pattern keeps it and ends as well" {
  source = weir(tied + ["0 0 0 100"], [pool, high_town])
  expect steps(source, 600, [1, 2, 8, 0]) == [
    "[1, 1, 8, 1] 500, pool by gates 100",
    "[1, 1, 8, 2] 500, pool by gates 100",
    "[1, 1, 8, 3] 500, pool by gates 100",
    "[1, 1, 8, 4] 600",
    "[1, 1, 8, 4] 600",
  ]
}

test "a limit waits if the best pattern's crossing ends worse, or breaks it at the end" {
  (flows, most) = each(("0 0 0 50", 650), ("0 0 0 100", 550))
  source = weir(tied + [flows], [pool, "town; release at most {most}"])
  expect steps(source, 600, [1, 2, 8, 0])[0]
    == "[1, 2, 7, 0] 700, pool by gates 100, town by pool {700 - most}"
}

test "no limit waits if the best pattern's crossing ends better, even one that breaks it" {
  // Closing C would end at 620.
  tables = ["200", "220 420", "80 80 80 80", "0 0 0 100"]
  expect steps(weir(tables, [pool, "town; release at most 550"]), 600, [1, 2, 4, 0])[2..] == [
    "[1, 1, 4, 3] 500, pool by gates 100, town by pool 0",
    "[1, 1, 4, 4] 600, town by pool 50",
    "[1, 1, 4, 4] 600, town by pool 50",
  ]
}

test "a wait is put down to the highest clause that the best pattern's crossing would fail" {
  // From the best pattern, (2, 3), a crossing that keeps scour ends at 300 and B's last flow.
  (last_flow, served) = each((420, "fish"), (460, "pool"))
  clauses = [
    "town; release at most 800",
    "fish; release at least 750",
    pool,
    "scour; neighbors B A open in order",
  ]

  source = weir(["100 300 500 500 600", "0 200 400 {last_flow}"], clauses)
  expect steps(source, 800, [3, 2])[0]
    == "[4, 2] 700, fish by town 50, pool by gates 100, scour by {served} 2"
}

test "a clause that's already missed gives way if the gates could have settled nearer" {
  expect steps(weir(["0 0 200 200 300", "0 0 0"], [pool, level]), 300, [3, 0]) == [
    "[4, 1] 200, pool by gates 100, scour by pool 3",
    "[5, 2] 300, scour by pool 3",
    "[5, 3] 300, scour by pool 2",
    "[5, 3] 300, scour by pool 2",
  ]
}
