import ./src/calendar { Date }
import ./src/gate { GateState }
import ./tests/weir { pool, states, step, target_and_outcome, weir, weir_reading }

const altwasser: [u8] = embed "examples/altwasser.rules"

const january = Date { month: 1, day: 8 }
const july = Date { month: 7, day: 1 }

// Decides one step at Altwasser. The head is 8 m, so flows can be read off the tables.
fn at_altwasser(
  date: Date,
  upstream: Int,
  inflow: Int,
  gates: [GateState],
  added: Str = "",
) -> Text {
  agreement = Agreement.compile(concat([altwasser, added]))
  reading = Reading { date, upstream, downstream: upstream - 8000, inflow, gates }
  target_and_outcome(agreement, agreement.decide(reading))
}

test "gates that are within the tolerance rest, and the gap is still reported" {
  expect at_altwasser(january, 151_000, 2300, states([2; 6]))
    == "2300 by 6.2, gap 42: [2, 2, 2, 2, 2, 2] 2342"
}

test "the middle of the river opens first" {
  expect at_altwasser(january, 151_000, 2500, states([2; 6]))
    == "2500 by 6.2, gap 54: [2, 2, 3, 2, 2, 2] 2554"
}

test "the same water gets another target in another season" {
  expect at_altwasser(Date { month: 3, day: 10 }, 151_000, 2300, states([2; 6]))
    == "2700 by 6.1, gap 66: [2, 3, 3, 2, 2, 2] 2766"
}

test "slow gates leave a gap" {
  expect at_altwasser(january, 151_000, 5000, states([2; 6]))
    == "5000 by 6.2, gap -1544: [3, 3, 3, 3, 3, 3] 3456, 6.2 by gates 1444"
}

test "a downstream limit overrides a band, and isn't passed to get nearer the target" {
  // Staying put would release 4536.
  expect at_altwasser(july, 151_600, 6000, states([4; 6]))
    == "4500 by 4.2, gap -21: [3, 4, 5, 4, 4, 3] 4479, 6.2 by 4.2 1721"
}

test "the dikes override the town, even before the gates get there" {
  expect at_altwasser(january, 152_500, 7000, states([4; 6]))
    == "7200 by 2.1, gap -1618: [5, 5, 5, 5, 5, 5] 5582, 2.1 by gates 1618, 4.1 by 2.1 0, 6.2 by gates 1618"
}

test "a broken gate holds its neighbors back until a higher clause needs them" {
  gates = states([0, 2, 4, 6, 6, 6], broken: [0])
  expect at_altwasser(january, 151_000, 5000, gates)
    == "5000 by 6.2, gap -393: [0, 2, 4, 6, 6, 6] 4607, 6.2 by 5.2 293"
  expect at_altwasser(january, 152_500, 5303, gates)
    == "5603 by 6.2, gap -99: [0, 3, 5, 7, 7, 7] 5504, 5.1 by 2.1 1"
}

const flood_bands = """
  clause 6.0
    priority 65
    when inflow >= 3000
    release 80% of inflow
    tolerance 300
  """

test "bands for floods replace the everyday ones, which are still named" {
  expect at_altwasser(january, 151_000, 5000, states([3, 3, 4, 4, 3, 3]), flood_bands)
    == "4000 by 6.0, gap -132: [3, 3, 4, 4, 3, 3] 3868, 6.2 by 6.0 1032"
}

test "a lower limit still moves the target within the flood bands' tolerance" {
  added = "{flood_bands}\nclause 7\n  priority 90\n  release at most 3900"
  expect at_altwasser(january, 151_000, 5000, states([3, 3, 4, 4, 3, 3]), added)
    == "3900 by 7, gap -32: [3, 3, 4, 4, 3, 3] 3868, 6.2 by 6.0 1032"
}

test "an impossible reading is refused" {
  agreement = Agreement.compile(altwasser)
  gates = states([2; 6])
  good = Reading { date: july, upstream: 151_000, downstream: 143_000, inflow: 2000, gates }
  expect agreement.decide(Reading { ..good, date: Date { month: 6, day: 31 } }) fails :no_such_date
  expect agreement.decide(Reading { ..good, upstream: Int.max_value() }) fails :level_out_of_range
  expect agreement.decide(Reading { ..good, downstream: Int.min_value() }) fails :level_out_of_range
  expect agreement.decide(Reading { ..good, inflow: -1 }) fails :inflow_out_of_range
  expect agreement.decide(Reading { ..good, gates: gates[1..] }) fails :wrong_gate_count
  expect agreement.decide(Reading { ..good, upstream: 157_001 }) fails :outside_capacity_table(0)

  off_the_end = states([2, 2, 2, each(-1, 11), 2, 2])
  expect agreement.decide(Reading { ..good, gates: off_the_end }) fails :no_such_notch(3)
}

// C's table ends a meter lower than the others' does.
const mill = """
  barrier Mill
  step 5 minutes
  season year from Jan 1
  capacity tall by upstream
    at 0 flows 0 0
    at 3 flows 30 60
  capacity short by upstream
    at 0 flows 0 0
    at 2 flows 20 40
  gate A capacity tall opens 2 closes 2
  gate B capacity tall opens 2 closes 2
  gate C capacity short opens 2 closes 2
  gate D capacity tall opens 2 closes 2
  clause pool
    priority 2
    release inflow
  """

test "a reading that's off one table is refused in the name of a gate that uses it" {
  gates = states([0; 4])
  reading = Reading { date: july, upstream: 2001, downstream: 0, inflow: 0, gates }
  expect Agreement.compile(mill).decide(reading) fails :outside_capacity_table(2)
}

test "a reading that's off a table is refused, even if its gate is broken and shut" {
  source = """
    barrier Weir
    step 15 minutes
    season year from Jan 1
    capacity high by upstream
      at 2.00 flows 100
    capacity low by upstream
      at 1.00 flows 100
    gate A capacity high opens 1 closes 1
    gate B capacity low opens 1 closes 1
    clause pool
      priority 1
      release inflow
    """

  gates = states([1, 0], broken: [1])
  expect Agreement.compile(source).decide(weir_reading(100, gates)) fails :outside_capacity_table(1)
}

test "a when on a clause's first line is its title, and a when that can't hold is accepted" {
  clauses = [
    "town when inflow > 900; release at most 100",
    "shut; when inflow < 0; release at most 0",
    pool,
  ]

  source = weir(["100 200"], clauses)
  expect Agreement.compile(source).outline().clauses[0].title == "when inflow > 900"
  expect step(source, 200, [1]) == "100 by town, gap 0: [1] 100, pool by town 100"
}

test "of two pairs that can't both be kept, the one that's written first is" {
  // B can be level with A or with C, which are both broken.
  (rows, notch_of_b) = each(("A B C;C D", 0), ("C B A;C D", 1), ("A B;B C D", 0), ("B C D;A B", 1))
  lines = rows.split(';').map(row => "\n  neighbors {row} differ by at most 0").join("")
  agreement = Agreement.compile("{mill}\nclause level\n  priority 1{lines}")
  gates = states([0, 2, 1, 1], broken: [0, 2])
  reading = Reading { date: july, upstream: 1000, downstream: 0, inflow: 0, gates }
  expect agreement.decide(reading).openings == [0, notch_of_b, 1, 1]
}

test "the largest numbers don't overflow" {
  source = """
    barrier Vast
    step 1000000 minutes
    season year from Feb 29
    capacity vast by head
      at -10000 flows 0
      at 10000 flows 1000000
    gate G capacity vast opens 1000000 closes 1000000
    clause 1
      priority 1000000
      release 1000000% of inflow + 1000000
      tolerance 1000000
    """

  gates = states([0])
  reading = Reading { date: january, upstream: 10_000_000, downstream: 0, inflow: 1_000_000, gates }
  decision = Agreement.compile(source).decide(reading)
  expect (decision.target, decision.release, decision.gap)
    == (10_001_000_000, 1_000_000, -10_000_000_000)
}

const slips = ["", "0", "-1", "1000000", "%", "G1", "open", "inflow", "\n", "\n ", "#"]

test "a slip in an agreement is refused, or else its broken gate still stays" (place: u16) {
  var words = altwasser.utf8_lossy().split(' ').map(word => "{word}")
  words[Int(place) % words.size] = each(slips)
  agreement = Agreement.compile(words.join(" ")) catch _ { return }

  gates = states([0, 9, 2, 10, 0, 5], broken: [1])
  reading = Reading { date: july, upstream: 152_600, downstream: 145_000, inflow: 3000, gates }
  expect agreement.decide(reading).openings[1] == 9
}
