// Examples of what a run remembers, step by step.

import /floodgate { Agreement }
import /src/calendar { Date }
import /src/clause { Standing }
import /src/decision { Decision, Override, Reading }
import /src/gate { GateState }
import /src/memory { Memory }
import ./weir { outcome, pool, states, weir, weir_reading, with_clauses }

const barrier = """
  barrier Weir
  step 15 minutes
  season wet from Jan 1
  season dry from Jul 1
  capacity flat by upstream
    at 0 flows 100 200 300 400 500 600
    at 9 flows 100 200 300 400 500 600
  gate G capacity flat opens 6 closes 6
  """

const dike = "dike; when upstream >= 3.00 until 2.80; release at least 500"
const held_dike = "{dike}; hold 40 minutes"
const two_bands = "pool; release 100; from 2.00 release 300 until 1.80"
const three_bands = "{two_bands}; from 3.00 release 500 until 2.70"

fn agreement_of(clauses: [Str]) -> Agreement { Agreement.compile(with_clauses(barrier, clauses)) }

const shut: List<GateState> = [GateState { opening: 0, is_broken: false }]

fn at(
  upstream: Int,
  downstream: Int = 0,
  inflow: Int = 300,
  month: Int = 1,
  day: Int = 8,
) -> Reading {
  Reading { date: Date { month, day }, upstream, downstream, inflow, gates: shut }
}

fn levels(upstream: [Int]) -> List<Reading> { upstream.map(level => at(level)) }

fn run(clauses: [Str], readings: [Reading]) -> List<Decision> {
  agreement = agreement_of(clauses)
  var memory = agreement.fresh_memory()
  readings.map(reading => agreement.decide_with(reading, edit memory))
}

fn targets(steps: [Decision]) -> List<Int> { steps.map(step => step.target) }

fn held(steps: [Decision]) -> Text { steps.map(step => "{step.held}").join(" ") }

test "a clause stays in force while its until value allows, and counts like any other" {
  steps = run([dike, pool], levels([2900, 3000, 2900, 2800, 2799, 2900]))
  expect targets(steps) == [300, 500, 500, 500, 300, 300] and held(steps) == "[] [] [0] [0] [] []"
  for step in steps[2..4] {
    expect step.governing == 0
      and step.overridden == [Override { clause: 1, by: :clause(0), miss: 200 }]
  }
}

test "each when line has its own until value, and one that fails ends them all" {
  meadow = "meadow; when upstream < 3.00 until 3.20; when downstream >= 1.00 until 0.80"
  readings = [at(2900, 1000), at(3100, 900), at(3200, 900), at(2900, 900), at(3100, 1000)]
  expect targets(run(["{meadow}; release at most 200", pool], readings))
    == [200, 200, 300, 300, 300]
}

test "a hold is rounded up to whole steps, and its count doesn't restart" {
  steps = run([held_dike, pool], levels([3000, 2000, 2000, 2000]))
  expect targets(steps) == [500, 500, 500, 300] and held(steps) == "[] [0] [0] []"

  again = run([held_dike, pool], levels([3000, 2000, 3000, 2000]))
  expect targets(again) == [500, 500, 500, 300] and held(again) == "[] [0] [] []"
}

test "after a hold, the until values still apply" {
  steps = run([held_dike, pool], levels([3000, 2000, 2000, 2900, 2000]))
  expect targets(steps) == [500, 500, 500, 500, 300]
}

test "a hold of whole steps gets no extra one" {
  (hold, count) = each(("1 minute", 1), ("15 minutes", 1), ("16 minutes", 2), ("45 minutes", 3))
  steps = run(["{dike}; hold {hold}", pool], levels([3000, 2000, 2000, 2000]))
  expect targets(steps).count(target => target == 500) == count
}

test "a clause that comes back into force has its whole hold again" {
  steps = run([held_dike, pool], levels([3000, 2000, 2000, 2000, 3000, 2000, 2000, 2000]))
  expect targets(steps) == [500, 500, 500, 300, 500, 500, 500, 300]
}

test "a hold ends with the clause's seasons" {
  (seasons, target) = each(("wet", 300), ("wet dry", 500))
  readings = [at(3000, month: 6, day: 30), at(each(2000, 3000), month: 7, day: 1)]
  expect targets(run(["{held_dike}; in {seasons}", pool], readings)) == [500, target]
}

test "a hold runs while its clause is overridden" {
  town = "town; when inflow < 300; release at most 100"
  readings = [at(3000, inflow: 200), at(2000, inflow: 200), at(2000), at(2000)]
  expect targets(run([town, held_dike, pool], readings)) == [100, 100, 500, 300]
}

test "a crossing is given up when the hold of the clause that it serves ends" {
  clauses = [
    "flood; when inflow >= 80; hold 45 minutes; release at least 80",
    "scour; neighbors A B differ by at most 1",
    "shut; release 0",
  ]

  agreement = Agreement.compile(weir(["0 0 0 80"; 2], clauses))
  var memory = agreement.fresh_memory(), gates = states([0, 0], broken: [0]), lines = List<Text>()
  for inflow in [80, 0, 0, 0, 0, 0] {
    decision = agreement.decide_with(weir_reading(inflow, gates), edit memory)
    lines.push(outcome(agreement, decision))
    gates = states(decision.openings, broken: [0])
  }

  expect lines == [
    "[0, 1] 0, flood by gates 80, shut by flood 0",
    "[0, 2] 0, flood by gates 80, scour by flood 1, shut by flood 0, flood held",
    "[0, 3] 0, flood by gates 80, scour by flood 2, shut by flood 0, flood held",
    "[0, 2] 0, scour by gates 1",
    "[0, 1] 0",
    "[0, 1] 0",
  ]
}

test "until counts as the start of the last step's band, and of those beneath it" {
  steps = run([three_bands], levels([1900, 3000, 2700, 1900, 2900, 1799, 1900]))
  expect targets(steps) == [100, 500, 500, 300, 300, 100, 100]
  expect held(steps) == "[] [] [0] [0] [] [] []"
}

test "bands that are replaced still follow the water" {
  flood = "flood; when inflow >= 1000; release 600"
  steps = run([flood, three_bands], [at(3000, inflow: 1000), at(2800, inflow: 1000), at(2800)])
  expect targets(steps) == [600, 600, 500] and held(steps) == "[] [1] [1]"
  for step in steps[..2] {
    expect step.overridden == [Override { clause: 1, by: :clause(0), miss: 100 }]
  }
}

test "bands that weren't in force have no last band" {
  clauses = ["{three_bands}; when inflow >= 300", "last; release 600"]
  expect targets(run(clauses, [at(3000), at(2800, inflow: 200), at(2800)])) == [500, 600, 300]
}

test "a hold keeps bands in force, but not in their band" {
  clauses = ["{three_bands}; when inflow >= 1000; hold 60 minutes", "last; release 600"]
  steps = run(clauses, [at(3000, inflow: 1000)] + levels([1900, 1000, 3000, 3000]))
  expect targets(steps) == [500, 300, 100, 500, 600] and held(steps) == "[] [0] [0] [0] []"
}

test "a refused reading leaves the memory as it was, and a copy goes its own way" {
  agreement = agreement_of([held_dike, pool])
  var memory = agreement.fresh_memory()
  _ = agreement.decide_with(at(3000), edit memory)
  var branch = memory.clone()
  expect agreement.decide_with(at(2000, month: 2, day: 30), edit memory) fails :no_such_date
  expect agreement.decide_with(at(9001), edit memory) fails :outside_capacity_table(0)

  readings = levels([2000; 3])
  steps = readings.map(reading => agreement.decide_with(reading, edit memory))
  expect targets(steps) == [500, 500, 300]
  expect readings.map(reading => agreement.decide_with(reading, edit branch)) == steps
}

fn expect_refused(clauses: [Str], before: Memory) {
  var memory = before.clone()
  expect agreement_of(clauses).decide_with(at(2000), edit memory) fails :impossible_memory
  expect memory == before
}

test "a memory with another number of clauses is refused" {
  expect_refused([held_dike, pool], Memory { clauses: List.filled(each(0, 1, 3), Standing {}) })
  expect_refused([held_dike, pool], agreement_of([three_bands]).fresh_memory())
}

test "a memory with a count that its clause can't have is refused" {
  (first, second) = each((-1, 1), (4, 1), (Int.max_value(), 1), (Int.min_value(), 1), (1, 2))
  clauses: List<Standing> = [Standing { steps: first }, Standing { steps: second }]
  expect_refused([held_dike, pool], Memory { clauses })
}

test "a memory with a band that its clause can't have is refused" {
  (first, second) = each((0, -1), (0, 3), (0, Int.min_value()), (1, 0))
  clauses: List<Standing> = [
    Standing { steps: 1, band: first },
    Standing { steps: 1, band: second },
  ]
  expect_refused([dike, three_bands], Memory { clauses })
  expect_refused([three_bands], Memory { clauses: [Standing { steps: 0, band: 1 }] })
}

test "a memory whose clauses in force fit no season is refused" {
  clauses = ["{dike}; in wet", "meadow; in dry; release at most 200", pool]
  counts = [each(0, 1), each(0, 1), each(0, 1)]
  var memory = Memory { clauses: counts.map(steps => Standing { steps }) }
  if [[0, 0, 0], [0, 0, 1], [1, 0, 1], [0, 1, 1]].has(counts) {
    expect agreement_of(clauses).decide_with(at(3000), edit memory).target == 500
  } else {
    expect_refused(clauses, memory)
  }
}

test "the call that takes no memory refuses an agreement that has an until or a hold" {
  clause = each(dike, held_dike, two_bands, "{pool}; when head > 0; hold 1 minute")
  expect agreement_of([clause, "last; release inflow"]).decide(at(3000)) fails :needs_memory
}

test "a memory that's impossible or missing is the reason given, even with a bad reading" {
  (agreement, reading) = (agreement_of([dike, pool]), at(3000, month: 13))
  var memory = Memory { clauses: [] }
  expect agreement.decide_with(reading, edit memory) fails :impossible_memory
  expect agreement.decide(reading) fails :needs_memory
}

// Gives the line that's refused, and why.
fn mistake_in(clause: Str) -> Text {
  source = with_clauses(barrier, [clause, "last; release inflow"])
  _ = Agreement.compile(source) catch mistake {
    return "{source.lines()[mistake.line - 1].trim()}: {mistake.message}"
  }

  "accepted"
}

test "a bad hold is refused at its line" {
  expect mistake_in("{dike}; hold 0 minutes")
    == "hold 0 minutes: expected a whole number from 1 to 1000000, but found '0'"
  expect mistake_in("{dike}; hold 2 hours") == "hold 2 hours: expected 'minutes', but found 'hours'"
  expect mistake_in("{held_dike}; hold 5 minutes") == "hold 5 minutes: the hold is already given"
  expect mistake_in("{pool}; hold 5 minutes; in wet")
    == "hold 5 minutes: only a clause with a 'when' can have a hold"
  expect mistake_in("{pool}; hold 5 minutes; when head > 0") == "accepted"
}

test "an until that doesn't widen its line's range is refused" {
  line = each(
    "when upstream >= 3.00 until 3.00",
    "when inflow < 500 until 400",
    "when head > 1 until 1.001",
    "when downstream <= 1 until 1",
  )
  expect mistake_in("{pool}; {line}")
    == "{line}: 'until' has to widen the range in which this line holds"
}

test "an until that doesn't widen its band, or that reaches the band beneath, is refused" {
  (until, message) = each(
    ("3.10", "'until' has to be below the band's start"),
    ("3.00", "'until' has to be below the band's start"),
    ("2.00", "'until' has to be above the start of the band beneath"),
    ("1.90", "'until' has to be above the start of the band beneath"),
  )

  line = "from 3.00 release 500 until {until}"
  expect mistake_in("{two_bands}; {line}") == "{line}: {message}"
  expect mistake_in("{two_bands}; from 3.00 release 500 until 2.001") == "accepted"
}
