// Draws small agreements, with a reading for each.

import random
import /src/calendar { Date }
import /src/gate { GateState }
import ./case {
  Amount, Band, Bands, Case, Clause, Comparison, Condition, Gate, Gauge, Limit, Neighbors, Row,
  Rule, Table, Water,
}

pub fn draw_case(edit rng: random.Rng) -> Case {
  water = Water {
    upstream: rng.below(6000) - 1000,
    downstream: rng.below(4000) - 2000,
    inflow: rng.below(50),
  }

  season_starts = Set.of(List.filled_by(1 + rng.below(3), _ => draw_date(edit rng))).keys()
  tables = List.filled_by(1 + rng.below(4), _ => draw_table(edit rng, water))
  gates = List.filled_by(1 + rng.below(4), _ => draw_gate(edit rng, tables))
  var clauses = List.filled_by(rng.below(6), _ => {
    seasons = List<Int>.filled_by(max(rng.below(6) - 3, 0), _ => rng.below(season_starts.size))
    conditions = List.filled_by(max(rng.below(8) - 4, 0), _ => draw_condition(edit rng, water))
    Clause { seasons, conditions, rule: draw_rule(edit rng, gates.size, water) }
  })

  // Each season needs level bands with no `when`, which may be its own.
  var groups: List<List<Int>> = [[]]
  if rng.below(3) == 0 {
    groups = List.filled_by(season_starts.size, season => [season])
  }

  for seasons in groups {
    bands = Clause { seasons, conditions: [], rule: draw_bands(edit rng, water) }
    clauses.insert(rng.below(clauses.size + 1), bands)
  }

  var written = List<Int>.filled_by(clauses.size, i => i)
  rng.shuffle(edit written)
  Case { season_starts, tables, gates, clauses, written, date: draw_date(edit rng), water }
}

// Draws a case in which gates have long runs of notches that pass the same flow, and neighbor rules
// are likely to hold them there.
pub fn draw_stall(edit rng: random.Rng) -> Case {
  water = Water { upstream: 0, downstream: 0, inflow: rng.below(50) }
  tables = List.filled_by(1 + rng.below(4), _ => {
    var flows: List<Int> = [0]
    for notch in 0..2 + rng.below(5) {
      flows.push(flows[notch] + if rng.below(3) == 0 { 4 + 4 * rng.below(4) } else { 0 })
    }

    Table { gauge: :upstream, rows: [Row { level: 0, flows }] }
  })

  gates = List.filled_by(2 + rng.below(3), _ => {
    Gate {
      ..draw_gate(edit rng, tables),
      opens: 1 + rng.below(3) / 2,
      closes: 1 + rng.below(3) / 2,
    }
  })

  var rules = List.filled_by(rng.below(4), _ => draw_rule(edit rng, gates.size, water))
  rules.insert(rng.below(rules.size + 1), draw_bands(edit rng, water))
  for _ in 0..1 + rng.below(3) {
    rules.push(:neighbors([draw_neighbors(edit rng, gates.size)]))
  }

  steady(tables, gates, rules, water)
}

// Draws three slow gates with runs, whose flows are so round that releases often tie. The bands and
// a limit near their aim both want crossings, and lower neighbor clauses get in each other's way.
pub fn draw_tangle(edit rng: random.Rng) -> Case {
  tables = List.filled_by(3, _ => {
    var flows: List<Int> = [0]
    for notch in 0..3 + rng.below(5) { flows.push(flows[notch] + [0, 0, 0, 4, 8, 8][rng.below(6)]) }

    Table { gauge: :upstream, rows: [Row { level: 0, flows }] }
  })

  gates = List.filled_by(3, table => {
    state = GateState { opening: 0, is_broken: false }
    Gate { table, opens: 1 + rng.below(6) / 5, closes: 1 + rng.below(6) / 5, state }
  })

  most = tables.sum(table => table.rows[0].flows.max() else panic("it has notch 0"))
  inflow = 4 * rng.below(min(most, 100) / 4 + 1) + 2 * (rng.below(4) / 3)
  limit = Limit { amount: Amount { percent: 100, fixed: 4 * rng.below(3) - 4 } }
  var rules: List<Rule> = [
    :bands(Bands { lowest: Amount { percent: 100, fixed: 0 }, higher: [], tolerance: 0 }),
    if rng.below(2) == 0 { :at_least(limit) } else { :at_most(limit) },
  ]

  rng.shuffle(edit rules)
  for _ in 0..3 {
    rules.push(:neighbors([draw_neighbors(edit rng, gates.size)]))
  }

  if rng.below(4) == 0 { rng.shuffle(edit rules[1..]) }
  steady(tables, gates, rules, Water { upstream: 0, downstream: 0, inflow })
}

// Makes a case with a clause for each rule, which is always in force.
fn steady(tables: [Table], gates: [Gate], rules: [Rule], water: Water) -> Case {
  date = Date { month: 1, day: 1 }
  clauses = rules.map(rule => Clause { seasons: [], conditions: [], rule })
  written = List<Int>.filled_by(clauses.size, i => i)
  Case { season_starts: [date], tables, gates, clauses, written, date, water }
}

// Draws a case for a run of many steps. Most of its lines that can have an `until` or a `hold` do,
// unless it's to be `plain`, and its tables cover any water that's drawn.
pub fn draw_run(edit rng: random.Rng, plain: Bool) -> Case {
  var case = Case { ..draw_case(edit rng), step_minutes: 1 + rng.below(15) }
  case = draw_tolerances(edit rng, case)
  for edit table in case.tables {
    table.rows.insert(0, Row { ..table.rows[0], level: -1_000_000 })
    table.rows.push(Row { ..table.rows[table.rows.size - 1], level: 1_000_000 })
  }

  if plain { return case }

  longest_hold = 4 * case.step_minutes
  for edit clause in case.clauses {
    if not clause.conditions.is_empty() and rng.below(2) == 0 {
      clause.hold = 1 + rng.below(longest_hold)
    }

    for edit condition in clause.conditions { condition.until = draw_until(edit rng, condition) }
    if edit clause.rule is :bands(bands) {
      var beneath = -5000
      for edit band in bands.higher {
        until = band.from - 1 - rng.below(if rng.below(2) == 0 { 2 } else { 1000 })
        if until > beneath and rng.below(4) != 0 { band.until = until }
        beneath = band.from
      }
    }
  }

  case
}

// Gives most of the case's limits a tolerance.
pub fn draw_tolerances(edit rng: random.Rng, take case: Case) -> Case {
  for edit clause in case.clauses {
    if edit clause.rule is :at_least(limit) | :at_most(limit) and rng.below(4) != 0 {
      limit.tolerance = rng.below(if rng.below(2) == 0 { 8 } else { 30 })
    }
  }

  case
}

fn draw_until(edit rng: random.Rng, condition: Condition) -> Int? {
  slack = 1 + rng.below(if condition.gauge is :inflow or rng.below(2) == 0 { 5 } else { 1000 })
  until = condition.threshold
    + if condition.comparison is :below | :at_most { slack } else { -slack }
  if rng.below(4) == 0 or (condition.gauge is :inflow and until < 0) { none } else { until }
}

// Returns the case a step later. Its water tends to be near a level that the agreement names.
pub fn draw_next(edit rng: random.Rng, case: Case) -> Case {
  var marks = List<(Gauge, Int)>()
  for clause in case.clauses {
    for line in clause.conditions {
      marks.extend([(line.gauge, line.threshold), (line.gauge, line.until else line.threshold)])
    }

    if clause.rule is :bands(bands) {
      for band in bands.higher {
        marks.extend([(Gauge.upstream, band.from), (Gauge.upstream, band.until else band.from)])
      }
    }
  }

  var water = case.water
  for _ in 0..rng.below(3) {
    (gauge, mark) = rng.choice(marks) else break
    match gauge {
      :upstream => water.upstream = draw_near(edit rng, mark, 500)
      :downstream => water.downstream = draw_near(edit rng, mark, 500)
      :head => water.downstream = water.upstream - draw_near(edit rng, mark, 500)
      :inflow => water.inflow = draw_near(edit rng, mark, 5).clamp(0, 49)
    }
  }

  Case { ..case, water, date: if rng.below(6) == 0 { draw_date(edit rng) } else { case.date } }
}

// There are few of these, so a reading is often on the day that a season starts, or next to it.
fn draw_date(edit rng: random.Rng) -> Date {
  (month, day) = [(1, 1), (2, 28), (2, 29), (3, 1), (7, 14), (7, 15), (12, 31)][rng.below(7)]
  Date { month, day }
}

// Half of these are within 1 of the value, where a slip of `<` for `<=` would show.
fn draw_near(edit rng: random.Rng, value: Int, spread: Int) -> Int {
  value + if rng.below(2) == 0 { rng.below(3) - 1 } else { rng.below(2 * spread) - spread }
}

fn draw_levels(edit rng: random.Rng, count: Int, near: Int) -> List<Int> {
  Set.of(List.filled_by(count, _ => draw_near(edit rng, near, 2000))).keys().sorted()
}

fn draw_table(edit rng: random.Rng, water: Water) -> Table {
  gauge = if rng.below(2) == 0 { Gauge.head } else { :upstream }
  level = water.at(gauge)
  var levels = draw_levels(edit rng, 1 + rng.below(4), level)

  // Most tables cover the water, since a reading that's refused tests nothing else.
  if rng.below(8) != 0 {
    if levels[0] > level { levels.insert(0, level - rng.below(2000)) }
    if levels[levels.size - 1] < level { levels.push(level + rng.below(2000)) }
  }

  // Some tables have long runs of notches that pass the same flow.
  (top_notch, has_runs) = (1 + rng.below(4), rng.below(3) == 0)
  rows = levels.map(row_level => {
    most_gain = if rng.below(8) == 0 { 0 } else { 14 }
    var flows: List<Int> = [0]
    for notch in 0..top_notch {
      gain = if has_runs and rng.below(4) != 0 { 0 } else { rng.below(most_gain + 1) }
      flows.push(flows[notch] + gain)
    }

    Row { level: row_level, flows }
  })

  Table { gauge, rows }
}

fn draw_gate(edit rng: random.Rng, tables: [Table]) -> Gate {
  table = rng.below(tables.size)
  opening = rng.below(tables[table].rows[0].flows.size)
  state = GateState { opening, is_broken: rng.below(5) == 0 }
  Gate { table, opens: 1 + rng.below(3), closes: 1 + rng.below(3), state }
}

fn draw_condition(edit rng: random.Rng, water: Water) -> Condition {
  gauge = Gauge.all[rng.below(4)]
  threshold = if gauge is :inflow {
    max(draw_near(edit rng, water.inflow, 20), 0)
  } else {
    draw_near(edit rng, water.at(gauge), 2000)
  }

  Condition { gauge, comparison: Comparison.all[rng.below(4)], threshold }
}

fn draw_amount(edit rng: random.Rng) -> Amount {
  fixed = if rng.below(3) == 0 { 0 } else { rng.below(21) - 10 }
  match rng.below(4) {
    0 => Amount { percent: none, fixed: rng.below(80) }
    1 => Amount { percent: 100, fixed }
    else => Amount { percent: Int(rng.below(200)), fixed }
  }
}

fn draw_bands(edit rng: random.Rng, water: Water) -> Rule {
  count = rng.below(4)
  higher = draw_levels(edit rng, count, water.upstream)
    .map(from => Band { from, amount: draw_amount(edit rng) })
  :bands(Bands { lowest: draw_amount(edit rng), higher, tolerance: rng.below(3) * 5 })
}

fn draw_neighbors(edit rng: random.Rng, gate_count: Int) -> Neighbors {
  first = rng.below(gate_count - 1)
  var gates = List<Int>.filled_by(2 + rng.below(gate_count - first - 1), i => first + i)
  if rng.below(2) == 0 { gates.reverse() }
  difference = if rng.below(3) == 0 { none } else { some(Int(rng.below(4) / 2 * rng.below(3))) }
  Neighbors { gates, difference, unless_broken: rng.below(3) == 0 }
}

fn draw_rule(edit rng: random.Rng, gate_count: Int, water: Water) -> Rule {
  match rng.below(if gate_count == 1 { 3 } else { 6 }) {
    0 => draw_bands(edit rng, water)
    1 => :at_least(Limit { amount: draw_amount(edit rng) })
    2 => :at_most(Limit { amount: draw_amount(edit rng) })
    else => :neighbors(List.filled_by(1 + rng.below(3), _ => draw_neighbors(edit rng, gate_count)))
  }
}
