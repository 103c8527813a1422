// A small agreement with a reading, and what its lines mean: which clauses are in force, what the
// gates pass, and how far a pattern misses each clause. Every generated test measures by this. It's
// written from README.md and NOTES.md, and shares no logic with the library.

import /src/calendar { Date }
import /src/gate { GateState }

pub type Gauge = upstream | downstream | head | inflow

// Levels are in millimeters, and `flows` begins with notch 0.
pub data Row { level: Int, flows: List<Int> }
pub data Table { gauge: Gauge, rows: List<Row> }
pub data Gate { table: Int, opens: Int, closes: Int, state: GateState }

// With no `percent`, it's just the `fixed` flow.
pub data Amount { percent: Int?, fixed: Int }
pub data Band { from: Int, amount: Amount, until: Int? = none }
pub data Bands { lowest: Amount, higher: List<Band>, tolerance: Int }

// One `neighbors` line. With no `difference`, the gates open in order.
pub data Neighbors { gates: List<Int>, difference: Int?, unless_broken: Bool }

pub data Limit { amount: Amount, tolerance: Int? = none }

pub type Rule = bands(Bands) | at_least(Limit) | at_most(Limit) | neighbors(List<Neighbors>)

pub table Comparison | sign: Str {
  below              | "<"
  at_most            | "<="
  above              | ">"
  at_least           | ">="
}

pub data Condition { gauge: Gauge, comparison: Comparison, threshold: Int, until: Int? = none }

// With no seasons, it applies all year.
pub data Clause {
  seasons: List<Int>,
  conditions: List<Condition>,
  rule: Rule,
  hold: Int? = none,
  range: List<Int> = [],  // `Case.ranked` notes here the releases that count alike in a step.
}

pub data Water { upstream: Int, downstream: Int, inflow: Int }

pub fn Water.at(self, gauge: Gauge) -> Int {
  match gauge {
    :upstream => @upstream
    :downstream => @downstream
    :head => @upstream - @downstream
    :inflow => @inflow
  }
}

// The clauses are in order of priority, and are written in the order of `written`.
pub data Case {
  season_starts: List<Date>,
  tables: List<Table>,
  gates: List<Gate>,
  clauses: List<Clause>,
  written: List<Int>,
  date: Date,
  water: Water,
  step_minutes: Int = 1,
}

// No amount that's drawn comes to more than this.
pub const max_target = 110

pub fn Case.with_openings(self, openings: [Int]) -> Case {
  gates = List.filled_by(@gates.size, i => {
    Gate { ..@gates[i], state: GateState { ..@gates[i].state, opening: openings[i] } }
  })

  Case { ..self, gates }
}

// Each working gate can get to any notch in one step.
pub fn Case.swift(self) -> Case {
  Case { ..self, gates: @gates.map(gate => Gate { ..gate, opens: 99, closes: 99 }) }
}

// Goes back a day at a time, to the first on which a season starts.
pub fn Case.season(self) -> Int {
  var month = @date.month, day = @date.day
  loop {
    if @season_starts.find_where(start => (start.month, start.day) == (month, day)) is some(found) {
      return found
    }

    (month, day) = if day > 1 { (month, day - 1) } else { ((month + 10) % 12 + 1, 31) }
  }
}

pub fn Condition.holds_at(self, value: Int) -> Bool {
  match @comparison {
    :below => value < @threshold
    :at_most => value <= @threshold
    :above => value > @threshold
    :at_least => value >= @threshold
  }
}

pub fn Clause.contradicts_itself(self) -> Bool {
  @conditions.any(a => @conditions.any(b => {
    values = [a.threshold - 1, a.threshold + 1, a.threshold, b.threshold - 1, b.threshold + 1]
    a.gauge == b.gauge and not values.any(value => a.holds_at(value) and b.holds_at(value))
  }))
}

// Says whether the library has to refuse the agreement or the reading.
pub fn Case.is_refused(self) -> Bool {
  @clauses.any(clause => clause.contradicts_itself())
    or @gates.any(gate => @passes(@tables[gate.table], 0) is none)
}

fn rounded(number: F64) -> Int { number.round().to_int() else panic("it's small") }

fn Case.flow(self, amount: Amount) -> Int {
  max(rounded(F64(@water.inflow * (amount.percent else 0)) / 100.0) + amount.fixed, 0)
}

fn Case.aim(self, bands: Bands) -> Int {
  var amount = bands.lowest
  for band in bands.higher {
    if @water.upstream >= band.from { amount = band.amount }
  }

  @flow(amount)
}

// This is none if the table doesn't cover the water.
pub fn Case.passes(self, table: Table, notch: Int) -> Int? {
  level = @water.at(table.gauge)
  high = try table.rows.first_where(row => row.level >= level)
  low = table.rows.last_where(row => row.level <= level)
    else return if high.flows.sum() == 0 { 0 } else { none }
  if low == high { return low.flows[notch] }

  weighted = low.flows[notch] * (high.level - level) + high.flows[notch] * (level - low.level)
  rounded(F64(weighted) / F64(high.level - low.level))
}

pub fn Case.flows(self, pattern: [Int]) -> List<Int> {
  List.filled_by(@gates.size, i => {
    @passes(@tables[@gates[i].table], pattern[i]) else panic("the reading was accepted")
  })
}

pub fn Case.release(self, pattern: [Int]) -> Int { @flows(pattern).sum() }

// What each gate would pass if it went all the way in this direction.
pub fn Case.last_flows(self, direction: Int) -> List<Int> {
  @flows(@gates.map(gate => if direction > 0 {
    @tables[gate.table].rows[0].flows.size - 1
  } else {
    0
  }))
}

// Returns the case without the rules that aren't in force. Each of those becomes an empty one.
pub fn Case.in_force(self) -> Case {
  season = @season()
  clauses = @clauses.map(clause => {
    applies = (clause.seasons.is_empty() or clause.seasons.has(season))
      and clause.conditions.all(condition => condition.holds_at(@water.at(condition.gauge)))
    if applies { clause } else { Clause { ..clause, rule: :neighbors([]) } }
  })

  Case { ..self, clauses }
}

pub fn Case.highest_band(self) -> Size {
  @clauses.find_where(clause => clause.rule is :bands(_)) else panic("one is drawn")
}

pub fn Case.is_replaced(self, clause: Int) -> Bool {
  @clauses[clause].rule is :bands(_) and clause > @in_force().highest_band()
}

// Puts another rule in place of the level bands that are below the highest in force.
pub fn Case.with_lower_bands(self, rule: Rule) -> Case {
  clauses = List.filled_by(@clauses.size, i => {
    if @is_replaced(i) { Clause { ..@clauses[i], rule } } else { @clauses[i] }
  })

  Case { ..self, clauses }
}

// Returns the target, and the clause that governs.
pub fn Case.target(self) -> (Int, Size) {
  clauses = List<Int>.filled_by(@clauses.size, i => i)
  band = @highest_band()
  :bands(bands) = @clauses[band].rule else panic("it was just found")
  aim = @aim(bands)
  flows = List<Int>.filled_by(max_target + 1, flow => flow)
  target = flows.find_min_by(flow => (clauses.map(i => @release_miss(i, flow)), (flow - aim).abs()))
    else panic("there are flows")

  toward_aim = (aim - target).sign()
  kept = clauses.filter(i => @release_miss(i, target) == 0)
  governing =
    @objector(kept, target, toward_aim) else @objector(kept, target, -toward_aim) else band
  (target, governing)
}

// Returns the highest of these clauses that would be worse off if the target changed by this much.
pub fn Case.objector(self, clauses: [Int], target: Int, change: Int) -> Size? {
  for clause in clauses {
    if @release_miss(clause, target + change) > @release_miss(clause, target) { return clause }
  }

  none
}

// Lower level bands have no say, and the governing limit's range is close enough for the clauses
// that the target breaks.
pub fn Case.ranked(self) -> Case {
  var case = @with_lower_bands(:neighbors([]))
  (target, governing) = case.target()
  for clause in 0..@clauses.size {
    if case.release_miss(clause, target) > 0 { case.clauses[clause].range = @range(governing) }
  }

  case
}

// Lists the releases in a limit's range. There are none if it has no tolerance.
pub fn Case.range(self, clause: Int) -> List<Int> {
  (limit, safe_way) = match @clauses[clause].rule {
    :at_least(limit) => (limit, 1)
    :at_most(limit) => (limit, -1)
    else => return []
  }

  tolerance = limit.tolerance else return []
  List.filled_by(tolerance + 1, i => @flow(limit.amount) + safe_way * i)
}

pub fn Case.release_miss(self, clause: Int, release: Int) -> Int {
  excess = match @clauses[clause].rule {
    :at_least(limit) => @flow(limit.amount) - release
    :at_most(limit) => release - @flow(limit.amount)
    :bands(bands) => (release - @aim(bands)).abs() - bands.tolerance
    :neighbors(_) => 0
  }

  max(excess, 0)
}

// The miss by which patterns are ranked.
pub fn Case.counted_miss(self, clause: Int, release: Int) -> Int {
  alike = @clauses[clause].range
  if not alike.has(release) { return @release_miss(clause, release) }
  alike.map(flow => @release_miss(clause, flow)).min() else panic("it has the release")
}

pub data Pair { first: Int, second: Int, difference: Int? }

pub fn Pair.rise(self, pattern: [Int]) -> Int { pattern[@second] - pattern[@first] }

pub fn Case.pairs(self, clause: Int) -> List<Pair> {
  :neighbors(rules) = @clauses[clause].rule else return []
  var pairs = List<Pair>()
  for rule in rules {
    for i in 1..rule.gates.size {
      (a, b) = (rule.gates[i - 1], rule.gates[i])
      if rule.unless_broken and (@gates[a].state.is_broken or @gates[b].state.is_broken) {
        continue
      }

      pairs.push(Pair { first: a, second: b, difference: rule.difference })
    }
  }

  pairs
}

// The first is the miss that's reported, and any others are each pair of neighbors' own.
pub fn Case.misses(self, clause: Int, pattern: [Int], release: Int) -> List<Int> {
  if @clauses[clause].rule is not :neighbors(_) { return [@counted_miss(clause, release)] }
  var misses = @pairs(clause).map(pair => {
    rise = pair.rise(pattern)
    max(if pair.difference is some(most) { rise.abs() - most } else { rise }, 0)
  })

  misses.insert(0, misses.max() else 0)
  misses
}

pub fn Case.patterns(self) -> List<List<Int>> {
  var patterns: List<List<Int>> = [[]]
  for gate in @gates {
    var longer = List<List<Int>>()
    for notch in 0..@tables[gate.table].rows[0].flows.size {
      change = notch - gate.state.opening
      if change == 0 or (not gate.state.is_broken and -gate.closes <= change <= gate.opens) {
        for pattern in patterns { longer.push(pattern + [notch]) }
      }
    }

    patterns = longer
  }

  patterns
}

// A pattern, and its misses of each clause.
pub data Scored { pattern: List<Int>, misses: List<List<Int>> }

pub fn Case.score(self, pattern: [Int]) -> Scored {
  release = @release(pattern)
  Scored { pattern, misses: List.filled_by(@clauses.size, i => @misses(i, pattern, release)) }
}

// Neither the clause nor any of its pairs is missed by more than in the other pattern.
pub fn Scored.is_within(self, other: Scored, clause: Int) -> Bool {
  every i, miss in @misses[clause] { miss <= other.misses[clause][i] }
}

pub fn Case.tie_break(self, pattern: [Int], target: Int) -> (Int, Int, Int, List<Int>) {
  moves = List.filled_by(pattern.size, i => (pattern[i] - @gates[i].state.opening).abs()).sum()
  (moves, (@release(pattern) - target).abs(), @release(pattern), pattern.reversed())
}

// No gate goes against the direction, which is 1 for opening and -1 for closing.
pub fn goes(direction: Int, from: [Int], to: [Int]) -> Bool {
  every i, notch in from { (to[i] - notch) * direction >= 0 }
}

// A pattern that the gates may be in, with those in reach of it and the best of those.
pub data Place { scored: Scored, flows: List<Int>, reach: List<List<Int>>, best: List<Int> }

// Lists every pattern that the gates have. Each of the case's clauses has to be in force.
pub fn Case.places(self) -> Map<List<Int>, Place> {
  (rules, target) = (@ranked(), @ranked().target().0)
  scores = Map.of(@swift().patterns(), pattern => (copy pattern, rules.score(pattern)))
  var found = Map<List<Int>, Place>()
  for pattern, scored in scores {
    now = @with_openings(pattern)
    reach = now.patterns()
    least = reach.min_by(other => scores[other].misses[..]) else panic("the gates can stay put")
    tied = reach.filter(other => scores[other].misses == scores[least].misses)
    best = tied.min_by(other => now.tie_break(other, target)) else panic("the least is one")
    found[pattern] = Place { scored, flows: @flows(pattern), reach, best }
  }

  found
}
