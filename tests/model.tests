// Checks the library against a plain model that tries every target and every pattern. The model is
// written from README.md and NOTES.md, and only reaches the library through an agreement's text.

import random
import /floodgate { Agreement }
import /src/decision { Cause, Decision, Override, Reading }
import /src/syntax { Mistake }
import /src/gate { GateState }
import ./cases {
  Amount, Bands, Case, Clause, Condition, Gate, Rule, Table, draw_case, draw_stall, max_target,
}

// Goes back a day at a time, to the first on which a season starts.
fn Case.season(self) -> Int {
  var month = @date.month, day = @date.day
  loop {
    if @season_starts.find_where(start => (start.month, start.day) == (month, day)) is some(found) {
      return found
    }

    (month, day) = if day > 1 { (month, day - 1) } else { ((month + 10) % 12 + 1, 31) }
  }
}

fn Condition.holds_at(self, value: Int) -> Bool {
  match @comparison {
    :below => value < @threshold
    :at_most => value <= @threshold
    :above => value > @threshold
    :at_least => value >= @threshold
  }
}

fn Clause.contradicts_itself(self) -> Bool {
  @conditions.any(a => @conditions.any(b => {
    values = [a.threshold - 1, a.threshold + 1, a.threshold, b.threshold - 1, b.threshold + 1]
    a.gauge == b.gauge and not values.any(value => a.holds_at(value) and b.holds_at(value))
  }))
}

fn rounded(number: F64) -> Int { number.round().to_int() else panic("it's small") }

fn Case.flow(self, amount: Amount) -> Int {
  max(rounded(F64(@water.inflow * (amount.percent else 0)) / 100.0) + amount.fixed, 0)
}

fn Case.aim(self, bands: Bands) -> Int {
  var amount = bands.lowest
  for band in bands.higher {
    if @water.upstream >= band.from { amount = band.amount }
  }

  @flow(amount)
}

// This is none if the table doesn't cover the water.
fn Case.passes(self, table: Table, notch: Int) -> Int? {
  level = @water.at(table.gauge)
  high = try table.rows.first_where(row => row.level >= level)
  low = table.rows.last_where(row => row.level <= level)
    else return if high.flows.sum() == 0 { 0 } else { none }
  if low == high { return low.flows[notch] }

  weighted = low.flows[notch] * (high.level - level) + high.flows[notch] * (level - low.level)
  rounded(F64(weighted) / F64(high.level - low.level))
}

fn Case.flows(self, pattern: [Int]) -> List<Int> {
  List.filled_by(@gates.size, i => {
    @passes(@tables[@gates[i].table], pattern[i]) else panic("the reading was accepted")
  })
}

fn Case.release(self, pattern: [Int]) -> Int { @flows(pattern).sum() }

// Returns the case without the rules that aren't in force. Each of those becomes an empty one.
fn Case.in_force(self) -> Case {
  season = @season()
  clauses = @clauses.map(clause => {
    applies = (clause.seasons.is_empty() or clause.seasons.has(season))
      and clause.conditions.all(condition => condition.holds_at(@water.at(condition.gauge)))
    if applies { clause } else { Clause { ..clause, rule: :neighbors([]) } }
  })

  Case { ..self, clauses }
}

fn Case.release_miss(self, clause: Int, release: Int) -> Int {
  excess = match @clauses[clause].rule {
    :at_least(amount) => @flow(amount) - release
    :at_most(amount) => release - @flow(amount)
    :bands(bands) => (release - @aim(bands)).abs() - bands.tolerance
    :neighbors(_) => 0
  }

  max(excess, 0)
}

// The first is the miss that's reported, and any others are each pair of neighbors' own.
fn Case.misses(self, clause: Int, pattern: [Int], release: Int) -> List<Int> {
  :neighbors(rules) = @clauses[clause].rule else return [@release_miss(clause, release)]
  var pairs = List<Int>()
  for rule in rules {
    for i in 1..rule.gates.size {
      (a, b) = (rule.gates[i - 1], rule.gates[i])
      if rule.unless_broken and (@gates[a].state.is_broken or @gates[b].state.is_broken) {
        continue
      }

      rise = pattern[b] - pattern[a]
      pairs.push(max(if rule.difference is some(most) { rise.abs() - most } else { rise }, 0))
    }
  }

  pairs.insert(0, pairs.max() else 0)
  pairs
}

fn Case.patterns(self) -> List<List<Int>> {
  var patterns: List<List<Int>> = [[]]
  for gate in @gates {
    var longer = List<List<Int>>()
    for notch in 0..@tables[gate.table].rows[0].flows.size {
      change = notch - gate.state.opening
      if change == 0 or (not gate.state.is_broken and -gate.closes <= change <= gate.opens) {
        for pattern in patterns { longer.push(pattern + [notch]) }
      }
    }

    patterns = longer
  }

  patterns
}

// A pattern, and its misses of each clause.
data Scored { pattern: List<Int>, misses: List<List<Int>> }

fn Case.score(self, pattern: [Int]) -> Scored {
  release = @release(pattern)
  Scored { pattern, misses: List.filled_by(@clauses.size, i => @misses(i, pattern, release)) }
}

// No gate goes against the direction, which is 1 for opening and -1 for closing.
fn goes(direction: Int, from: [Int], to: [Int]) -> Bool {
  every i, notch in from { (to[i] - notch) * direction >= 0 }
}

fn Case.highest_band(self) -> Size {
  @clauses.find_where(clause => clause.rule is :bands(_)) else panic("one is drawn")
}

fn Case.is_replaced(self, clause: Int) -> Bool {
  @clauses[clause].rule is :bands(_) and clause > @in_force().highest_band()
}

// Puts another rule in place of the level bands that are below the highest in force.
fn Case.with_lower_bands(self, rule: Rule) -> Case {
  clauses = List.filled_by(@clauses.size, i => {
    if @is_replaced(i) { Clause { ..@clauses[i], rule } } else { @clauses[i] }
  })

  Case { ..self, clauses }
}

fn Case.steering(self) -> Case { @with_lower_bands(:neighbors([])) }

fn Case.decide(self) -> Decision {
  var decision = @steering().steer()
  for clause in 0..@clauses.size {
    miss = @release_miss(clause, decision.release)
    if @is_replaced(clause) and miss + @release_miss(clause, decision.target) > 0 {
      decision.overridden.push(Override { clause, by: :clause(@highest_band()), miss })
    }
  }

  decision.overridden.sort_by(override => override.clause)
  decision
}

fn Case.steer(self) -> Decision {
  clauses = List<Int>.filled_by(@clauses.size, i => i)
  band = @highest_band()
  :bands(bands) = @clauses[band].rule else panic("it was just found")
  aim = @aim(bands)
  flows = List<Int>.filled_by(max_target + 1, flow => flow)
  target = flows.find_min_by(flow => (clauses.map(i => @release_miss(i, flow)), (flow - aim).abs()))
    else panic("there are flows")

  toward_aim = (aim - target).sign()
  kept = clauses.filter(i => @release_miss(i, target) == 0)
  governing =
    @objector(kept, target, toward_aim) else @objector(kept, target, -toward_aim) else band

  all = @patterns().map(pattern => @score(pattern))
  best = all.min_by(scored => (scored.misses, @tie_break(scored.pattern, target)))
    else panic("the gates can stay put")
  release = @release(best.pattern)
  is_wanting = clauses.any(i => @release_miss(i, target) < @release_miss(i, release))
  openings = if is_wanting { @crossed(best, (target - release).sign(), all) } else { best.pattern }

  var overridden = List<Override>()
  for clause in 0..@clauses.size {
    miss = best.misses[clause][0]
    if @release_miss(clause, target) > 0 {
      toward_clause = @release_miss(clause, target) - @release_miss(clause, target + 1)
      winner = @objector(clauses, target, toward_clause) else panic("the target would have moved")
      overridden.push(Override { clause, by: :clause(winner), miss })
    } else if miss > 0 {
      overridden.push(Override { clause, by: cause(clause, best, all), miss })
    }
  }

  Decision { target, governing, openings, release, gap: release - target, overridden }
}

// Returns the highest of these clauses that would be worse off if the target changed by this much.
fn Case.objector(self, clauses: [Int], target: Int, change: Int) -> Size? {
  for clause in clauses {
    if @release_miss(clause, target + change) > @release_miss(clause, target) { return clause }
  }

  none
}

fn Case.tie_break(self, pattern: [Int], target: Int) -> (Int, Int, Int, List<Int>) {
  moves = List.filled_by(pattern.size, i => (pattern[i] - @gates[i].state.opening).abs()).sum()
  (moves, (@release(pattern) - target).abs(), @release(pattern), pattern.reversed())
}

// Of the patterns that differ from the best only along runs of notches with the same flow, returns
// the one in which the gates that have another flow ahead go furthest, and the rest least far.
fn Case.crossed(self, best: Scored, direction: Int, all: [Scored]) -> List<Int> {
  flows = @flows(best.pattern)
  ends =
    @gates.map(gate => if direction > 0 { @tables[gate.table].rows[0].flows.size - 1 } else { 0 })
  last_flows = @flows(ends)
  alike = all.filter(other => {
    other.misses == best.misses
      and @flows(other.pattern) == flows
      and goes(direction, best.pattern, other.pattern)
  })

  chosen = alike.min_by(other => {
    var useful = 0, idle = 0
    for i, notch in other.pattern {
      travel = (notch - best.pattern[i]).abs()
      if last_flows[i] != flows[i] { useful += travel } else { idle += travel }
    }

    (-useful, idle)
  }) else panic("the best is one of them")

  chosen.pattern
}

// Each pattern that's better for the clause was ruled out by a higher one. This names the last.
fn cause(clause: Size, best: Scored, all: [Scored]) -> Cause {
  for higher in reverse 0..clause {
    for other in all {
      was_left = other.misses[..higher] == best.misses[..higher]
      if was_left and other.misses[clause] < best.misses[clause] { return :clause(higher) }
    }
  }

  :gates
}

fn Case.ask(self, agreement: Agreement) -> Decision {
  gates = @gates.map(gate => gate.state)
  (upstream, downstream, inflow) = (@water.upstream, @water.downstream, @water.inflow)
  agreement.decide(Reading { date: @date, upstream, downstream, inflow, gates })
}

fn check(case: Case) {
  if case.clauses.any(clause => clause.contradicts_itself()) {
    expect Agreement.compile(case.source()) fails Mistake { message, .. }
      and message.starts_with("this contradicts an earlier condition")
    return
  }

  agreement = Agreement.compile(case.source())
  if case.gates.find_where(gate => case.passes(case.tables[gate.table], 0) is none) is some(first) {
    expect case.ask(agreement) fails :outside_capacity_table(first)
  } else {
    expect case.ask(agreement) == case.in_force().decide()
  }
}

test "every part of a decision or a refusal is the model's" (seed: u32) {
  var rng = random.new(seed)
  for _ in 0..10 { check(draw_case(edit rng)) }
}

// `check` tests the refusals.
fn Case.is_refused(self) -> Bool {
  @clauses.any(clause => clause.contradicts_itself())
    or @gates.any(gate => @passes(@tables[gate.table], 0) is none)
}

fn Case.steered(self) -> (Int, Size, List<Int>) {
  decision = @ask(Agreement.compile(@source()))
  (decision.target, decision.governing, decision.openings)
}

test "what lower level bands ask for changes neither the target nor the openings" (seed: u32) {
  var rng = random.new(seed)
  for _ in 0..10 {
    case = draw_case(edit rng)
    lowest = Amount { percent: none, fixed: rng.below(max_target) }
    other = case.with_lower_bands(:bands(Bands { lowest, higher: [], tolerance: 0 }))
    if not case.is_refused() { expect other.steered() == case.steered() }
  }
}

fn Case.with_openings(self, openings: [Int]) -> Case {
  gates = List.filled_by(@gates.size, i => {
    Gate { ..@gates[i], state: GateState { ..@gates[i].state, opening: openings[i] } }
  })

  Case { ..self, gates }
}

// Looks any number of steps ahead for a better pattern. The gates all go one way, and until the
// last step no gate's flow changes and no clause is worse off.
fn Case.better_ahead(self, start: [Int], direction: Int) -> List<Int>? {
  misses = @score(start).misses
  var found: List<List<Int>> = [copy start], next = 0
  while next < found.size {
    from = found[next]
    next += 1
    for to in @with_openings(from).patterns().filter(pattern => goes(direction, from, pattern)) {
      if @score(to).misses < misses { return to }
      if @score(to).misses == misses and @flows(to) == @flows(start) { found.push_unique(to) }
    }
  }

  none
}

// Returns the least that any crossing from `start` ends up missing the served clause by, however
// many steps it takes. Neither that clause nor a higher one may be worse off on the way or at the
// end.
fn Case.best_end(self, start: [Int], served: Int) -> Int {
  (misses, flows) = (@score(start).misses, @flows(start))
  var least = misses[served][0]
  for direction in [-1, 1] {
    var found: List<List<Int>> = [copy start], next = 0
    while next < found.size and least > 0 {
      from = found[next]
      next += 1
      for to in @with_openings(from).patterns().filter(pattern => goes(direction, from, pattern)) {
        later = @score(to).misses
        if any clause in 0..=served { later[clause] > misses[clause] } { continue }
        least = min(least, later[served][0])
        if @flows(to) == flows { found.push_unique(to) }
      }
    }
  }

  least
}

fn check_rest(case: Case) {
  if case.is_refused() { return }

  agreement = Agreement.compile(case.source())
  var course: List<List<Int>> = [case.gates.map(gate => gate.state.opening)]
  loop {
    openings = course[course.size - 1]
    next = case.with_openings(openings).ask(agreement).openings
    if next == openings { break }
    expect not course.has(next)
    course.push(next)
  }

  (rest, rules) = (course[course.size - 1], case.in_force().steering())
  for direction in [-1, 1] { expect rules.better_ahead(rest, direction) is none }

  for served, clause in rules.clauses {
    if clause.rule is not :neighbors(_) {
      expect rules.best_end(rest, served) == rules.release_miss(served, rules.release(rest))
    }
  }
}

test "in steady water the gates come to rest, and not short of a better pattern" (seed: u32) {
  var rng = random.new(seed)
  for _ in 0..10 { check_rest(draw_case(edit rng)) }
}

test "nor where a worthwhile crossing is open, whatever lower clauses ask" (seed: u32) {
  var rng = random.new(seed)
  for _ in 0..10 { check_rest(draw_stall(edit rng)) }
}
