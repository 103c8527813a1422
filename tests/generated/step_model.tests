// Checks the library against a plain model that tries every target and every pattern. The model is
// written from README.md and NOTES.md, and only reaches the library through an agreement's text.

import random
import /floodgate { Agreement }
import /src/decision { Cause, Decision, Override, Reading }
import /src/memory { Memory }
import /src/syntax { Mistake }
import /src/gate { GateState }
import ./case {
  Amount, Bands, Case, Clause, Condition, Gate, Rule, Table, draw_case, draw_next, draw_run,
  draw_stall, draw_tangle, draw_tolerances, max_target,
}

// Goes back a day at a time, to the first on which a season starts.
fn Case.season(self) -> Int {
  var month = @date.month, day = @date.day
  loop {
    if @season_starts.find_where(start => (start.month, start.day) == (month, day)) is some(found) {
      return found
    }

    (month, day) = if day > 1 { (month, day - 1) } else { ((month + 10) % 12 + 1, 31) }
  }
}

fn Condition.holds_at(self, value: Int) -> Bool {
  match @comparison {
    :below => value < @threshold
    :at_most => value <= @threshold
    :above => value > @threshold
    :at_least => value >= @threshold
  }
}

fn Clause.contradicts_itself(self) -> Bool {
  @conditions.any(a => @conditions.any(b => {
    values = [a.threshold - 1, a.threshold + 1, a.threshold, b.threshold - 1, b.threshold + 1]
    a.gauge == b.gauge and not values.any(value => a.holds_at(value) and b.holds_at(value))
  }))
}

fn rounded(number: F64) -> Int { number.round().to_int() else panic("it's small") }

fn Case.flow(self, amount: Amount) -> Int {
  max(rounded(F64(@water.inflow * (amount.percent else 0)) / 100.0) + amount.fixed, 0)
}

fn Case.aim(self, bands: Bands) -> Int {
  var amount = bands.lowest
  for band in bands.higher {
    if @water.upstream >= band.from { amount = band.amount }
  }

  @flow(amount)
}

// This is none if the table doesn't cover the water.
fn Case.passes(self, table: Table, notch: Int) -> Int? {
  level = @water.at(table.gauge)
  high = try table.rows.first_where(row => row.level >= level)
  low = table.rows.last_where(row => row.level <= level)
    else return if high.flows.sum() == 0 { 0 } else { none }
  if low == high { return low.flows[notch] }

  weighted = low.flows[notch] * (high.level - level) + high.flows[notch] * (level - low.level)
  rounded(F64(weighted) / F64(high.level - low.level))
}

fn Case.flows(self, pattern: [Int]) -> List<Int> {
  List.filled_by(@gates.size, i => {
    @passes(@tables[@gates[i].table], pattern[i]) else panic("the reading was accepted")
  })
}

fn Case.release(self, pattern: [Int]) -> Int { @flows(pattern).sum() }

// Returns the case without the rules that aren't in force. Each of those becomes an empty one.
fn Case.in_force(self) -> Case {
  season = @season()
  clauses = @clauses.map(clause => {
    applies = (clause.seasons.is_empty() or clause.seasons.has(season))
      and clause.conditions.all(condition => condition.holds_at(@water.at(condition.gauge)))
    if applies { clause } else { Clause { ..clause, rule: :neighbors([]) } }
  })

  Case { ..self, clauses }
}

fn Case.release_miss(self, clause: Int, release: Int) -> Int {
  excess = match @clauses[clause].rule {
    :at_least(limit) => @flow(limit.amount) - release
    :at_most(limit) => release - @flow(limit.amount)
    :bands(bands) => (release - @aim(bands)).abs() - bands.tolerance
    :neighbors(_) => 0
  }

  max(excess, 0)
}

// The miss by which patterns are ranked.
fn Case.counted_miss(self, clause: Int, release: Int) -> Int {
  alike = @clauses[clause].close_enough
  if not alike.has(release) { return @release_miss(clause, release) }
  alike.map(flow => @release_miss(clause, flow)).min() else panic("it has the release")
}

// Lists the releases in a limit's range. There are none if it has no tolerance.
fn Case.range(self, clause: Int) -> List<Int> {
  (limit, safe_way) = match @clauses[clause].rule {
    :at_least(limit) => (limit, 1)
    :at_most(limit) => (limit, -1)
    else => return []
  }

  tolerance = limit.tolerance else return []
  List.filled_by(tolerance + 1, i => @flow(limit.amount) + safe_way * i)
}

data Pair { first: Int, second: Int, difference: Int? }

fn Pair.rise(self, pattern: [Int]) -> Int { pattern[@second] - pattern[@first] }

fn Case.pairs(self, clause: Int) -> List<Pair> {
  :neighbors(rules) = @clauses[clause].rule else return []
  var pairs = List<Pair>()
  for rule in rules {
    for i in 1..rule.gates.size {
      (a, b) = (rule.gates[i - 1], rule.gates[i])
      if rule.unless_broken and (@gates[a].state.is_broken or @gates[b].state.is_broken) {
        continue
      }

      pairs.push(Pair { first: a, second: b, difference: rule.difference })
    }
  }

  pairs
}

// The first is the miss that's reported, and any others are each pair of neighbors' own.
fn Case.misses(self, clause: Int, pattern: [Int], release: Int) -> List<Int> {
  if @clauses[clause].rule is not :neighbors(_) { return [@counted_miss(clause, release)] }
  var misses = @pairs(clause).map(pair => {
    rise = pair.rise(pattern)
    max(if pair.difference is some(most) { rise.abs() - most } else { rise }, 0)
  })

  misses.insert(0, misses.max() else 0)
  misses
}

fn Case.patterns(self) -> List<List<Int>> {
  var patterns: List<List<Int>> = [[]]
  for gate in @gates {
    var longer = List<List<Int>>()
    for notch in 0..@tables[gate.table].rows[0].flows.size {
      change = notch - gate.state.opening
      if change == 0 or (not gate.state.is_broken and -gate.closes <= change <= gate.opens) {
        for pattern in patterns { longer.push(pattern + [notch]) }
      }
    }

    patterns = longer
  }

  patterns
}

// A pattern, and its misses of each clause.
pub data Scored { pattern: List<Int>, misses: List<List<Int>> }

fn Case.score(self, pattern: [Int]) -> Scored {
  release = @release(pattern)
  Scored { pattern, misses: List.filled_by(@clauses.size, i => @misses(i, pattern, release)) }
}

// No gate goes against the direction, which is 1 for opening and -1 for closing.
pub fn goes(direction: Int, from: [Int], to: [Int]) -> Bool {
  every i, notch in from { (to[i] - notch) * direction >= 0 }
}

fn Case.highest_band(self) -> Size {
  @clauses.find_where(clause => clause.rule is :bands(_)) else panic("one is drawn")
}

fn Case.is_replaced(self, clause: Int) -> Bool {
  @clauses[clause].rule is :bands(_) and clause > @in_force().highest_band()
}

// Puts another rule in place of the level bands that are below the highest in force.
fn Case.with_lower_bands(self, rule: Rule) -> Case {
  clauses = List.filled_by(@clauses.size, i => {
    if @is_replaced(i) { Clause { ..@clauses[i], rule } } else { @clauses[i] }
  })

  Case { ..self, clauses }
}

// Lower level bands have no say, and the governing limit's range is close enough for the clauses
// that the target breaks.
fn Case.steering(self) -> Case {
  var case = @with_lower_bands(:neighbors([]))
  (target, governing) = case.target()
  for clause in 0..@clauses.size {
    if case.release_miss(clause, target) > 0 {
      case.clauses[clause].close_enough = @range(governing)
    }
  }

  case
}

fn Case.decide(self) -> Decision {
  var decision = @steering().steer()
  for clause in 0..@clauses.size {
    miss = @release_miss(clause, decision.release)
    if @is_replaced(clause) and miss + @release_miss(clause, decision.target) > 0 {
      decision.overridden.push(Override { clause, by: :clause(@highest_band()), miss })
    }
  }

  decision.overridden.sort_by(override => override.clause)
  decision
}

// Returns the target, and the clause that governs.
fn Case.target(self) -> (Int, Size) {
  clauses = List<Int>.filled_by(@clauses.size, i => i)
  band = @highest_band()
  :bands(bands) = @clauses[band].rule else panic("it was just found")
  aim = @aim(bands)
  flows = List<Int>.filled_by(max_target + 1, flow => flow)
  target = flows.find_min_by(flow => (clauses.map(i => @release_miss(i, flow)), (flow - aim).abs()))
    else panic("there are flows")

  toward_aim = (aim - target).sign()
  kept = clauses.filter(i => @release_miss(i, target) == 0)
  governing =
    @objector(kept, target, toward_aim) else @objector(kept, target, -toward_aim) else band
  (target, governing)
}

fn Case.steer(self) -> Decision {
  clauses = List<Int>.filled_by(@clauses.size, i => i)
  (target, governing) = @target()
  all = @patterns().map(pattern => @score(pattern))
  best = all.min_by(scored => (scored.misses, @tie_break(scored.pattern, target)))
    else panic("the gates can stay put")
  best_release = @release(best.pattern)
  detour = @detour(best, target, all)
  openings = if detour is some(found) {
    found.pattern
  } else if clauses.any(i => @counted_miss(i, target) < @counted_miss(i, best_release)) {
    @crossed(best, (target - best_release).sign(), all)
  } else {
    best.pattern
  }

  (chosen, release) = (@score(openings), @release(openings))

  var overridden = List<Override>()
  for clause in 0..@clauses.size {
    miss = chosen.misses[clause][0]
    if @release_miss(clause, target) > 0 {
      toward_clause = @release_miss(clause, target) - @release_miss(clause, target + 1)
      winner = @objector(clauses, target, toward_clause) else panic("the target would have moved")
      overridden.push(Override {
        clause,
        by: :clause(winner),
        miss: @release_miss(clause, release),
      })
    } else if detour is some(found)
        and found.served.get(clause) is some(served)
        and (@moves_missed_pair(clause, best, chosen) or not chosen.is_within(best, clause)) {
      overridden.push(Override { clause, by: :clause(served), miss })
    } else if miss > 0 {
      overridden.push(Override { clause, by: cause(clause, best, all), miss })
    }
  }

  Decision { target, governing, openings, release, gap: release - target, overridden }
}

// Returns the highest of these clauses that would be worse off if the target changed by this much.
fn Case.objector(self, clauses: [Int], target: Int, change: Int) -> Size? {
  for clause in clauses {
    if @release_miss(clause, target + change) > @release_miss(clause, target) { return clause }
  }

  none
}

fn Case.tie_break(self, pattern: [Int], target: Int) -> (Int, Int, Int, List<Int>) {
  moves = List.filled_by(pattern.size, i => (pattern[i] - @gates[i].state.opening).abs()).sum()
  (moves, (@release(pattern) - target).abs(), @release(pattern), pattern.reversed())
}

// What each gate would pass if it went all the way in this direction.
fn Case.last_flows(self, direction: Int) -> List<Int> {
  @flows(@gates.map(gate => if direction > 0 {
    @tables[gate.table].rows[0].flows.size - 1
  } else {
    0
  }))
}

// Of the patterns that differ from the best only along runs of notches with the same flow, returns
// the one in which the gates that have another flow ahead go furthest, and the rest least far.
fn Case.crossed(self, best: Scored, direction: Int, all: [Scored]) -> List<Int> {
  flows = @flows(best.pattern)
  last_flows = @last_flows(direction)
  alike = all.filter(other => {
    other.misses == best.misses
      and @flows(other.pattern) == flows
      and goes(direction, best.pattern, other.pattern)
  })

  chosen = alike.min_by(other => {
    var useful = 0, idle = 0
    for i, notch in other.pattern {
      travel = (notch - best.pattern[i]).abs()
      if last_flows[i] != flows[i] { useful += travel } else { idle += travel }
    }

    (-useful, idle)
  }) else panic("the best is one of them")

  chosen.pattern
}

// Neither the clause nor any of its pairs is missed by more than in the other pattern.
pub fn Scored.is_within(self, other: Scored, clause: Int) -> Bool {
  every i, miss in @misses[clause] { miss <= other.misses[clause][i] }
}

// A crossing, by the patterns before and after its last step.
data Route { brink: Scored, end: Scored }

fn Route.is_within(self, other: Scored, clause: Int) -> Bool {
  @brink.is_within(other, clause) and @end.is_within(other, clause)
}

// The larger of each two misses of the neighbor clauses.
fn Route.cost(self, clauses: [Clause]) -> List<List<Int>> {
  List.filled_by(clauses.size, clause => {
    if clauses[clause].rule is not :neighbors(_) { return [] }
    (before, after) = (@brink.misses[clause], @end.misses[clause])
    List.filled_by(after.size, i => max(before[i], after[i]))
  })
}

// Each working gate can get to any notch in one step.
fn Case.swift(self) -> Case {
  Case { ..self, gates: @gates.map(gate => Gate { ..gate, opens: 99, closes: 99 }) }
}

// Every pattern that the gates can get to, in any number of steps, without a change in any flow.
fn Case.along_runs(self, start: [Int]) -> List<Scored> {
  flows = @flows(start)
  @swift().patterns().filter(pattern => @flows(pattern) == flows).map(pattern => @score(pattern))
}

// A clause that crossings are worthwhile for, with an end that's as good as there can be for it.
type Goal = (Size, Scored)

// Of `all` the crossings from `start`, `routes` are those that the clauses leave. `conceded` lists
// the clauses that those can't keep.
data Prospect {
  start: Scored,
  settled: Scored,
  all: List<Route>,
  routes: List<Route>,
  goals: List<Goal>,
  conceded: List<Size>,
}

// This is none if no crossing is worthwhile for any of the first `count` clauses.
fn Case.prospect(self, start: Scored, target: Int, count: Size) -> Prospect? {
  (direction, level) = ((target - @release(start.pattern)).sign(), @along_runs(start.pattern))
  all = level.flat_map(brink => {
    @with_openings(brink.pattern)
      .patterns()
      .filter(end => goes(direction, brink.pattern, end))
      .map(end => Route { brink, end: @score(end) })
  })

  var goals = List<Goal>(), conceded = List<Size>()
  var routes = copy all, standard = copy start, is_harmless = true
  for clause in 0..@clauses.size {
    if @clauses[clause].rule is :neighbors(_) {
      kept = routes.filter(route => route.is_within(standard, clause))
      is_lost =
        goals.any(((goal, _)) => not kept.any(route => @meets(route.end, start, goals, goal)))
      if is_lost { conceded.push(clause) } else { routes = kept }
      if is_lost or not standard.is_within(start, clause) { is_harmless = false }
    } else if is_harmless and clause < count {
      ends = routes.map(route => route.end).filter(end => @meets(end, start, goals, clause))
      if ends.min_by(end => end.misses[clause]) is some(end)
          and end.misses[clause] < start.misses[clause] {
        if goals.is_empty() {
          standard = level
              .filter(other => every higher in 0..clause { other.is_within(start, higher) })
              .min_by(other => other.misses)
            else panic("the start is one")
        }

        goals.push((clause, end))
      }
    }
  }

  (goal, _) = try goals.last()
  routes.retain(route => @meets(route.end, start, goals, goal))
  Prospect { start, settled: standard, all, routes, goals, conceded }
}

fn Prospect.lowest_goal(self) -> Size { @goals[@goals.size - 1].0 }

// Lists the crossings that end as well as they can for this goal, and for those above it.
fn Case.serving(self, prospect: Prospect, goal: Size) -> List<Route> {
  prospect.all.filter(route => @meets(route.end, prospect.start, prospect.goals, goal))
}

// A crossing that costs nothing will do.
fn Case.is_free(self, prospect: Prospect) -> Bool {
  prospect.conceded.is_empty() and @serving(prospect, prospect.lowest_goal()).any(route => {
    every clause in 0..@clauses.size {
      @pairs(clause).is_empty() or route.is_within(prospect.start, clause)
    }
  })
}

// Lists the clauses that would give way to this goal, if no lower one were served.
fn Case.losses(self, prospect: Prospect, goal: Size) -> List<Size> {
  var as_now = @serving(prospect, goal), as_settled = @serving(prospect, goal)
  var losses = List<Size>()
  for clause in 0..@clauses.size {
    if @pairs(clause).is_empty() { continue }
    standard = if clause < prospect.goals[0].0 { prospect.start } else { prospect.settled }
    now = as_now.filter(route => route.is_within(prospect.start, clause))
    settled = as_settled.filter(route => route.is_within(standard, clause))
    if now.is_empty() or settled.is_empty() {
      losses.push(clause)
    } else {
      (as_now, as_settled) = (now, settled)
    }
  }

  losses
}

// Some crossing of the rival's ends as well for this goal of the prospect's, and leaves the clauses
// down to `last` no worse off than the best pattern does.
fn Case.can_keep(
  self,
  rival: Prospect,
  last: Size,
  prospect: Prospect,
  goal: Size,
  best: Scored,
) -> Bool {
  rival.all.any(route => {
    @meets(route.end, prospect.start, prospect.goals, goal) and every clause in 0..=last {
      rival.start.is_within(best, clause) and route.is_within(best, clause)
    }
  })
}

// Returns the highest goal that needs this clause to give way.
fn Case.served(self, clause: Size, prospect: Prospect, rival: Prospect?, best: Scored) -> Size {
  needy = prospect.goals.first_where(((goal, _)) => {
    (not prospect.start.is_within(best, clause) or @losses(prospect, goal).has(clause))
      and not (rival is some(other) and @can_keep(other, clause, prospect, goal, best))
  })

  needy?.0 else prospect.lowest_goal()
}

// What each of the first `count` clauses is missed by at the end, as far as it's served.
fn Prospect.outcome(self, count: Size) -> List<List<Int>> {
  var misses = copy @start.misses[..count]
  for (goal, end) in @goals {
    if goal < count { misses[goal] = end.misses[goal] }
  }

  misses
}

// The crossing from the best pattern ends better than the one that's under way, or as well while it
// keeps the highest clause that would give way to that one.
fn Case.takes_over(self, fresh: Prospect, under_way: Prospect, puller: Size) -> Bool {
  if fresh.outcome(puller) != under_way.outcome(puller) {
    return fresh.outcome(puller) < under_way.outcome(puller)
  }

  goal = under_way.lowest_goal()
  highest = min(@losses(under_way, goal).first() else puller, puller)
  @can_keep(fresh, highest, under_way, goal, fresh.start)
    and not fresh.conceded.any(clause => clause <= highest and clause < puller)
}

// Down to the `last` clause, no limit or band is worse off than at the start, or short of its goal.
fn Case.meets(self, end: Scored, start: Scored, goals: [Goal], last: Size) -> Bool {
  (every clause in 0..=last {
    @clauses[clause].rule is :neighbors(_) or end.is_within(start, clause)
  }) and goals.all(((goal, best)) => goal > last or end.is_within(best, goal))
}

// A step in which clauses give way. `served` says which clause each gives way to.
data Detour { pattern: List<Int>, served: Map<Size, Size> }

fn Case.detour(self, best: Scored, target: Int, all: [Scored]) -> Detour? {
  present = @score(@gates.map(gate => gate.state.opening))
  clauses = List<Int>.filled_by(@clauses.size, i => i)
  fresh = @prospect(best, target, @clauses.size)
  puller = clauses.find_where(i => present.misses[i] != best.misses[i]) else 0
  is_tie = @flows(present.pattern) != @flows(best.pattern)
  under_way = if is_tie { @prospect(present, target, puller) } else { none }
  if under_way is some(prospect)
      and not (fresh is some(other) and @takes_over(other, prospect, puller)) {
    return @detour_along(prospect, fresh, best, target, all)
  }

  prospect = try fresh
  if @is_free(prospect) { return none }
  detour = @detour_along(prospect, under_way, best, target, all)
  if detour.served.is_empty() { none } else { detour }
}

// Returns the route that misses the neighbor clauses least.
fn Case.best_route(self, routes: [Route], direction: Int, target: Int) -> Route {
  routes.min_by(route => {
    last_step = @with_openings(route.brink.pattern).tie_break(route.end.pattern, target)
    (route.cost(@clauses), -direction * route.brink.pattern.sum(), last_step)
  }) else panic("a goal has a route")
}

// Lists the gates whose flow the route changes.
fn Case.needed(self, route: Route) -> List<Int> {
  (before, after) = (@flows(route.brink.pattern), @flows(route.end.pattern))
  List<Int>.filled_by(@gates.size, i => i).filter(i => before[i] != after[i])
}

fn Case.detour_along(
  self,
  prospect: Prospect,
  rival: Prospect?,
  best: Scored,
  target: Int,
  all: [Scored],
) -> Detour {
  start = prospect.start
  (direction, flows) = ((target - @release(start.pattern)).sign(), @flows(start.pattern))
  var level = @along_runs(start.pattern), routes = @serving(prospect, prospect.lowest_goal())
  var route = @best_route(prospect.routes, direction, target), served = Map<Size, Size>()
  for clause in 0..@clauses.size {
    if @pairs(clause).is_empty() { continue }
    kept = level.filter(other => other.is_within(start, clause))
    others = routes.filter(other => other.is_within(start, clause))
    gets_there = kept.any(other => {
      @needed(route).all(i => (other.pattern[i] - route.brink.pattern[i]) * direction >= 0)
    })

    if prospect.conceded.has(clause) or (not gets_there and others.is_empty()) {
      served[clause] = @served(clause, prospect, rival, best)
    } else {
      (level, routes) = (kept, others)
      if not gets_there { route = @best_route(routes, direction, target) }
    }
  }

  (gates, needed) = (List<Int>.filled_by(@gates.size, i => i), @needed(route))
  useful = gates.filter(i => @last_flows(direction)[i] != flows[i])
  chosen = all.filter(other => level.has(other)).min_by(other => {
    travel = gates.map(i => (other.pattern[i] - @gates[i].state.opening) * direction)
    backward = travel.sum(notches => max(-notches, 0))
    (-needed.sum(i => travel[i]), other.misses, -useful.sum(i => travel[i]), backward, travel.sum())
  }) else panic("the start is one")

  for clause in 0..@clauses.size {
    if not chosen.is_within(best, clause) {
      served[clause] = @served(clause, prospect, rival, best)
    }
  }

  Detour { pattern: chosen.pattern, served }
}

fn Case.moves_missed_pair(self, clause: Int, from: Scored, to: Scored) -> Bool {
  any i, pair in @pairs(clause) {
    to.misses[clause][i + 1] > 0 and pair.rise(to.pattern) != pair.rise(from.pattern)
  }
}

// Each pattern that's better for the clause was ruled out by a higher one. This names the last.
fn cause(clause: Size, best: Scored, all: [Scored]) -> Cause {
  for higher in reverse 0..clause {
    for other in all {
      was_left = other.misses[..higher] == best.misses[..higher]
      if was_left and other.misses[clause] < best.misses[clause] { return :clause(higher) }
    }
  }

  :gates
}

fn Case.reading(self, gates: [GateState]) -> Reading {
  (upstream, downstream, inflow) = (@water.upstream, @water.downstream, @water.inflow)
  Reading { date: @date, upstream, downstream, inflow, gates }
}

fn Case.ask(self, agreement: Agreement) -> Decision {
  agreement.decide(@reading(@gates.map(gate => gate.state)))
}

fn Case.answer(self) -> Decision { @ask(Agreement.compile(@source())) }

fn Case.ask_with(self, agreement: Agreement, edit memory: Memory) -> Decision {
  agreement.decide_with(@reading(@gates.map(gate => gate.state)), edit memory)
}

fn check(case: Case) {
  if case.clauses.any(clause => clause.contradicts_itself()) {
    expect Agreement.compile(case.source()) fails Mistake { message, .. }
      and message.starts_with("this contradicts an earlier condition")
    return
  }

  agreement = Agreement.compile(case.source())
  if case.gates.find_where(gate => case.passes(case.tables[gate.table], 0) is none) is some(first) {
    expect case.ask(agreement) fails :outside_capacity_table(first)
  } else {
    expect case.ask(agreement) == case.in_force().decide()
  }
}

test "every part of a decision or a refusal is the model's" (seed: u32) {
  var rng = random.new(seed)
  for _ in 0..10 { check(draw_case(edit rng)) }
}

fn check_course(seed: u32) {
  var rng = random.new(seed)
  case = draw_stall(edit rng)
  for openings in case.course() { check(case.with_openings(openings)) }
}

test "that's also so in each step of a crossing" (seed: u32) { check_course(seed) }

test "and where a crossing that's free now would cost more once the gates had settled" {
  check_course(1_902_178_717)
}

// `check` tests the refusals.
fn Case.is_refused(self) -> Bool {
  @clauses.any(clause => clause.contradicts_itself())
    or @gates.any(gate => @passes(@tables[gate.table], 0) is none)
}

fn Case.steered(self) -> (Int, Size, List<Int>) {
  decision = @answer()
  (decision.target, decision.governing, decision.openings)
}

test "what lower level bands ask for changes neither the target nor the openings" (seed: u32) {
  var rng = random.new(seed)
  for _ in 0..10 {
    case = draw_case(edit rng)
    lowest = Amount { percent: none, fixed: rng.below(max_target) }
    other = case.with_lower_bands(:bands(Bands { lowest, higher: [], tolerance: 0 }))
    if not case.is_refused() { expect other.steered() == case.steered() }
  }
}

fn Case.with_openings(self, openings: [Int]) -> Case {
  gates = List.filled_by(@gates.size, i => {
    Gate { ..@gates[i], state: GateState { ..@gates[i].state, opening: openings[i] } }
  })

  Case { ..self, gates }
}

// A pattern that the gates may be in, with those in reach of it and the best of those.
pub data Place { scored: Scored, flows: List<Int>, reach: List<List<Int>>, best: List<Int> }

// Lists every pattern that the gates have. Each of the case's clauses has to be in force.
pub fn places(case: Case) -> Map<List<Int>, Place> {
  (rules, target) = (case.steering(), case.steering().target().0)
  scores = Map.of(case.swift().patterns(), pattern => (copy pattern, rules.score(pattern)))
  var found = Map<List<Int>, Place>()
  for pattern, scored in scores {
    now = case.with_openings(pattern)
    reach = now.patterns()
    least = reach.min_by(other => scores[other].misses[..]) else panic("the gates can stay put")
    tied = reach.filter(other => scores[other].misses == scores[least].misses)
    best = tied.min_by(other => now.tie_break(other, target)) else panic("the least is one")
    found[pattern] = Place { scored, flows: case.flows(pattern), reach, best }
  }

  found
}

test "each step in which a tangle of clauses departs from the best pattern is the model's" (
  seed: u32,
) {
  var rng = random.new(seed)
  case = draw_tangle(edit rng)
  (agreement, all) = (Agreement.compile(case.source()), places(case))
  for pattern, place in all {
    now = case.with_openings(pattern)
    decision = now.ask(agreement)
    if all[decision.openings].scored.misses != all[place.best].scored.misses {
      expect decision == now.decide()
    }
  }
}

pub fn ask_from(openings: [Int], case: Case, agreement: Agreement) -> Decision {
  case.with_openings(openings).ask(agreement)
}

pub fn target_breaks(clause: Size, case: Case, target: Int) -> Bool {
  case.release_miss(clause, target) > 0
}

// Looks any number of steps ahead for a better pattern. The gates all go one way, and until the
// last step no gate's flow changes and no clause is worse off.
fn Case.better_ahead(self, start: [Int], direction: Int) -> List<Int>? {
  misses = @score(start).misses
  var found: List<List<Int>> = [copy start], next = 0
  while next < found.size {
    from = found[next]
    next += 1
    for to in @with_openings(from).patterns().filter(pattern => goes(direction, from, pattern)) {
      if @score(to).misses < misses { return to }
      if @score(to).misses == misses and @flows(to) == @flows(start) { found.push_unique(to) }
    }
  }

  none
}

// Returns the least that any crossing from `start` ends up missing the served clause by, however
// many steps it takes. Neither that clause nor a higher one may be worse off on the way or at the
// end.
fn Case.best_end(self, start: [Int], served: Int) -> Int {
  (misses, flows) = (@score(start).misses, @flows(start))
  var least = misses[served][0]
  for direction in [-1, 1] {
    var found: List<List<Int>> = [copy start], next = 0
    while next < found.size and least > 0 {
      from = found[next]
      next += 1
      for to in @with_openings(from).patterns().filter(pattern => goes(direction, from, pattern)) {
        later = @score(to).misses
        if any clause in 0..=served { later[clause] > misses[clause] } { continue }
        least = min(least, later[served][0])
        if @flows(to) == flows { found.push_unique(to) }
      }
    }
  }

  least
}

// Returns the openings before each step in steady water, until the gates rest, as they must.
fn Case.course(self) -> List<List<Int>> {
  agreement = Agreement.compile(@source())
  var course: List<List<Int>> = [@gates.map(gate => gate.state.opening)]
  loop {
    openings = course[course.size - 1]
    next = @with_openings(openings).ask(agreement).openings
    if next == openings { return course }
    expect not course.has(next)
    course.push(next)
  }
}

fn check_rest(case: Case) {
  if case.is_refused() { return }

  course = case.course()
  (rest, rules) = (course[course.size - 1], case.in_force().steering())
  for direction in [-1, 1] { expect rules.better_ahead(rest, direction) is none }

  for served, clause in rules.clauses {
    if clause.rule is not :neighbors(_) {
      expect rules.best_end(rest, served) == rules.counted_miss(served, rules.release(rest))
    }
  }
}

test "in steady water the gates come to rest, and not short of a better pattern" (seed: u32) {
  var rng = random.new(seed)
  for _ in 0..10 { check_rest(draw_case(edit rng)) }
}

test "nor where a worthwhile crossing is open, whatever lower clauses ask" (seed: u32) {
  var rng = random.new(seed)
  for _ in 0..10 { check_rest(draw_stall(edit rng)) }
}

// This doesn't use the model's plan, but follows the crossings a step at a time.
fn check_concession(case: Case, decision: Decision) {
  rules = case.in_force().steering()
  best =
    rules.patterns().map(pattern => rules.score(pattern).misses).min() else panic("they can stay")
  misses = rules.score(decision.openings).misses
  if misses == best { return }

  loser = decision.overridden.first_where(
    override => misses[override.clause] != best[override.clause]
  ) else panic("the clause that gave way isn't named")
  :clause(served) = loser.by else panic("the gates are blamed")
  expect served < loser.clause and misses[..loser.clause] == best[..loser.clause]
  expect rules.clauses[served].rule is not :neighbors(_)
  expect rules.best_end(decision.openings, served) < best[served][0]
}

test "a clause gives way only to a crossing that's worthwhile for the one that's named" (
  seed: u32,
) {
  var rng = random.new(seed)
  for _ in 0..10 {
    case = draw_stall(edit rng)
    agreement = Agreement.compile(case.source())
    for now in case.course().map(openings => case.with_openings(openings)) {
      check_concession(now, now.ask(agreement))
    }
  }
}

// Draws cases until a limit with a tolerance governs one. Half of them are stalls.
fn draw_tolerant(edit rng: random.Rng) -> Case {
  is_stall = rng.below(2) == 0
  loop {
    drawn = if is_stall { draw_stall(edit rng) } else { draw_case(edit rng) }
    case = draw_tolerances(edit rng, drawn)
    if not case.is_refused() and not case.range(case.in_force().steering().target().1).is_empty() {
      return case
    }
  }
}

test "where a limit's tolerance applies, each step is the model's, and the gates come to rest" (
  seed: u32,
) {
  var rng = random.new(seed)
  for _ in 0..3 {
    case = draw_tolerant(edit rng)
    agreement = Agreement.compile(case.source())
    check_rest(case)
    for now in case.course().map(openings => case.with_openings(openings)) {
      check(now)
      check_concession(now, now.ask(agreement))
    }
  }
}

fn Case.with_tolerances(self, tolerance: Int?) -> Case {
  var case = copy self
  for edit clause in case.clauses {
    if edit clause.rule is :at_least(limit) | :at_most(limit) { limit.tolerance = tolerance }
  }

  case
}

// The next three tests don't use the model's choice of openings.
test "tolerances on limits change no target, and nothing at all if they're 0 or don't govern" (
  seed: u32,
) {
  var rng = random.new(seed)
  for _ in 0..5 {
    drawn = if rng.below(2) == 0 { draw_stall(edit rng) } else { draw_case(edit rng) }
    if drawn.is_refused() { continue }

    case = draw_tolerances(edit rng, drawn)
    (before, after) = (drawn.answer(), case.answer())
    expect (after.target, after.governing) == (before.target, before.governing)
    expect drawn.with_tolerances(0).answer() == before
    if case.range(after.governing).is_empty() { expect after == before }
  }
}

test "nor if no openings at all are in the range" (seed: u32) {
  var rng = random.new(seed)
  for _ in 0..10 {
    case = draw_tolerant(edit rng)
    decision = case.answer()
    range = case.range(decision.governing)
    if not case.swift().patterns().any(pattern => range.has(case.release(pattern))) {
      expect decision == case.with_tolerances(none).answer()
    }
  }
}

test "gates in the range stay, unless they break a clause that the target keeps" (seed: u32) {
  var rng = random.new(seed)
  case = draw_tolerant(edit rng)
  agreement = Agreement.compile(case.source())
  (rules, first) = (case.in_force(), case.ask(agreement))
  for openings in case.patterns() {
    release = case.release(openings)
    is_content = case.range(first.governing).has(release) and every i in 0..case.clauses.size {
      rules.misses(i, openings, release)[0] == 0 or rules.release_miss(i, first.target) > 0
    }

    if is_content {
      expect case.with_openings(openings).ask(agreement).openings == openings
    }
  }
}

// A clause's time in force: the minute at which that began, and the band that it's in.
data Spell { since: Int, band: Int }

// Returns the clause's spell at this minute, or none if it's out of force.
fn Case.spell(self, clause: Clause, last: Spell?, minute: Int) -> Spell? {
  if not (clause.seasons.is_empty() or clause.seasons.has(@season())) { return none }

  lines = clause.conditions.map(line => {
    if last is not none and line.until is some(threshold) {
      Condition { ..line, threshold }
    } else {
      line
    }
  })

  is_owed_time = last is some(spell) and minute < spell.since + (clause.hold else 0)
  if not is_owed_time and lines.any(line => not line.holds_at(@water.at(line.gauge))) {
    return none
  }

  var band = 0
  if clause.rule is :bands(bands) {
    for i, higher in bands.higher {
      was_reached = last is some(spell) and spell.band >= i + 1
      start = if was_reached and higher.until is some(level) { level } else { higher.from }
      if @water.upstream >= start { band = i + 1 }
    }
  }

  Spell { since: last?.since else minute, band }
}

// Returns a case with no memory, whose clauses ask for what they do in these spells.
fn Case.during(self, spells: [Spell?]) -> Case {
  clauses = List.filled_by(@clauses.size, i => {
    rule = match (spells[i], @clauses[i].rule) {
      (none, _) => Rule.neighbors([])
      (some(spell), :bands(bands)) => {
        amounts = [bands.lowest] + bands.higher.map(band => band.amount)
        :bands(Bands { ..bands, lowest: amounts[spell.band], higher: [] })
      }
      (some(_), other) => other
    }

    Clause { seasons: [], conditions: [], rule }
  })

  Case { ..self, clauses }
}

test "every decision of a run with a memory is the model's" (seed: u32) {
  var rng = random.new(seed)
  var case = draw_run(edit rng, plain: false)
  if case.is_refused() { return }

  agreement = Agreement.compile(case.source())
  var memory = agreement.fresh_memory(), spells = List<Spell?>.filled(case.clauses.size, none)
  for step in 0..30 {
    minute = step * case.step_minutes
    spells = List.filled_by(spells.size, i => case.spell(case.clauses[i], spells[i], minute))
    held = List<Size>.filled_by(spells.size, i => i).filter(i => {
      spells[i] is some(spell)
        and case.spell(case.clauses[i], none, minute)?.band != some(spell.band)
    })

    decision = case.ask_with(agreement, edit memory)
    expect decision == Decision { ..case.during(spells).decide(), held }
    case = draw_next(edit rng, case.with_openings(decision.openings))
  }
}

test "with no until or hold, a memory changes no answer" (seed: u32) {
  var rng = random.new(seed)
  var case = draw_run(edit rng, plain: true)
  if case.is_refused() { return }

  agreement = Agreement.compile(case.source())
  var memory = agreement.fresh_memory()
  for _ in 0..30 {
    decision = case.ask_with(agreement, edit memory)
    expect decision == case.ask(agreement) and decision.held.is_empty()
    case = draw_next(edit rng, case.with_openings(decision.openings))
  }
}

test "once the water is steady, the memory and the gates come to rest" (seed: u32) {
  var rng = random.new(seed)
  var case = draw_run(edit rng, plain: false)
  if case.is_refused() { return }

  agreement = Agreement.compile(case.source())
  var memory = agreement.fresh_memory(), course = List<(List<Int>, Memory)>()
  for _ in 0..10 {
    case = draw_next(edit rng, case.with_openings(case.ask_with(agreement, edit memory).openings))
  }

  loop {
    openings = case.ask_with(agreement, edit memory).openings
    state = (copy openings, memory.clone())
    if course.last() == some(state) { return }
    expect not course.has(state)
    course.push(state)
    case = case.with_openings(openings)
  }
}
