// Checks the library against a plain model that tries every target and every pattern. The model is
// written from README.md and NOTES.md, and only reaches the library through an agreement's text.

import random
import /src/decision { Cause, Decision, Override }
import /src/memory { Memory }
import /src/syntax { Mistake }
import ./ask { agreement_of, answer, ask, ask_with, course_of }
import ./case { Amount, Bands, Case, Clause, Condition, Rule, Scored, goes, max_target }
import ./draw { draw_case, draw_next, draw_run, draw_stall, draw_tangle, draw_tolerances }

fn Case.decide(self) -> Decision {
  var decision = @steering().steer()
  for clause in 0..@clauses.size {
    miss = @release_miss(clause, decision.release)
    if @is_replaced(clause) and miss + @release_miss(clause, decision.target) > 0 {
      decision.overridden.push(Override { clause, by: :clause(@highest_band()), miss })
    }
  }

  decision.overridden.sort_by(override => override.clause)
  decision
}

fn Case.steer(self) -> Decision {
  clauses = List<Int>.filled_by(@clauses.size, i => i)
  (target, governing) = @target()
  all = @patterns().map(pattern => @score(pattern))
  best = all.min_by(scored => (scored.misses, @tie_break(scored.pattern, target)))
    else panic("the gates can stay put")
  best_release = @release(best.pattern)
  detour = @detour(best, target, all)
  openings = if detour is some(found) {
    found.pattern
  } else if clauses.any(i => @counted_miss(i, target) < @counted_miss(i, best_release)) {
    @crossed(best, (target - best_release).sign(), all)
  } else {
    best.pattern
  }

  (chosen, release) = (@score(openings), @release(openings))

  var overridden = List<Override>()
  for clause in 0..@clauses.size {
    miss = chosen.misses[clause][0]
    if @release_miss(clause, target) > 0 {
      toward_clause = @release_miss(clause, target) - @release_miss(clause, target + 1)
      winner = @objector(clauses, target, toward_clause) else panic("the target would have moved")
      overridden.push(Override {
        clause,
        by: :clause(winner),
        miss: @release_miss(clause, release),
      })
    } else if detour is some(found)
        and found.served.get(clause) is some(served)
        and (@moves_missed_pair(clause, best, chosen) or not chosen.is_within(best, clause)) {
      overridden.push(Override { clause, by: :clause(served), miss })
    } else if miss > 0 {
      overridden.push(Override { clause, by: cause(clause, best, all), miss })
    }
  }

  Decision { target, governing, openings, release, gap: release - target, overridden }
}

// Of the patterns that differ from the best only along runs of notches with the same flow, returns
// the one in which the gates that have another flow ahead go furthest, and the rest least far.
fn Case.crossed(self, best: Scored, direction: Int, all: [Scored]) -> List<Int> {
  flows = @flows(best.pattern)
  last_flows = @last_flows(direction)
  alike = all.filter(other => {
    other.misses == best.misses
      and @flows(other.pattern) == flows
      and goes(direction, best.pattern, other.pattern)
  })

  chosen = alike.min_by(other => {
    var useful = 0, idle = 0
    for i, notch in other.pattern {
      travel = (notch - best.pattern[i]).abs()
      if last_flows[i] != flows[i] { useful += travel } else { idle += travel }
    }

    (-useful, idle)
  }) else panic("the best is one of them")

  chosen.pattern
}

// A crossing, by the patterns before and after its last step.
data Route { brink: Scored, end: Scored }

fn Route.is_within(self, other: Scored, clause: Int) -> Bool {
  @brink.is_within(other, clause) and @end.is_within(other, clause)
}

// The larger of each two misses of the neighbor clauses.
fn Route.cost(self, clauses: [Clause]) -> List<List<Int>> {
  List.filled_by(clauses.size, clause => {
    if clauses[clause].rule is not :neighbors(_) { return [] }
    (before, after) = (@brink.misses[clause], @end.misses[clause])
    List.filled_by(after.size, i => max(before[i], after[i]))
  })
}

// Every pattern that the gates can get to, in any number of steps, without a change in any flow.
fn Case.along_runs(self, start: [Int]) -> List<Scored> {
  flows = @flows(start)
  @swift().patterns().filter(pattern => @flows(pattern) == flows).map(pattern => @score(pattern))
}

// A clause that crossings are worthwhile for, with an end that's as good as there can be for it.
type Goal = (Size, Scored)

// Of `all` the crossings from `start`, `routes` are those that the clauses leave. `conceded` lists
// the clauses that those can't keep.
data Prospect {
  start: Scored,
  settled: Scored,
  all: List<Route>,
  routes: List<Route>,
  goals: List<Goal>,
  conceded: List<Size>,
}

// This is none if no crossing is worthwhile for any of the first `count` clauses.
fn Case.prospect(self, start: Scored, target: Int, count: Size) -> Prospect? {
  (direction, level) = ((target - @release(start.pattern)).sign(), @along_runs(start.pattern))
  all = level.flat_map(brink => {
    @with_openings(brink.pattern)
      .patterns()
      .filter(end => goes(direction, brink.pattern, end))
      .map(end => Route { brink, end: @score(end) })
  })

  var goals = List<Goal>(), conceded = List<Size>()
  var routes = copy all, standard = copy start, is_harmless = true
  for clause in 0..@clauses.size {
    if @clauses[clause].rule is :neighbors(_) {
      kept = routes.filter(route => route.is_within(standard, clause))
      is_lost =
        goals.any(((goal, _)) => not kept.any(route => @meets(route.end, start, goals, goal)))
      if is_lost { conceded.push(clause) } else { routes = kept }
      if is_lost or not standard.is_within(start, clause) { is_harmless = false }
    } else if is_harmless and clause < count {
      ends = routes.map(route => route.end).filter(end => @meets(end, start, goals, clause))
      if ends.min_by(end => end.misses[clause]) is some(end)
          and end.misses[clause] < start.misses[clause] {
        if goals.is_empty() {
          standard = level
              .filter(other => every higher in 0..clause { other.is_within(start, higher) })
              .min_by(other => other.misses)
            else panic("the start is one")
        }

        goals.push((clause, end))
      }
    }
  }

  (goal, _) = try goals.last()
  routes.retain(route => @meets(route.end, start, goals, goal))
  Prospect { start, settled: standard, all, routes, goals, conceded }
}

fn Prospect.lowest_goal(self) -> Size { @goals[@goals.size - 1].0 }

// Lists the crossings that end as well as they can for this goal, and for those above it.
fn Case.serving(self, prospect: Prospect, goal: Size) -> List<Route> {
  prospect.all.filter(route => @meets(route.end, prospect.start, prospect.goals, goal))
}

// A crossing that costs nothing will do.
fn Case.is_free(self, prospect: Prospect) -> Bool {
  prospect.conceded.is_empty() and @serving(prospect, prospect.lowest_goal()).any(route => {
    every clause in 0..@clauses.size {
      @pairs(clause).is_empty() or route.is_within(prospect.start, clause)
    }
  })
}

// Lists the clauses that would give way to this goal, if no lower one were served.
fn Case.losses(self, prospect: Prospect, goal: Size) -> List<Size> {
  var as_now = @serving(prospect, goal), as_settled = @serving(prospect, goal)
  var losses = List<Size>()
  for clause in 0..@clauses.size {
    if @pairs(clause).is_empty() { continue }
    standard = if clause < prospect.goals[0].0 { prospect.start } else { prospect.settled }
    now = as_now.filter(route => route.is_within(prospect.start, clause))
    settled = as_settled.filter(route => route.is_within(standard, clause))
    if now.is_empty() or settled.is_empty() {
      losses.push(clause)
    } else {
      (as_now, as_settled) = (now, settled)
    }
  }

  losses
}

// Some crossing of the rival's ends as well for this goal of the prospect's, and leaves the clauses
// down to `last` no worse off than the best pattern does.
fn Case.can_keep(
  self,
  rival: Prospect,
  last: Size,
  prospect: Prospect,
  goal: Size,
  best: Scored,
) -> Bool {
  rival.all.any(route => {
    @meets(route.end, prospect.start, prospect.goals, goal) and every clause in 0..=last {
      rival.start.is_within(best, clause) and route.is_within(best, clause)
    }
  })
}

// Returns the highest goal that needs this clause to give way.
fn Case.served(self, clause: Size, prospect: Prospect, rival: Prospect?, best: Scored) -> Size {
  needy = prospect.goals.first_where(((goal, _)) => {
    (not prospect.start.is_within(best, clause) or @losses(prospect, goal).has(clause))
      and not (rival is some(other) and @can_keep(other, clause, prospect, goal, best))
  })

  needy?.0 else prospect.lowest_goal()
}

// What each of the first `count` clauses is missed by at the end, as far as it's served.
fn Prospect.outcome(self, count: Size) -> List<List<Int>> {
  var misses = copy @start.misses[..count]
  for (goal, end) in @goals {
    if goal < count { misses[goal] = end.misses[goal] }
  }

  misses
}

// The crossing from the best pattern ends better than the one that's under way, or as well while it
// keeps the highest clause that would give way to that one.
fn Case.takes_over(self, fresh: Prospect, under_way: Prospect, puller: Size) -> Bool {
  if fresh.outcome(puller) != under_way.outcome(puller) {
    return fresh.outcome(puller) < under_way.outcome(puller)
  }

  goal = under_way.lowest_goal()
  highest = min(@losses(under_way, goal).first() else puller, puller)
  @can_keep(fresh, highest, under_way, goal, fresh.start)
    and not fresh.conceded.any(clause => clause <= highest and clause < puller)
}

// Down to the `last` clause, no limit or band is worse off than at the start, or short of its goal.
fn Case.meets(self, end: Scored, start: Scored, goals: [Goal], last: Size) -> Bool {
  (every clause in 0..=last {
    @clauses[clause].rule is :neighbors(_) or end.is_within(start, clause)
  }) and goals.all(((goal, best)) => goal > last or end.is_within(best, goal))
}

// A step in which clauses give way. `served` says which clause each gives way to.
data Detour { pattern: List<Int>, served: Map<Size, Size> }

fn Case.detour(self, best: Scored, target: Int, all: [Scored]) -> Detour? {
  present = @score(@gates.map(gate => gate.state.opening))
  clauses = List<Int>.filled_by(@clauses.size, i => i)
  fresh = @prospect(best, target, @clauses.size)
  puller = clauses.find_where(i => present.misses[i] != best.misses[i]) else 0
  is_tie = @flows(present.pattern) != @flows(best.pattern)
  under_way = if is_tie { @prospect(present, target, puller) } else { none }
  if under_way is some(prospect)
      and not (fresh is some(other) and @takes_over(other, prospect, puller)) {
    return @detour_along(prospect, fresh, best, target, all)
  }

  prospect = try fresh
  if @is_free(prospect) { return none }
  detour = @detour_along(prospect, under_way, best, target, all)
  if detour.served.is_empty() { none } else { detour }
}

// Returns the route that misses the neighbor clauses least.
fn Case.best_route(self, routes: [Route], direction: Int, target: Int) -> Route {
  routes.min_by(route => {
    last_step = @with_openings(route.brink.pattern).tie_break(route.end.pattern, target)
    (route.cost(@clauses), -direction * route.brink.pattern.sum(), last_step)
  }) else panic("a goal has a route")
}

// Lists the gates whose flow the route changes.
fn Case.needed(self, route: Route) -> List<Int> {
  (before, after) = (@flows(route.brink.pattern), @flows(route.end.pattern))
  List<Int>.filled_by(@gates.size, i => i).filter(i => before[i] != after[i])
}

fn Case.detour_along(
  self,
  prospect: Prospect,
  rival: Prospect?,
  best: Scored,
  target: Int,
  all: [Scored],
) -> Detour {
  start = prospect.start
  (direction, flows) = ((target - @release(start.pattern)).sign(), @flows(start.pattern))
  var level = @along_runs(start.pattern), routes = @serving(prospect, prospect.lowest_goal())
  var route = @best_route(prospect.routes, direction, target), served = Map<Size, Size>()
  for clause in 0..@clauses.size {
    if @pairs(clause).is_empty() { continue }
    kept = level.filter(other => other.is_within(start, clause))
    others = routes.filter(other => other.is_within(start, clause))
    gets_there = kept.any(other => {
      @needed(route).all(i => (other.pattern[i] - route.brink.pattern[i]) * direction >= 0)
    })

    if prospect.conceded.has(clause) or (not gets_there and others.is_empty()) {
      served[clause] = @served(clause, prospect, rival, best)
    } else {
      (level, routes) = (kept, others)
      if not gets_there { route = @best_route(routes, direction, target) }
    }
  }

  (gates, needed) = (List<Int>.filled_by(@gates.size, i => i), @needed(route))
  useful = gates.filter(i => @last_flows(direction)[i] != flows[i])
  chosen = all.filter(other => level.has(other)).min_by(other => {
    travel = gates.map(i => (other.pattern[i] - @gates[i].state.opening) * direction)
    backward = travel.sum(notches => max(-notches, 0))
    (-needed.sum(i => travel[i]), other.misses, -useful.sum(i => travel[i]), backward, travel.sum())
  }) else panic("the start is one")

  for clause in 0..@clauses.size {
    if not chosen.is_within(best, clause) {
      served[clause] = @served(clause, prospect, rival, best)
    }
  }

  Detour { pattern: chosen.pattern, served }
}

fn Case.moves_missed_pair(self, clause: Int, from: Scored, to: Scored) -> Bool {
  any i, pair in @pairs(clause) {
    to.misses[clause][i + 1] > 0 and pair.rise(to.pattern) != pair.rise(from.pattern)
  }
}

// Each pattern that's better for the clause was ruled out by a higher one. This names the last.
fn cause(clause: Size, best: Scored, all: [Scored]) -> Cause {
  for higher in reverse 0..clause {
    for other in all {
      was_left = other.misses[..higher] == best.misses[..higher]
      if was_left and other.misses[clause] < best.misses[clause] { return :clause(higher) }
    }
  }

  :gates
}

fn check(case: Case) {
  if case.clauses.any(clause => clause.contradicts_itself()) {
    expect agreement_of(case) fails Mistake { message, .. }
      and message.starts_with("this contradicts an earlier condition")
    return
  }

  agreement = agreement_of(case)
  if case.gates.find_where(gate => case.passes(case.tables[gate.table], 0) is none) is some(first) {
    expect ask(agreement, case) fails :outside_capacity_table(first)
  } else {
    expect ask(agreement, case) == case.in_force().decide()
  }
}

test "every part of a decision or a refusal is the model's" (seed: u32) {
  var rng = random.new(seed)
  for _ in 0..10 { check(draw_case(edit rng)) }
}

fn check_course(seed: u32) {
  var rng = random.new(seed)
  case = draw_stall(edit rng)
  for openings in course_of(case) { check(case.with_openings(openings)) }
}

test "that's also so in each step of a crossing" (seed: u32) { check_course(seed) }

test "and where a crossing that's free now would cost more once the gates had settled" {
  check_course(1_902_178_717)
}

fn Case.steered(self) -> (Int, Size, List<Int>) {
  decision = answer(self)
  (decision.target, decision.governing, decision.openings)
}

test "what lower level bands ask for changes neither the target nor the openings" (seed: u32) {
  var rng = random.new(seed)
  for _ in 0..10 {
    case = draw_case(edit rng)
    lowest = Amount { percent: none, fixed: rng.below(max_target) }
    other = case.with_lower_bands(:bands(Bands { lowest, higher: [], tolerance: 0 }))
    if not case.is_refused() { expect other.steered() == case.steered() }
  }
}

test "each step in which a tangle of clauses departs from the best pattern is the model's" (
  seed: u32,
) {
  var rng = random.new(seed)
  case = draw_tangle(edit rng)
  (agreement, all) = (agreement_of(case), case.places())
  for pattern, place in all {
    now = case.with_openings(pattern)
    decision = ask(agreement, now)
    if all[decision.openings].scored.misses != all[place.best].scored.misses {
      expect decision == now.decide()
    }
  }
}

// Looks any number of steps ahead for a better pattern. The gates all go one way, and until the
// last step no gate's flow changes and no clause is worse off.
fn Case.better_ahead(self, start: [Int], direction: Int) -> List<Int>? {
  misses = @score(start).misses
  var found: List<List<Int>> = [copy start], next = 0
  while next < found.size {
    from = found[next]
    next += 1
    for to in @with_openings(from).patterns().filter(pattern => goes(direction, from, pattern)) {
      if @score(to).misses < misses { return to }
      if @score(to).misses == misses and @flows(to) == @flows(start) { found.push_unique(to) }
    }
  }

  none
}

// Returns the least that any crossing from `start` ends up missing the served clause by, however
// many steps it takes. Neither that clause nor a higher one may be worse off on the way or at the
// end.
fn Case.best_end(self, start: [Int], served: Int) -> Int {
  (misses, flows) = (@score(start).misses, @flows(start))
  var least = misses[served][0]
  for direction in [-1, 1] {
    var found: List<List<Int>> = [copy start], next = 0
    while next < found.size and least > 0 {
      from = found[next]
      next += 1
      for to in @with_openings(from).patterns().filter(pattern => goes(direction, from, pattern)) {
        later = @score(to).misses
        if any clause in 0..=served { later[clause] > misses[clause] } { continue }
        least = min(least, later[served][0])
        if @flows(to) == flows { found.push_unique(to) }
      }
    }
  }

  least
}

fn check_rest(case: Case) {
  if case.is_refused() { return }

  course = course_of(case)
  (rest, rules) = (course[course.size - 1], case.in_force().steering())
  for direction in [-1, 1] { expect rules.better_ahead(rest, direction) is none }

  for served, clause in rules.clauses {
    if clause.rule is not :neighbors(_) {
      expect rules.best_end(rest, served) == rules.counted_miss(served, rules.release(rest))
    }
  }
}

test "in steady water the gates come to rest, and not short of a better pattern" (seed: u32) {
  var rng = random.new(seed)
  for _ in 0..10 { check_rest(draw_case(edit rng)) }
}

test "nor where a worthwhile crossing is open, whatever lower clauses ask" (seed: u32) {
  var rng = random.new(seed)
  for _ in 0..10 { check_rest(draw_stall(edit rng)) }
}

// This doesn't use the model's plan, but follows the crossings a step at a time.
fn check_concession(case: Case, decision: Decision) {
  rules = case.in_force().steering()
  best =
    rules.patterns().map(pattern => rules.score(pattern).misses).min() else panic("they can stay")
  misses = rules.score(decision.openings).misses
  if misses == best { return }

  loser = decision.overridden.first_where(
    override => misses[override.clause] != best[override.clause]
  ) else panic("the clause that gave way isn't named")
  :clause(served) = loser.by else panic("the gates are blamed")
  expect served < loser.clause and misses[..loser.clause] == best[..loser.clause]
  expect rules.clauses[served].rule is not :neighbors(_)
  expect rules.best_end(decision.openings, served) < best[served][0]
}

test "a clause gives way only to a crossing that's worthwhile for the one that's named" (
  seed: u32,
) {
  var rng = random.new(seed)
  for _ in 0..10 {
    case = draw_stall(edit rng)
    agreement = agreement_of(case)
    for now in course_of(case).map(openings => case.with_openings(openings)) {
      check_concession(now, ask(agreement, now))
    }
  }
}

// Draws cases until a limit with a tolerance governs one. Half of them are stalls.
fn draw_tolerant(edit rng: random.Rng) -> Case {
  is_stall = rng.below(2) == 0
  loop {
    drawn = if is_stall { draw_stall(edit rng) } else { draw_case(edit rng) }
    case = draw_tolerances(edit rng, drawn)
    if not case.is_refused() and not case.range(case.in_force().steering().target().1).is_empty() {
      return case
    }
  }
}

test "where a limit's tolerance applies, each step is the model's, and the gates come to rest" (
  seed: u32,
) {
  var rng = random.new(seed)
  for _ in 0..3 {
    case = draw_tolerant(edit rng)
    agreement = agreement_of(case)
    check_rest(case)
    for now in course_of(case).map(openings => case.with_openings(openings)) {
      check(now)
      check_concession(now, ask(agreement, now))
    }
  }
}

fn Case.with_tolerances(self, tolerance: Int?) -> Case {
  var case = copy self
  for edit clause in case.clauses {
    if edit clause.rule is :at_least(limit) | :at_most(limit) { limit.tolerance = tolerance }
  }

  case
}

// The next three tests don't use the model's choice of openings.
test "tolerances on limits change no target, and nothing at all if they're 0 or don't govern" (
  seed: u32,
) {
  var rng = random.new(seed)
  for _ in 0..5 {
    drawn = if rng.below(2) == 0 { draw_stall(edit rng) } else { draw_case(edit rng) }
    if drawn.is_refused() { continue }

    case = draw_tolerances(edit rng, drawn)
    (before, after) = (answer(drawn), answer(case))
    expect (after.target, after.governing) == (before.target, before.governing)
    expect answer(drawn.with_tolerances(0)) == before
    if case.range(after.governing).is_empty() { expect after == before }
  }
}

test "nor if no openings at all are in the range" (seed: u32) {
  var rng = random.new(seed)
  for _ in 0..10 {
    case = draw_tolerant(edit rng)
    decision = answer(case)
    range = case.range(decision.governing)
    if not case.swift().patterns().any(pattern => range.has(case.release(pattern))) {
      expect decision == answer(case.with_tolerances(none))
    }
  }
}

test "gates in the range stay, unless they break a clause that the target keeps" (seed: u32) {
  var rng = random.new(seed)
  case = draw_tolerant(edit rng)
  agreement = agreement_of(case)
  (rules, first) = (case.in_force(), ask(agreement, case))
  for openings in case.patterns() {
    release = case.release(openings)
    is_content = case.range(first.governing).has(release) and every i in 0..case.clauses.size {
      rules.misses(i, openings, release)[0] == 0 or rules.release_miss(i, first.target) > 0
    }

    if is_content {
      expect ask(agreement, case.with_openings(openings)).openings == openings
    }
  }
}

// A clause's time in force: the minute at which that began, and the band that it's in.
data Spell { since: Int, band: Int }

// Returns the clause's spell at this minute, or none if it's out of force.
fn Case.spell(self, clause: Clause, last: Spell?, minute: Int) -> Spell? {
  if not (clause.seasons.is_empty() or clause.seasons.has(@season())) { return none }

  lines = clause.conditions.map(line => {
    if last is not none and line.until is some(threshold) {
      Condition { ..line, threshold }
    } else {
      line
    }
  })

  is_owed_time = last is some(spell) and minute < spell.since + (clause.hold else 0)
  if not is_owed_time and lines.any(line => not line.holds_at(@water.at(line.gauge))) {
    return none
  }

  var band = 0
  if clause.rule is :bands(bands) {
    for i, higher in bands.higher {
      was_reached = last is some(spell) and spell.band >= i + 1
      start = if was_reached and higher.until is some(level) { level } else { higher.from }
      if @water.upstream >= start { band = i + 1 }
    }
  }

  Spell { since: last?.since else minute, band }
}

// Returns a case with no memory, whose clauses ask for what they do in these spells.
fn Case.during(self, spells: [Spell?]) -> Case {
  clauses = List.filled_by(@clauses.size, i => {
    rule = match (spells[i], @clauses[i].rule) {
      (none, _) => Rule.neighbors([])
      (some(spell), :bands(bands)) => {
        amounts = [bands.lowest] + bands.higher.map(band => band.amount)
        :bands(Bands { ..bands, lowest: amounts[spell.band], higher: [] })
      }
      (some(_), other) => other
    }

    Clause { seasons: [], conditions: [], rule }
  })

  Case { ..self, clauses }
}

test "every decision of a run with a memory is the model's" (seed: u32) {
  var rng = random.new(seed)
  var case = draw_run(edit rng, plain: false)
  if case.is_refused() { return }

  agreement = agreement_of(case)
  var memory = agreement.fresh_memory(), spells = List<Spell?>.filled(case.clauses.size, none)
  for step in 0..30 {
    minute = step * case.step_minutes
    spells = List.filled_by(spells.size, i => case.spell(case.clauses[i], spells[i], minute))
    held = List<Size>.filled_by(spells.size, i => i).filter(i => {
      spells[i] is some(spell)
        and case.spell(case.clauses[i], none, minute)?.band != some(spell.band)
    })

    decision = ask_with(agreement, case, edit memory)
    expect decision == Decision { ..case.during(spells).decide(), held }
    case = draw_next(edit rng, case.with_openings(decision.openings))
  }
}

test "with no until or hold, a memory changes no answer" (seed: u32) {
  var rng = random.new(seed)
  var case = draw_run(edit rng, plain: true)
  if case.is_refused() { return }

  agreement = agreement_of(case)
  var memory = agreement.fresh_memory()
  for _ in 0..30 {
    decision = ask_with(agreement, case, edit memory)
    expect decision == ask(agreement, case) and decision.held.is_empty()
    case = draw_next(edit rng, case.with_openings(decision.openings))
  }
}

test "once the water is steady, the memory and the gates come to rest" (seed: u32) {
  var rng = random.new(seed)
  var case = draw_run(edit rng, plain: false)
  if case.is_refused() { return }

  agreement = agreement_of(case)
  var memory = agreement.fresh_memory(), course = List<(List<Int>, Memory)>()
  for _ in 0..10 {
    case = draw_next(edit rng, case.with_openings(ask_with(agreement, case, edit memory).openings))
  }

  loop {
    openings = ask_with(agreement, case, edit memory).openings
    state = (copy openings, memory.clone())
    if course.last() == some(state) { return }
    expect not course.has(state)
    course.push(state)
    case = case.with_openings(openings)
  }
}
