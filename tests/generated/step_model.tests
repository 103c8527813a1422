// Checks the library against a model of one step, which tries every target and every pattern. The
// model is written from README.md and NOTES.md, so it's an independent check of the target,
// priority, ties and causes. A step in which a clause gives way comes from plan_model.tests, which
// isn't.

import random
import /src/decision { Cause, Decision, Override }
import /src/syntax { Mistake }
import ./ask { agreement_of, answer, ask, course_of }
import ./case { Amount, Bands, Case, Scored, goes, max_target }
import ./draw { draw_case, draw_stall, draw_tangle, draw_tolerances }
import ./plan_model { model_detour }

// Each of the case's clauses has to be in force.
pub fn model_decision(case: Case) -> Decision {
  var decision = case.steering().steer()
  for clause in 0..case.clauses.size {
    miss = case.release_miss(clause, decision.release)
    if case.is_replaced(clause) and miss + case.release_miss(clause, decision.target) > 0 {
      decision.overridden.push(Override { clause, by: :clause(case.highest_band()), miss })
    }
  }

  decision.overridden.sort_by(override => override.clause)
  decision
}

fn Case.steer(self) -> Decision {
  clauses = List<Int>.filled_by(@clauses.size, i => i)
  (target, governing) = @target()
  all = @patterns().map(pattern => @score(pattern))
  best = all.min_by(scored => (scored.misses, @tie_break(scored.pattern, target)))
    else panic("the gates can stay put")
  best_release = @release(best.pattern)
  detour = model_detour(self, best, target, all)
  openings = if detour is some(found) {
    found.pattern
  } else if clauses.any(i => @counted_miss(i, target) < @counted_miss(i, best_release)) {
    @crossed(best, (target - best_release).sign(), all)
  } else {
    best.pattern
  }

  (chosen, release) = (@score(openings), @release(openings))

  var overridden = List<Override>()
  for clause in 0..@clauses.size {
    miss = chosen.misses[clause][0]
    if @release_miss(clause, target) > 0 {
      toward_clause = @release_miss(clause, target) - @release_miss(clause, target + 1)
      winner = @objector(clauses, target, toward_clause) else panic("the target would have moved")
      overridden.push(Override {
        clause,
        by: :clause(winner),
        miss: @release_miss(clause, release),
      })
    } else if detour is some(found)
        and found.served.get(clause) is some(served)
        and (@moves_missed_pair(clause, best, chosen) or not chosen.is_within(best, clause)) {
      overridden.push(Override { clause, by: :clause(served), miss })
    } else if miss > 0 {
      overridden.push(Override { clause, by: cause(clause, best, all), miss })
    }
  }

  Decision { target, governing, openings, release, gap: release - target, overridden }
}

// Of the patterns that differ from the best only along runs of notches with the same flow, returns
// the one in which the gates that have another flow ahead go furthest, and the rest least far.
fn Case.crossed(self, best: Scored, direction: Int, all: [Scored]) -> List<Int> {
  flows = @flows(best.pattern)
  last_flows = @last_flows(direction)
  alike = all.filter(other => {
    other.misses == best.misses
      and @flows(other.pattern) == flows
      and goes(direction, best.pattern, other.pattern)
  })

  chosen = alike.min_by(other => {
    var useful = 0, idle = 0
    for i, notch in other.pattern {
      travel = (notch - best.pattern[i]).abs()
      if last_flows[i] != flows[i] { useful += travel } else { idle += travel }
    }

    (-useful, idle)
  }) else panic("the best is one of them")

  chosen.pattern
}

fn Case.moves_missed_pair(self, clause: Int, from: Scored, to: Scored) -> Bool {
  any i, pair in @pairs(clause) {
    to.misses[clause][i + 1] > 0 and pair.rise(to.pattern) != pair.rise(from.pattern)
  }
}

// Each pattern that's better for the clause was ruled out by a higher one. This names the last.
fn cause(clause: Size, best: Scored, all: [Scored]) -> Cause {
  for higher in reverse 0..clause {
    for other in all {
      was_left = other.misses[..higher] == best.misses[..higher]
      if was_left and other.misses[clause] < best.misses[clause] { return :clause(higher) }
    }
  }

  :gates
}

fn check(case: Case) {
  if case.clauses.any(clause => clause.contradicts_itself()) {
    expect agreement_of(case) fails Mistake { message, .. }
      and message.starts_with("this contradicts an earlier condition")
    return
  }

  agreement = agreement_of(case)
  if case.gates.find_where(gate => case.passes(case.tables[gate.table], 0) is none) is some(first) {
    expect ask(agreement, case) fails :outside_capacity_table(first)
  } else {
    expect ask(agreement, case) == model_decision(case.in_force())
  }
}

test "every part of a decision or a refusal is the model's" (seed: u32) {
  var rng = random.new(seed)
  for _ in 0..10 { check(draw_case(edit rng)) }
}

fn check_course(seed: u32) {
  var rng = random.new(seed)
  case = draw_stall(edit rng)
  for openings in course_of(case) { check(case.with_openings(openings)) }
}

test "each step of a crossing is the model's" (seed: u32) { check_course(seed) }

test "each step is the model's where a crossing that's free now would cost more once settled" {
  check_course(1_902_178_717)
}

fn Case.steered(self) -> (Int, Size, List<Int>) {
  decision = answer(self)
  (decision.target, decision.governing, decision.openings)
}

test "what lower level bands ask for changes neither the target nor the openings" (seed: u32) {
  var rng = random.new(seed)
  for _ in 0..10 {
    case = draw_case(edit rng)
    lowest = Amount { percent: none, fixed: rng.below(max_target) }
    other = case.with_lower_bands(:bands(Bands { lowest, higher: [], tolerance: 0 }))
    if not case.is_refused() { expect other.steered() == case.steered() }
  }
}

test "each step in which a tangle of clauses departs from the best pattern is the model's" (
  seed: u32,
) {
  var rng = random.new(seed)
  case = draw_tangle(edit rng)
  (agreement, all) = (agreement_of(case), case.places())
  for pattern, place in all {
    now = case.with_openings(pattern)
    decision = ask(agreement, now)
    if all[decision.openings].scored.misses != all[place.best].scored.misses {
      expect decision == model_decision(now)
    }
  }
}

// Looks any number of steps ahead for a better pattern. The gates all go one way, and until the
// last step no gate's flow changes and no clause is worse off.
fn Case.better_ahead(self, start: [Int], direction: Int) -> List<Int>? {
  misses = @score(start).misses
  var found: List<List<Int>> = [copy start], next = 0
  while next < found.size {
    from = found[next]
    next += 1
    for to in @with_openings(from).patterns().filter(pattern => goes(direction, from, pattern)) {
      if @score(to).misses < misses { return to }
      if @score(to).misses == misses and @flows(to) == @flows(start) { found.push_unique(to) }
    }
  }

  none
}

// Returns the least that any crossing from `start` ends up missing the served clause by, however
// many steps it takes. Neither that clause nor a higher one may be worse off on the way or at the
// end.
fn Case.best_end(self, start: [Int], served: Int) -> Int {
  (misses, flows) = (@score(start).misses, @flows(start))
  var least = misses[served][0]
  for direction in [-1, 1] {
    var found: List<List<Int>> = [copy start], next = 0
    while next < found.size and least > 0 {
      from = found[next]
      next += 1
      for to in @with_openings(from).patterns().filter(pattern => goes(direction, from, pattern)) {
        later = @score(to).misses
        if any clause in 0..=served { later[clause] > misses[clause] } { continue }
        least = min(least, later[served][0])
        if @flows(to) == flows { found.push_unique(to) }
      }
    }
  }

  least
}

fn check_rest(case: Case) {
  if case.is_refused() { return }

  course = course_of(case)
  (rest, rules) = (course[course.size - 1], case.in_force().steering())
  for direction in [-1, 1] { expect rules.better_ahead(rest, direction) is none }

  for served, clause in rules.clauses {
    if clause.rule is not :neighbors(_) {
      expect rules.best_end(rest, served) == rules.counted_miss(served, rules.release(rest))
    }
  }
}

test "in steady water the gates come to rest, and not short of a better pattern" (seed: u32) {
  var rng = random.new(seed)
  for _ in 0..10 { check_rest(draw_case(edit rng)) }
}

test "nor where a worthwhile crossing is open, whatever lower clauses ask" (seed: u32) {
  var rng = random.new(seed)
  for _ in 0..10 { check_rest(draw_stall(edit rng)) }
}

// This doesn't use the model's plan, but follows the crossings a step at a time.
fn check_concession(case: Case, decision: Decision) {
  rules = case.in_force().steering()
  best =
    rules.patterns().map(pattern => rules.score(pattern).misses).min() else panic("they can stay")
  misses = rules.score(decision.openings).misses
  if misses == best { return }

  loser = decision.overridden.first_where(
    override => misses[override.clause] != best[override.clause]
  ) else panic("the clause that gave way isn't named")
  :clause(served) = loser.by else panic("the gates are blamed")
  expect served < loser.clause and misses[..loser.clause] == best[..loser.clause]
  expect rules.clauses[served].rule is not :neighbors(_)
  expect rules.best_end(decision.openings, served) < best[served][0]
}

test "a clause gives way only to a crossing that's worthwhile for the one that's named" (
  seed: u32,
) {
  var rng = random.new(seed)
  for _ in 0..10 {
    case = draw_stall(edit rng)
    agreement = agreement_of(case)
    for now in course_of(case).map(openings => case.with_openings(openings)) {
      check_concession(now, ask(agreement, now))
    }
  }
}

// Draws cases until a limit with a tolerance governs one. Half of them are stalls.
fn draw_tolerant(edit rng: random.Rng) -> Case {
  is_stall = rng.below(2) == 0
  loop {
    drawn = if is_stall { draw_stall(edit rng) } else { draw_case(edit rng) }
    case = draw_tolerances(edit rng, drawn)
    if not case.is_refused() and not case.range(case.in_force().steering().target().1).is_empty() {
      return case
    }
  }
}

test "where a limit's tolerance applies, each step is the model's, and the gates come to rest" (
  seed: u32,
) {
  var rng = random.new(seed)
  for _ in 0..3 {
    case = draw_tolerant(edit rng)
    agreement = agreement_of(case)
    check_rest(case)
    for now in course_of(case).map(openings => case.with_openings(openings)) {
      check(now)
      check_concession(now, ask(agreement, now))
    }
  }
}

fn Case.with_tolerances(self, tolerance: Int?) -> Case {
  var case = copy self
  for edit clause in case.clauses {
    if edit clause.rule is :at_least(limit) | :at_most(limit) { limit.tolerance = tolerance }
  }

  case
}

// The next three tests don't use the model's choice of openings.
test "tolerances on limits change no target, and nothing at all if they're 0 or don't govern" (
  seed: u32,
) {
  var rng = random.new(seed)
  for _ in 0..5 {
    drawn = if rng.below(2) == 0 { draw_stall(edit rng) } else { draw_case(edit rng) }
    if drawn.is_refused() { continue }

    case = draw_tolerances(edit rng, drawn)
    (before, after) = (answer(drawn), answer(case))
    expect (after.target, after.governing) == (before.target, before.governing)
    expect answer(drawn.with_tolerances(0)) == before
    if case.range(after.governing).is_empty() { expect after == before }
  }
}

test "nor if no openings at all are in the range" (seed: u32) {
  var rng = random.new(seed)
  for _ in 0..10 {
    case = draw_tolerant(edit rng)
    decision = answer(case)
    range = case.range(decision.governing)
    if not case.swift().patterns().any(pattern => range.has(case.release(pattern))) {
      expect decision == answer(case.with_tolerances(none))
    }
  }
}

test "gates in the range stay, unless they break a clause that the target keeps" (seed: u32) {
  var rng = random.new(seed)
  case = draw_tolerant(edit rng)
  agreement = agreement_of(case)
  (rules, first) = (case.in_force(), ask(agreement, case))
  for openings in case.patterns() {
    release = case.release(openings)
    is_content = case.range(first.governing).has(release) and every i in 0..case.clauses.size {
      rules.misses(i, openings, release)[0] == 0 or rules.release_miss(i, first.target) > 0
    }

    if is_content {
      expect ask(agreement, case.with_openings(openings)).openings == openings
    }
  }
}
