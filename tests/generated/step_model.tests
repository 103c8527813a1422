// Checks the library against a model of one step, which tries every target and every pattern. The
// model is written from README.md and NOTES.md, so it's an independent check of the target,
// priority, ties and causes. A step in which a clause gives way comes from plan_model.tests, which
// isn't.

import random
import /src/decision { Cause, Decision, Override }
import /src/syntax { Mistake }
import ./ask { agreement_of, answer, ask, course_of }
import ./case { Amount, Bands, Case, Scored, goes, max_target }
import ./draw { draw_case, draw_stall, draw_tangle }
import ./plan_model { model_detour }

// Each of the case's clauses has to be in force.
pub fn model_decision(case: Case) -> Decision {
  var decision = case.ranked().steer()
  for clause in 0..case.clauses.size {
    miss = case.release_miss(clause, decision.release)
    if case.is_replaced(clause) and miss + case.release_miss(clause, decision.target) > 0 {
      decision.overridden.push(Override { clause, by: :clause(case.highest_band()), miss })
    }
  }

  decision.overridden.sort_by(override => override.clause)
  decision
}

fn Case.steer(self) -> Decision {
  clauses = List<Int>.filled_by(@clauses.size, i => i)
  (target, governing) = @target()
  all = @patterns().map(pattern => @score(pattern))
  best = all.min_by(scored => (scored.misses, @tie_break(scored.pattern, target)))
    else panic("the gates can stay put")
  best_release = @release(best.pattern)
  detour = model_detour(self, best, target, all)
  openings = if detour is some(found) {
    found.pattern
  } else if clauses.any(i => @counted_miss(i, target) < @counted_miss(i, best_release)) {
    @crossed(best, (target - best_release).sign(), all)
  } else {
    best.pattern
  }

  (chosen, release) = (@score(openings), @release(openings))

  var overridden = List<Override>()
  for clause in 0..@clauses.size {
    miss = chosen.misses[clause][0]
    if @release_miss(clause, target) > 0 {
      toward_clause = @release_miss(clause, target) - @release_miss(clause, target + 1)
      winner = @objector(clauses, target, toward_clause) else panic("the target would have moved")
      overridden.push(Override {
        clause,
        by: :clause(winner),
        miss: @release_miss(clause, release),
      })
    } else if detour is some(found)
        and found.served.get(clause) is some(served)
        and (@moves_missed_pair(clause, best, chosen) or not chosen.is_within(best, clause)) {
      overridden.push(Override { clause, by: :clause(served), miss })
    } else if miss > 0 {
      overridden.push(Override { clause, by: cause(clause, best, all), miss })
    }
  }

  Decision { target, governing, openings, release, gap: release - target, overridden }
}

// Of the patterns that differ from the best only along runs of notches with the same flow, returns
// the one in which the gates that have another flow ahead go furthest, and the rest least far.
fn Case.crossed(self, best: Scored, direction: Int, all: [Scored]) -> List<Int> {
  flows = @flows(best.pattern)
  last_flows = @last_flows(direction)
  alike = all.filter(other => {
    other.misses == best.misses
      and @flows(other.pattern) == flows
      and goes(direction, best.pattern, other.pattern)
  })

  chosen = alike.min_by(other => {
    var useful = 0, idle = 0
    for i, notch in other.pattern {
      travel = (notch - best.pattern[i]).abs()
      if last_flows[i] != flows[i] { useful += travel } else { idle += travel }
    }

    (-useful, idle)
  }) else panic("the best is one of them")

  chosen.pattern
}

fn Case.moves_missed_pair(self, clause: Int, from: Scored, to: Scored) -> Bool {
  any i, pair in @pairs(clause) {
    to.misses[clause][i + 1] > 0 and pair.rise(to.pattern) != pair.rise(from.pattern)
  }
}

// Each pattern that's better for the clause was ruled out by a higher one. This names the last.
fn cause(clause: Size, best: Scored, all: [Scored]) -> Cause {
  for higher in reverse 0..clause {
    for other in all {
      was_left = other.misses[..higher] == best.misses[..higher]
      if was_left and other.misses[clause] < best.misses[clause] { return :clause(higher) }
    }
  }

  :gates
}

pub fn check_against_model(case: Case) {
  if case.clauses.any(clause => clause.contradicts_itself()) {
    expect agreement_of(case) fails Mistake { message, .. }
      and message.starts_with("this contradicts an earlier condition")
    return
  }

  agreement = agreement_of(case)
  if case.gates.find_where(gate => case.passes(case.tables[gate.table], 0) is none) is some(first) {
    expect ask(agreement, case) fails :outside_capacity_table(first)
  } else {
    expect ask(agreement, case) == model_decision(case.in_force())
  }
}

test "every part of a decision or a refusal is the model's" (seed: u32) {
  var rng = random.new(seed)
  for _ in 0..10 { check_against_model(draw_case(edit rng)) }
}

fn check_course(seed: u32) {
  var rng = random.new(seed)
  case = draw_stall(edit rng)
  for openings in course_of(case) { check_against_model(case.with_openings(openings)) }
}

test "each step of a crossing is the model's" (seed: u32) { check_course(seed) }

test "each step is the model's where a crossing that's free now would cost more once settled" {
  check_course(1_902_178_717)
}

fn Case.steered(self) -> (Int, Size, List<Int>) {
  decision = answer(self)
  (decision.target, decision.governing, decision.openings)
}

test "what lower level bands ask for changes neither the target nor the openings" (seed: u32) {
  var rng = random.new(seed)
  for _ in 0..10 {
    case = draw_case(edit rng)
    lowest = Amount { percent: none, fixed: rng.below(max_target) }
    other = case.with_lower_bands(:bands(Bands { lowest, higher: [], tolerance: 0 }))
    if not case.is_refused() { expect other.steered() == case.steered() }
  }
}

test "each step in which a tangle of clauses departs from the best pattern is the model's" (
  seed: u32,
) {
  var rng = random.new(seed)
  case = draw_tangle(edit rng)
  (agreement, all) = (agreement_of(case), case.places())
  for pattern, place in all {
    now = case.with_openings(pattern)
    decision = ask(agreement, now)
    if all[decision.openings].scored.misses != all[place.best].scored.misses {
      expect decision == model_decision(now)
    }
  }
}
