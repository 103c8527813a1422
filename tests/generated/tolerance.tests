// Checks a tolerance on a limit. Only the first test uses the model's choice of openings.

import random
import ./ask { agreement_of, answer, ask, course_of }
import ./case { Case }
import ./draw { draw_case, draw_stall, draw_tolerances }
import ./giving_way { check_concession }
import ./rest { check_rest }
import ./step_model { check_against_model }

// Draws cases until a limit with a tolerance governs one. Half of them are stalls.
fn draw_tolerant(edit rng: random.Rng) -> Case {
  is_stall = rng.below(2) == 0
  loop {
    drawn = if is_stall { draw_stall(edit rng) } else { draw_case(edit rng) }
    case = draw_tolerances(edit rng, drawn)
    if not case.is_refused() and not case.range(case.in_force().ranked().target().1).is_empty() {
      return case
    }
  }
}

test "where a limit's tolerance applies, each step is the model's, and the gates come to rest" (
  seed: u32,
) {
  var rng = random.new(seed)
  for _ in 0..3 {
    case = draw_tolerant(edit rng)
    agreement = agreement_of(case)
    check_rest(case)
    for now in course_of(case).map(openings => case.with_openings(openings)) {
      check_against_model(now)
      check_concession(now, ask(agreement, now))
    }
  }
}

fn Case.with_tolerances(self, tolerance: Int?) -> Case {
  var case = copy self
  for edit clause in case.clauses {
    if edit clause.rule is :at_least(limit) | :at_most(limit) { limit.tolerance = tolerance }
  }

  case
}

test "tolerances on limits change no target, and nothing at all if they're 0 or don't govern" (
  seed: u32,
) {
  var rng = random.new(seed)
  for _ in 0..5 {
    drawn = if rng.below(2) == 0 { draw_stall(edit rng) } else { draw_case(edit rng) }
    if drawn.is_refused() { continue }

    case = draw_tolerances(edit rng, drawn)
    (before, after) = (answer(drawn), answer(case))
    expect (after.target, after.governing) == (before.target, before.governing)
    expect answer(drawn.with_tolerances(0)) == before
    if case.range(after.governing).is_empty() { expect after == before }
  }
}

test "a limit's tolerance changes nothing if no openings at all are in its range" (seed: u32) {
  var rng = random.new(seed)
  for _ in 0..10 {
    case = draw_tolerant(edit rng)
    decision = answer(case)
    range = case.range(decision.governing)
    if not case.swift().patterns().any(pattern => range.has(case.release(pattern))) {
      expect decision == answer(case.with_tolerances(none))
    }
  }
}

test "gates in the range stay, unless they break a clause that the target keeps" (seed: u32) {
  var rng = random.new(seed)
  case = draw_tolerant(edit rng)
  agreement = agreement_of(case)
  (rules, first) = (case.in_force(), ask(agreement, case))
  for openings in case.patterns() {
    release = case.release(openings)
    is_content = case.range(first.governing).has(release) and every i in 0..case.clauses.size {
      rules.misses(i, openings, release)[0] == 0 or rules.release_miss(i, first.target) > 0
    }

    if is_content {
      expect ask(agreement, case.with_openings(openings)).openings == openings
    }
  }
}
