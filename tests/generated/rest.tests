// Checks where the gates come to rest in steady water, by following each crossing from there. It
// uses neither the model of a step nor that of a plan.

import random
import ./ask { course_of }
import ./case { Case }
import ./draw { draw_case, draw_stall }
import ./walk { best_end, ends_in }

pub fn check_rest(case: Case) {
  if case.is_refused() { return }

  course = course_of(case)
  (rest, rules) = (course[course.size - 1], case.in_force().ranked())

  // No better pattern lies beyond steps that cost nothing.
  misses = rules.score(rest).misses
  expect ends_in(rules, rest, later => later <= misses).all(end => end.misses == misses)

  // Nor could a limit or level bands gain by a crossing, even at a cost to lower clauses.
  for served, clause in rules.clauses {
    if clause.rule is not :neighbors(_) {
      expect best_end(rules, rest, served) == rules.counted_miss(served, rules.release(rest))
    }
  }
}

test "in steady water the gates come to rest, and not short of a better pattern" (seed: u32) {
  var rng = random.new(seed)
  for _ in 0..10 { check_rest(draw_case(edit rng)) }
}

test "the gates don't rest where a worthwhile crossing is open, whatever lower clauses ask" (
  seed: u32,
) {
  var rng = random.new(seed)
  for _ in 0..10 { check_rest(draw_stall(edit rng)) }
}
