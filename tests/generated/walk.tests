// Follows crossings a step at a time, with no plan. The independent checks of crossings rest on
// this.

import ./case { Case, Scored, goes }

// Lists every pattern that a crossing from `start` can end at, however many steps it takes. The
// gates all go one way, and each step is to a pattern that `is_allowed`. They go on only from one
// that `is_on_runs`, where each gate passes what it did at the start.
pub fn crossing_ends(
  start: [Int],
  reach: fn([Int]) -> List<List<Int>>,
  is_on_runs: fn([Int]) -> Bool,
  is_allowed: fn([Int]) -> Bool,
) -> List<List<Int>> {
  var ends = Set<List<Int>>()
  for direction in [-1, 1] {
    var found: List<List<Int>> = [copy start], next = 0
    while next < found.size {
      from = found[next]
      next += 1
      for to in reach(from) {
        if goes(direction, from, to) and is_allowed(to) {
          ends.add(to)
          if is_on_runs(to) { found.push_unique(to) }
        }
      }
    }
  }

  ends.keys()
}

// The same for a case, in which a step is allowed or not by its misses of each clause.
pub fn ends_in(case: Case, start: [Int], is_allowed: fn([List<Int>]) -> Bool) -> List<Scored> {
  flows = case.flows(start)
  ends = crossing_ends(
    start,
    from => case.with_openings(from).patterns(),
    to => case.flows(to) == flows,
    to => is_allowed(case.score(to).misses),
  )

  ends.map(end => case.score(end))
}

// Returns the least that any crossing from `start` ends up missing the served clause by. Neither
// that clause nor a higher one may be worse off on the way or at the end.
pub fn best_end(case: Case, start: [Int], served: Int) -> Int {
  misses = case.score(start).misses
  if misses[served][0] == 0 { return 0 }

  ends =
    ends_in(case, start, later => every clause in 0..=served { later[clause] <= misses[clause] })
  ends.map(end => end.misses[served][0]).min() else panic("the gates can stay put")
}
