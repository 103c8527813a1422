// A model of how a crossing is planned, and of which clauses give way to it.
//
// This is not an independent check of those rules. It mirrors the library's plan, function for
// function, and only lists every crossing where the library searches. So it catches a slip in a
// search, but it would share a mistake in the plan. giving_way.tests and rest.tests check the rules
// themselves, and don't use this file.

import ./case { Case, Clause, Scored, goes }

// A crossing, by the patterns before and after its last step.
data Route { brink: Scored, end: Scored }

fn Route.is_within(self, other: Scored, clause: Int) -> Bool {
  @brink.is_within(other, clause) and @end.is_within(other, clause)
}

// The larger of each two misses of the neighbor clauses.
fn Route.cost(self, clauses: [Clause]) -> List<List<Int>> {
  List.filled_by(clauses.size, clause => {
    if clauses[clause].rule is not :neighbors(_) { return [] }
    (before, after) = (@brink.misses[clause], @end.misses[clause])
    List.filled_by(after.size, i => max(before[i], after[i]))
  })
}

// Every pattern that the gates can get to, in any number of steps, without a change in any flow.
fn Case.along_runs(self, start: [Int]) -> List<Scored> {
  flows = @flows(start)
  @swift().patterns().filter(pattern => @flows(pattern) == flows).map(pattern => @score(pattern))
}

// A clause that crossings are worthwhile for, with an end that's as good as there can be for it.
type Goal = (Size, Scored)

// Of `all` the crossings from `start`, `routes` are those that the clauses leave. `conceded` lists
// the clauses that those can't keep.
data Prospect {
  start: Scored,
  settled: Scored,
  all: List<Route>,
  routes: List<Route>,
  goals: List<Goal>,
  conceded: List<Size>,
}

// This is none if no crossing is worthwhile for any of the first `count` clauses.
fn Case.prospect(self, start: Scored, target: Int, count: Size) -> Prospect? {
  (direction, level) = ((target - @release(start.pattern)).sign(), @along_runs(start.pattern))
  all = level.flat_map(brink => {
    @with_openings(brink.pattern)
      .patterns()
      .filter(end => goes(direction, brink.pattern, end))
      .map(end => Route { brink, end: @score(end) })
  })

  var goals = List<Goal>(), conceded = List<Size>()
  var routes = copy all, standard = copy start, is_harmless = true
  for clause in 0..@clauses.size {
    if @clauses[clause].rule is :neighbors(_) {
      kept = routes.filter(route => route.is_within(standard, clause))
      is_lost =
        goals.any(((goal, _)) => not kept.any(route => @meets(route.end, start, goals, goal)))
      if is_lost { conceded.push(clause) } else { routes = kept }
      if is_lost or not standard.is_within(start, clause) { is_harmless = false }
    } else if is_harmless and clause < count {
      ends = routes.map(route => route.end).filter(end => @meets(end, start, goals, clause))
      if ends.min_by(end => end.misses[clause]) is some(end)
          and end.misses[clause] < start.misses[clause] {
        if goals.is_empty() {
          standard = level
              .filter(other => every higher in 0..clause { other.is_within(start, higher) })
              .min_by(other => other.misses)
            else panic("the start is one")
        }

        goals.push((clause, end))
      }
    }
  }

  (goal, _) = try goals.last()
  routes.retain(route => @meets(route.end, start, goals, goal))
  Prospect { start, settled: standard, all, routes, goals, conceded }
}

fn Prospect.lowest_goal(self) -> Size { @goals[@goals.size - 1].0 }

// Lists the crossings that end as well as they can for this goal, and for those above it.
fn Case.serving(self, prospect: Prospect, goal: Size) -> List<Route> {
  prospect.all.filter(route => @meets(route.end, prospect.start, prospect.goals, goal))
}

// A crossing that costs nothing will do.
fn Case.is_free(self, prospect: Prospect) -> Bool {
  prospect.conceded.is_empty() and @serving(prospect, prospect.lowest_goal()).any(route => {
    every clause in 0..@clauses.size {
      @pairs(clause).is_empty() or route.is_within(prospect.start, clause)
    }
  })
}

// Lists the clauses that would give way to this goal, if no lower one were served.
fn Case.conceded_to(self, prospect: Prospect, goal: Size) -> List<Size> {
  var as_now = @serving(prospect, goal), as_settled = @serving(prospect, goal)
  var conceded = List<Size>()
  for clause in 0..@clauses.size {
    if @pairs(clause).is_empty() { continue }
    standard = if clause < prospect.goals[0].0 { prospect.start } else { prospect.settled }
    now = as_now.filter(route => route.is_within(prospect.start, clause))
    settled = as_settled.filter(route => route.is_within(standard, clause))
    if now.is_empty() or settled.is_empty() {
      conceded.push(clause)
    } else {
      (as_now, as_settled) = (now, settled)
    }
  }

  conceded
}

// Some crossing of the other prospect's ends as well for this one's goal, and leaves the clauses
// down to `last` no worse off than the best pattern does.
fn Case.can_keep(
  self,
  other: Prospect,
  last: Size,
  prospect: Prospect,
  goal: Size,
  best: Scored,
) -> Bool {
  other.all.any(route => {
    @meets(route.end, prospect.start, prospect.goals, goal) and every clause in 0..=last {
      other.start.is_within(best, clause) and route.is_within(best, clause)
    }
  })
}

// Returns the highest goal that needs this clause to give way.
fn Case.served(self, clause: Size, prospect: Prospect, unchosen: Prospect?, best: Scored) -> Size {
  needy = prospect.goals.first_where(((goal, _)) => {
    (not prospect.start.is_within(best, clause) or @conceded_to(prospect, goal).has(clause))
      and not (unchosen is some(other) and @can_keep(other, clause, prospect, goal, best))
  })

  needy?.0 else prospect.lowest_goal()
}

// What each of the first `count` clauses is missed by at the end, as far as it's served.
fn Prospect.outcome(self, count: Size) -> List<List<Int>> {
  var misses = copy @start.misses[..count]
  for (goal, end) in @goals {
    if goal < count { misses[goal] = end.misses[goal] }
  }

  misses
}

// The crossing from the best pattern ends better than the one from the present openings, or as well
// while it keeps the highest clause that would give way to that one.
fn Case.yields_to(self, from_present: Prospect, from_best: Prospect, puller: Size) -> Bool {
  if from_best.outcome(puller) != from_present.outcome(puller) {
    return from_best.outcome(puller) < from_present.outcome(puller)
  }

  goal = from_present.lowest_goal()
  highest = min(@conceded_to(from_present, goal).first() else puller, puller)
  @can_keep(from_best, highest, from_present, goal, from_best.start)
    and not from_best.conceded.any(clause => clause <= highest and clause < puller)
}

// Down to the `last` clause, no limit or band is worse off than at the start, or short of its goal.
fn Case.meets(self, end: Scored, start: Scored, goals: [Goal], last: Size) -> Bool {
  (every clause in 0..=last {
    @clauses[clause].rule is :neighbors(_) or end.is_within(start, clause)
  }) and goals.all(((goal, best)) => goal > last or end.is_within(best, goal))
}

// A step in which clauses give way. `served` says which clause each gives way to.
pub data Detour { pattern: List<Int>, served: Map<Size, Size> }

// Returns none if the gates take the best pattern. `all` has each pattern in reach.
pub fn model_detour(case: Case, best: Scored, target: Int, all: [Scored]) -> Detour? {
  present = case.score(case.gates.map(gate => gate.state.opening))
  clauses = List<Int>.filled_by(case.clauses.size, i => i)
  from_best = case.prospect(best, target, case.clauses.size)
  puller = clauses.find_where(i => present.misses[i] != best.misses[i]) else 0
  is_tie = case.flows(present.pattern) != case.flows(best.pattern)
  from_present = if is_tie { case.prospect(present, target, puller) } else { none }
  if from_present is some(prospect)
      and not (from_best is some(other) and case.yields_to(prospect, other, puller)) {
    return case.detour_along(prospect, from_best, best, target, all)
  }

  prospect = try from_best
  if case.is_free(prospect) { return none }
  detour = case.detour_along(prospect, from_present, best, target, all)
  if detour.served.is_empty() { none } else { detour }
}

// Returns the route that misses the neighbor clauses least.
fn Case.best_route(self, routes: [Route], direction: Int, target: Int) -> Route {
  routes.min_by(route => {
    last_step = @with_openings(route.brink.pattern).tie_break(route.end.pattern, target)
    (route.cost(@clauses), -direction * route.brink.pattern.sum(), last_step)
  }) else panic("a goal has a route")
}

// Lists the gates whose flow the route changes.
fn Case.needed(self, route: Route) -> List<Int> {
  (before, after) = (@flows(route.brink.pattern), @flows(route.end.pattern))
  List<Int>.filled_by(@gates.size, i => i).filter(i => before[i] != after[i])
}

fn Case.detour_along(
  self,
  prospect: Prospect,
  unchosen: Prospect?,
  best: Scored,
  target: Int,
  all: [Scored],
) -> Detour {
  start = prospect.start
  (direction, flows) = ((target - @release(start.pattern)).sign(), @flows(start.pattern))
  var level = @along_runs(start.pattern), routes = @serving(prospect, prospect.lowest_goal())
  var route = @best_route(prospect.routes, direction, target), served = Map<Size, Size>()
  for clause in 0..@clauses.size {
    if @pairs(clause).is_empty() { continue }
    kept = level.filter(other => other.is_within(start, clause))
    others = routes.filter(other => other.is_within(start, clause))
    gets_there = kept.any(other => {
      @needed(route).all(i => (other.pattern[i] - route.brink.pattern[i]) * direction >= 0)
    })

    if prospect.conceded.has(clause) or (not gets_there and others.is_empty()) {
      served[clause] = @served(clause, prospect, unchosen, best)
    } else {
      (level, routes) = (kept, others)
      if not gets_there { route = @best_route(routes, direction, target) }
    }
  }

  (gates, needed) = (List<Int>.filled_by(@gates.size, i => i), @needed(route))
  useful = gates.filter(i => @last_flows(direction)[i] != flows[i])
  chosen = all.filter(other => level.has(other)).min_by(other => {
    travel = gates.map(i => (other.pattern[i] - @gates[i].state.opening) * direction)
    backward = travel.sum(notches => max(-notches, 0))
    (-needed.sum(i => travel[i]), other.misses, -useful.sum(i => travel[i]), backward, travel.sum())
  }) else panic("the start is one")

  for clause in 0..@clauses.size {
    if not chosen.is_within(best, clause) {
      served[clause] = @served(clause, prospect, unchosen, best)
    }
  }

  Detour { pattern: chosen.pattern, served }
}
