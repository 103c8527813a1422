// Why a step is on the way to a worthwhile end. None of this is built.

part of giving_way

proof fn part_of_run_is_run(whole: Leeway, narrow: Leeway, gates: [Choice]) {
  require whole.is_for(gates), narrow.is_valid(), narrow.is_inside(whole.notches)
  claim narrow.is_for(gates)
}

proof fn runs_pass_the_same(runs: Leeway, gates: [Choice], these: [Int], those: [Int]) {
  require runs.is_for(gates), are_in(runs.notches, these), are_in(runs.notches, those)
  claim every i, gate in gates { gate.passes(these[i]) == gate.passes(those[i]) }
  claim total_flow(gates, these) == total_flow(gates, those)
}

// Each gate is at whichever of its two notches is further along.
spec fn further(direction: Direction, these: [Int], those: [Int]) -> [Int] {
  require these.size == those.size

  range_list(0, these.size)
    .map(i => if direction is :open { max(these[i], those[i]) } else { min(these[i], those[i]) })
}

proof fn further_spares(
  direction: Direction,
  these: [Int],
  those: [Int],
  release: Int,
  other_release: Int,
  start: [Int],
  start_release: Int,
  demands: [Demand],
  served: Int,
) {
  require these.size == those.size, are_for(demands, these.size)
  require spares(demands, served, these, release, start, start_release)
  require spares(demands, served, those, other_release, start, start_release)
  claim spares(demands, served, further(direction, these, those), release, start, start_release)
}

// A gate may already be past where the plan has it. It can stay there, since it passes the same
// flow, and no pair is worse off than in both patterns.
proof fn step_is_worthwhile(
  plan: Plan,
  crossing: Crossing,
  served: Int,
  openings: [Int],
  gates: [Choice],
  demands: [Demand],
) {
  spec leeway = plan.leeway
  spec start = plan.start
  spec release = total_flow(gates, start)

  require leeway.is_for(gates), are_for(demands, gates.size), plan.is_worthwhile(gates, demands)
  require served <= plan.lowest_goal().clause,
    gains(plan.lowest_goal().window, release, demands, served)
  require plan.has(crossing, gates),
    are_in(leeway.notches, openings),
    total_flow(gates, openings) == release
  require spares(demands, served, openings, release, start, release)

  claim is_worthwhile(gates, demands, served, openings, start)

  brink = further(leeway.direction, crossing.brink, openings)
  end = further(leeway.direction, crossing.end, openings)
  end_release = total_flow(gates, crossing.end)
  runs_pass_the_same(leeway, gates, brink, openings)
  prove every i, gate in gates { gate.passes(end[i]) == gate.passes(crossing.end[i]) }
  prove total_flow(gates, end) == end_release
  further_spares(
    leeway.direction, crossing.brink, openings, release, release, start, release, demands, served,
  )
  further_spares(
    leeway.direction, crossing.end, openings, end_release, release, start, release, demands, served,
  )
  prove is_crossing(gates, openings, brink, end)
}

// If the served clause and those above it are no worse off at `start` than with `best`, a crossing
// that's worthwhile from the one is worthwhile in place of the other.
proof fn worthwhile_from_as_good(
  gates: [Choice],
  demands: [Demand],
  served: Int,
  openings: [Int],
  start: [Int],
  best: [Int],
) {
  require is_worthwhile(gates, demands, served, openings, start)
  require spares(demands, served, start, total_flow(gates, start), best, total_flow(gates, best))
  claim is_worthwhile(gates, demands, served, openings, best)

  prove every these: List<Int>, release: Int {
    if spares(demands, served, these, release, start, total_flow(gates, start)) {
      spares(demands, served, these, release, best, total_flow(gates, best))
    }
  }
}
