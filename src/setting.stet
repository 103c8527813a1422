// Chooses a step's openings, and keeps what it takes to say why they miss a clause.

import ./choice { Choice, is_in_reach, present_flow, release_of, total_flow }
import ./crossing { is_worthwhile }
import ./demand { Demand, are_for }
import ./footprint { is_always_small, step_is_small }
import ./giving_way { Step, is_spared }
import ./priority { Ranking }
import ./span { everything }
import ./target { Target }

// The gates take `best`, which is the best pattern in reach by priority, unless some clause gives
// way to a `step` of a crossing. The release is that of the one that they take.
pub data Setting { ranking: Ranking, best: List<Int>, step: Step?, release: Int }

pub fn Setting.choose(gates: [Choice], ranked: [Demand], target: Target) -> Setting {
  proved require is_always_small(gates), are_for(ranked, gates.size), everything.holds(target.flow)
  claim result.is_for(gates, ranked)

  proof step_is_small(gates, gates)
  ranking = Ranking.of(gates, ranked)
  var best = ranking.best_pattern(gates, target.flow)
  if Step.instead_of(best, gates, ranked, target) is some(step) {
    release = release_of(gates, step.openings)
    return Setting { ranking, best, step, release }
  }

  // The gates may still cross where that costs no clause, which leaves the pattern as good.
  release = release_of(gates, best)
  if target.direction_from(release, ranked) is some(direction) {
    best = ranking.cross(gates, best, direction)
  }

  Setting { ranking, best, step: none, release }
}

pub fn Setting.openings(self) -> [Int] {
  if @step is some(step) { step.openings } else { @best }
}

// Returns the higher clause that this one's miss is put down to. That's none if the gates couldn't
// have done better anyway.
pub fn Setting.overrider(self, clause: Size, gates: [Choice], ranked: [Demand]) -> Size? {
  proved require @is_for(gates, ranked), are_for(ranked, gates.size), clause < ranked.size

  spec demand = ranked[clause]
  claim if result is some(winner) { winner < clause and ranked[winner] is not :nothing }
  claim is_spared(demand, gates, @openings(), @best)
    or (result is some(served) and is_worthwhile(gates, ranked, served, @openings(), @best))
  claim result is not none or every other: List<Int> {
    if is_in_reach(gates, other) {
      demand.missed_by(other, total_flow(gates, other)) >= demand.missed_by(@openings(), @release)
    }
  }

  if @step is some(step) and step.overrider(clause, ranked[clause], @best, gates) is some(served) {
    return served
  }

  @ranking.overrider(clause, gates, ranked)
}

pub spec fn Setting.is_for(self, gates: [Choice], ranked: [Demand]) -> Bool {
  is_always_small(gates)
    and @ranking.is_of(gates, ranked)
    and @ranking.leaves(gates, @best)
    and (if @step is some(step) { step.can_replace(@best, gates, ranked) })
    and @release == total_flow(gates, @openings())
    and (@release == total_flow(gates, @best) or @release == present_flow(gates))
}
