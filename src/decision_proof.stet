// The claims on priority in terms of choices, and why they say what those of meaning.stet do. None
// of this is built.

part of decision

// The ranked demands are what was asked, but for replaced bands and clauses that the target breaks.
// Those it breaks only by priority.
spec fn stands_for(ranked: [Demand], asked: [Demand], target: Int) -> Bool {
  ranked.size == asked.size
    and follows_priority(ranked, target, 0)
    and every clause, demand in ranked {
      if is_replaced(asked, clause) {
        demand is :nothing
      } else if asked[clause].allows_flow(target) {
        demand == asked[clause]
      } else {
        not demand.allows_flow(target)
      }
    }
}

spec fn can_resolve(gates: [Choice], asked: [Demand], target: Target, ranked: [Demand]) -> Bool {
  everything.holds(target.flow)
    and has_aim(asked)
    and have_no_range(asked)
    and are_for(asked, gates.size)
    and are_for(ranked, gates.size)
    and stands_for(ranked, asked, target.flow)
}

// Of the first `count` clauses, just those that give way are listed, each with its miss and a fair
// cause. Any that's worse off than with the best pattern has an excuse.
spec fn accounts_for(
  overridden: [Override],
  count: Int,
  setting: Setting,
  gates: [Choice],
  asked: [Demand],
  target: Int,
  ranked: [Demand],
) -> Bool {
  require 0 <= count <= asked.size == ranked.size

  (openings, release) = (setting.openings(), setting.release)
  (every override in overridden {
    override.clause < count
      and gives_way(asked[override.clause], target, openings, release)
      and override.miss == asked[override.clause].missed_by(openings, release)
      and is_fair(override, gates, asked)
  })
    and (every clause in 0..count {
      if gives_way(asked[clause], target, openings, release) {
        overridden.any(override => override.clause == clause)
      }
    })
    and every clause in 0..count {
      is_excused(clause, overridden, target, openings, setting.best, gates, ranked)
    }
}

spec fn is_best(gates: [Choice], ranked: [Demand], best: [Int]) -> Bool {
  is_in_reach(gates, best) and every other: List<Int> {
    if is_in_reach(gates, other) {
      beats(ranked, ranked.size, best, total_flow(gates, best), other, total_flow(gates, other))
    }
  }
}

spec fn Decision.departs_fairly(self, best: [Int], gates: [Choice], ranked: [Demand]) -> Bool {
  (@release == total_flow(gates, best) or @release == present_flow(gates))
    and every clause in 0..ranked.size {
      is_excused(clause, @overridden, @target, @openings, best, gates, ranked)
    }
}

spec fn is_excused(
  clause: Int,
  overridden: [Override],
  target: Int,
  openings: [Int],
  best: [Int],
  gates: [Choice],
  ranked: [Demand],
) -> Bool {
  require 0 <= clause < ranked.size

  is_spared(ranked[clause], gates, openings, best) or any served in 0..clause {
    is_worthwhile(gates, ranked, served, openings, best)
      and (blames(overridden, clause, served) or not ranked[clause].allows_flow(target))
  }
}

spec fn is_fair(override: Override, gates: [Choice], asked: [Demand]) -> Bool {
  demand = asked.get(override.clause) else return false
  match override.by {
    :clause(winner) => winner < override.clause
      and not is_replaced(asked, winner)
      and if is_replaced(asked, override.clause) { is_highest_band(asked, winner) }
    :gates => not is_replaced(asked, override.clause) and every other: List<Int> {
      if is_in_reach(gates, other) {
        demand.missed_by(other, total_flow(gates, other)) >= override.miss
      }
    }
  }
}

proof fn choices_are_meant(
  terms: Terms,
  reading: Reading,
  gates: [Choice],
  ranked: [Demand],
  decision: Decision,
) {
  require gates.size == terms.gates.size == reading.gates.size
  require every i, gate in gates {
    gate.flows.size == terms.gates[i].top_notch + 1
      and gate.opening == reading.gates[i].opening
      and gate.travel == terms.gates[i].travel(reading.gates[i])
      and every notch: Int { gate.passes(notch) == gate_passes(terms, reading, i, notch) }
  }

  require every openings: List<Int> {
    is_in_reach(gates, openings) == can_move_to(terms, reading, openings)
      and total_flow(gates, openings) == release_at(terms, reading, openings)
  }

  require decision.release == total_flow(gates, decision.openings)
  require any best: List<Int> {
    is_best(gates, ranked, best) and decision.departs_fairly(best, gates, ranked)
  }

  claim any best: List<Int> {
    is_best_at(terms, reading, ranked, best)
      and departs_only_to_cross(terms, reading, ranked, decision, best)
  }

  prove gates.map(gate => gate.opening) == reading.gates.map(gate => gate.opening)
  prove every brink: List<Int>, end: List<Int> {
    if is_crossing(gates, decision.openings, brink, end) {
      is_crossing_at(terms, reading, decision.openings, brink, end)
    }
  }

  prove every served: Int, best: List<Int> {
    if is_worthwhile(gates, ranked, served, decision.openings, best) {
      is_worthwhile_at(terms, reading, ranked, served, decision.openings, best)
    }
  }

  prove every best: List<Int> {
    if is_best(gates, ranked, best) and decision.departs_fairly(best, gates, ranked) {
      is_best_at(terms, reading, ranked, best)
        and departs_only_to_cross(terms, reading, ranked, decision, best)
    }
  }
}

// Apart from its list of held clauses, the decision is a function of what the clauses ask for, and
// of nothing else that the memory has.
pub spec fn is_resolved_from(
  terms: Terms,
  reading: Reading,
  asked: [Demand],
  decision: Decision,
) -> Bool {
  check_reading(terms, reading) returns situation
    and has_aim(asked)
    and are_for(asked, terms.gates.size)
    and have_no_range(asked)
    and asked.size == terms.clauses.size
    and answer(terms, reading, situation, asked) returns plain
    and decision == Decision { ..plain, held: decision.held }
}
