const calm = Water { upstream: 5000, downstream: 1000, inflow: 250 }

fn always_in_force(rule: Rule) -> Clause {
  Clause { name: "1", title: "", priority: 1, seasons: none, conditions: [], rule }
}

// What the clause asks for with a fresh memory.
fn Clause.first_demand(self, situation: Situation) -> Demand {
  @demand(@standing(Standing {}, situation, 1), situation)
}

fn aim_at(upstream: Level) -> Int? {
  higher: List<Band> = [
    Band { from: 4000, amount: Amount { percent: 75 } },
    Band { from: 5000, amount: Amount { percent: 100, fixed: 40 } },
  ]

  bands = Bands { lowest: Amount { percent: 100, fixed: -300 }, higher, tolerance: 10 }
  situation = Situation { season: 0, water: Water { ..calm, upstream }, gates: [] }
  :release(limit) = always_in_force(:bands(bands)).first_demand(situation) else return none
  limit.aim
}

test aim_at {
  3999 => some(0)
  4000 => some(188)
  4999 => some(188)
  5000 => some(290)
}

test "a clause needs its season and all of its conditions" {
  conditions: List<Condition> = [
    Condition { gauge: :head, range: Span.at_least(4000) },
    Condition { gauge: :inflow, range: Span.at_most(250) },
  ]

  clause = Clause {
    ..always_in_force(:at_most(Limit { amount: Amount { fixed: 90 } })),
    seasons: some([1]),
    conditions,
  }

  season = each(0, 1)
  water = each(calm, Water { ..calm, downstream: 1001 }, Water { ..calm, inflow: 251 })
  demand = clause.first_demand(Situation { season, water, gates: [] })
  if season == 1 and water == calm {
    expect demand == :release(ReleaseLimit { allowed: Span.at_most(90) })
  } else {
    expect demand == :nothing
  }
}

test "a broken gate lifts only the neighbor rules that say so" {
  limit = PairLimit { left: 0, rise: Span.around(0, 1) }
  unless_broken = each(false, true)
  broken = each(0..3)
  gates = List.filled_by(3, i => GateState { opening: 0, is_broken: i == broken })
  clause = always_in_force(:neighbors([NeighborRule { limit, unless_broken }]))
  expected: List<PairLimit> = if unless_broken and broken < 2 { [] } else { [limit] }
  expect clause.first_demand(Situation { season: 0, water: calm, gates }) == :pattern(expected)
}
