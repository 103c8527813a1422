// One step's decision: the target, the openings, and an account of what had to give way.

part decision_proof

import ./calendar { Date, season_on }
import ./choice { Choice, is_in_reach, present_flow, total_flow }
import ./clause { Clause, Situation }
import ./crossing { is_crossing, is_worthwhile }
import ./demand { Demand, are_for, beats, have_no_range }
import ./footprint { every_step_is_small, is_always_small }
import ./gate { GateState }
import ./giving_way { is_spared }
import ./meaning {
  can_move_to, clause_is_meant, demands_at, departs_only_to_cross, describes, gate_passes,
  has_notch, is_best_at, is_crossing_at, is_held, is_memory_after, is_on_table, is_possible,
  is_possible_memory, is_right_for, is_sound, is_standing_after, is_worthwhile_at, lists_held,
  range_at, release_at, with_range_at,
}
import ./memory { Memory }
import ./setting { Setting }
import ./span { everything }
import ./target {
  Target, follows_priority, has_aim, highest_aim, is_highest_band, is_replaced, is_settled_from,
  seeks_aim, steering_of, with_range, without_replaced_bands,
}
import ./terms { Terms }
import ./water { Flow, Level, Water }

// What the simulator knows at the start of a step. These are plain numbers so that a bad one is
// refused, where a bad Level or Flow from C would end the process.
pub data Reading {
  date: Date,
  upstream: Int,       // Millimeters above the agreement's datum.
  downstream: Int,     // Millimeters above the agreement's datum.
  inflow: Int,         // Cubic meters a second.
  gates: [GateState],  // One for each gate, in the agreement's order.
}

pub type BadReading =
  | no_such_date
  | level_out_of_range
  | inflow_out_of_range
  | wrong_gate_count
  | no_such_notch(Size)           // This gate's opening isn't one that it has.
  | outside_capacity_table(Size)  // This gate's table doesn't cover the levels.
  | impossible_memory             // The agreement's lines don't allow for it.
  | needs_memory                  // The agreement has an `until` or a `hold`, so use `decide_with`.

// Flows are in cubic meters a second. A clause is given by its position in the outline's clauses.
pub data Decision {
  target: Int,                 // The release that the clauses ask for.
  governing: Size,             // The clause that set the target.
  openings: List<Int>,         // The next notch of each gate.
  release: Int,                // What those openings pass at the reading's levels.
  gap: Int,                    // The release minus the target, so a shortfall is negative.
  overridden: List<Override>,  // Each clause that the target or the openings break.
  held: List<Size> = [],       // Each clause that only the memory keeps in force, or in its band.
}

pub data Override {
  clause: Size,
  by: Cause,
  // How far the openings are from keeping the clause, as a flow, or in notches for neighbor rules.
  // It's 0 if only the target breaks the clause.
  miss: Int,
}

// A clause gives way to a higher clause, or to the gates' speed, capacity, notches or faults.
pub type Cause = clause(Size) | gates

// Agreement.decide_with has the same claims, and puts them into words.
pub fn decide(terms: Terms, reading: Reading, edit memory: Memory) -> Decision {
  spec last = old memory.clauses
  spec meant = demands_at(terms, reading, last)  // `asked` is proved to be this, below.

  claim succeeds == (is_possible(terms, reading) and is_possible_memory(terms, last))
  claim if fails BadReading.no_such_notch(gate) { not has_notch(terms, reading, gate) }
  claim if fails BadReading.outside_capacity_table(gate) { not is_on_table(terms, reading, gate) }
  claim if succeeds { is_right_for(terms, reading, meant, result) }
  claim if succeeds { is_resolved_from(terms, reading, meant, result) }
  claim if fails { memory.clauses == last }
  claim if succeeds {
    is_memory_after(terms, reading, last, memory.clauses)
      and is_possible_memory(terms, memory.clauses)
      and lists_held(terms, reading, last, result.held)
  }

  if not memory.fits(terms) { fail BadReading.impossible_memory }
  situation = check_reading(terms, reading)
  next = memory.after(terms, situation)
  (asked, held) = (next.demands(terms, situation), next.held(terms, situation))
  prove every i, clause in terms.clauses {
    is_standing_after(terms, reading, clause, last[i], next.clauses[i])
      and asked[i] == meant[i]
      and (any listed in held { listed == i }) == is_held(terms, reading, clause, last[i])
  } by {
    clause_is_meant(terms, reading, situation, clause, last[i])
  }

  prove asked == meant

  // This can still refuse the reading, so the memory only changes after it.
  decision = answer(terms, reading, situation, asked)
  memory = next
  Decision { ..decision, held }
}

// Decides the step, once it's known what each clause asks for.
fn answer(terms: Terms, reading: Reading, situation: Situation, asked: [Demand]) -> Decision {
  proved require is_sound(terms, reading), describes(situation, terms, reading)
  proved require has_aim(asked), are_for(asked, terms.gates.size)
  proved require have_no_range(asked), asked.size == terms.clauses.size
  claim succeeds == is_possible(terms, reading)
  claim if fails {
    fails BadReading.outside_capacity_table(gate) and not is_on_table(terms, reading, gate)
  }

  claim if succeeds { is_right_for(terms, reading, asked, result) }

  flows = terms.tables.map(table => table.flows(situation.water))
  gates = choices(terms, reading.gates, flows)
  prove every i, gate in gates {
    every notch: Int { gate.passes(notch) == gate_passes(terms, reading, i, notch) }
  }

  // So the choices allow just the openings that the agreement does, and pass the same flows.
  prove every openings: List<Int> {
    is_in_reach(gates, openings) == can_move_to(terms, reading, openings)
      and total_flow(gates, openings) == release_at(terms, reading, openings)
  }

  proof every_step_is_small(terms.gates, terms.tables, gates)

  (target, ranked) = steer(asked, terms.clauses, situation.water)
  prove terms.clauses[target.governing].range(situation.water)
    == range_at(terms, reading, target.governing)
  decision = resolve(gates, asked, target, ranked)
  proof choices_are_meant(terms, reading, gates, ranked, decision)
  decision
}

// Returns the target, and the demands as they're ranked for the openings.
fn steer(asked: [Demand], clauses: [Clause], water: Water) -> (Target, List<Demand>) {
  proved require has_aim(asked), asked.size == clauses.size
  claim follows_priority(steering_of(asked), result.0.flow, 0)
    and seeks_aim(steering_of(asked), result.0.flow)
  claim steering_of(asked).get(result.0.governing) is some(:release(limit))
    and limit.allowed.holds(result.0.flow)
  claim result.1
    == with_range(steering_of(asked), result.0, clauses[result.0.governing].range(water))
  claim is_settled_from(steering_of(asked), result.0.flow, result.0.governing)
  claim stands_for(result.1, asked, result.0.flow)

  steering = without_replaced_bands(asked)
  target = Target.settle(steering)
  var ranked = steering
  if clauses[target.governing].range(water) is some(range) {
    target.apply_range(edit ranked, range)
  }

  (target, ranked)
}

fn resolve(gates: [Choice], asked: [Demand], target: Target, ranked: [Demand]) -> Decision {
  proved require is_always_small(gates), can_resolve(gates, asked, target, ranked)
  claim is_in_reach(gates, result.openings)
  claim result.release == total_flow(gates, result.openings)
  claim result.gap == result.release - result.target
  claim result.target == target.flow and result.governing == target.governing
  claim result.names_overridden(asked)
  claim any best: List<Int> {
    is_best(gates, ranked, best) and result.departs_fairly(best, gates, ranked)
  }

  claim every other: List<Int> {
    if is_in_reach(gates, other) {
      blames_gates_fairly(result.overridden, asked, other, total_flow(gates, other))
    }
  }

  setting = Setting.choose(gates, ranked, target)
  overridden = list_overridden(setting, gates, asked, target, ranked)
  (openings, release) = (setting.openings(), setting.release)
  prove is_best(gates, ranked, setting.best)
  gap = release - target.flow
  Decision { target: target.flow, governing: target.governing, openings, release, gap, overridden }
}

// Lists each clause that the target or the setting breaks, with its cause.
fn list_overridden(
  setting: Setting,
  gates: [Choice],
  asked: [Demand],
  target: Target,
  ranked: [Demand],
) -> List<Override> {
  proved require setting.is_for(gates, ranked), can_resolve(gates, asked, target, ranked)
  claim accounts_for(result, asked.size, setting, gates, asked, target.flow, ranked)

  highest_band = highest_aim(asked).governing
  var overridden = List<Override>()
  for clause, demand in asked {
    invariant accounts_for(overridden, clause, setting, gates, asked, target.flow, ranked)

    miss = demand.miss(setting.openings(), setting.release)
    if miss == 0 and not target.breaks(demand) { continue }

    // Replaced bands had no say in the target or the setting, so neither knows why they're missed.
    by = if demand.is_band() and clause != highest_band {
      Cause.clause(highest_band)
    } else if target.overrider(clause, ranked) is some(winner) {
      :clause(winner)
    } else if setting.overrider(clause, gates, ranked) is some(winner) {
      :clause(winner)
    } else {
      :gates
    }

    overridden.push(Override { clause, by, miss })
  }

  overridden
}

// The governing clause is in force, and the target keeps it.
pub spec fn Decision.names_governing(self, steering: [Demand]) -> Bool {
  steering.get(@governing) is some(:release(limit)) and limit.allowed.holds(@target)
}

// A clause is named exactly when the target or the openings break it. Its miss is the openings',
// and it's never said to give way to a lower clause, or to level bands that have been replaced.
// Those always give way to the highest bands.
pub spec fn Decision.names_overridden(self, asked: [Demand]) -> Bool {
  (every clause, demand in asked {
    @overridden.any(override => override.clause == clause)
      == gives_way(demand, @target, @openings, @release)
  })
    and every override in @overridden {
      override.clause < asked.size
        and override.miss == asked[override.clause].missed_by(@openings, @release)
        and (if override.by is :clause(winner) {
          winner < override.clause and not is_replaced(asked, winner)
        })
        and if is_replaced(asked, override.clause) {
          override.by is :clause(winner) and is_highest_band(asked, winner)
        }
    }
}

pub spec fn blames(overridden: [Override], clause: Int, winner: Int) -> Bool {
  any override in overridden {
    override.clause == clause and override.by is :clause(by) and by == winner
  }
}

// The other openings don't reduce any miss that's put down to the gates.
pub spec fn blames_gates_fairly(
  overridden: [Override],
  asked: [Demand],
  other: [Int],
  release: Int,
) -> Bool {
  every override in overridden {
    if override.by is :gates and asked.get(override.clause) is some(demand) {
      demand.missed_by(other, release) >= override.miss
    }
  }
}

spec fn gives_way(demand: Demand, target: Int, openings: [Int], release: Int) -> Bool {
  not demand.allows_flow(target)
    or not demand.allows_flow(release)
    or not demand.allows_pattern(openings)
}

fn check_reading(terms: Terms, reading: Reading) -> Situation {
  claim succeeds == is_sound(terms, reading)
  claim if succeeds { describes(result, terms, reading) }
  claim if fails BadReading.no_such_notch(gate) { not has_notch(terms, reading, gate) }
  claim never fails BadReading.outside_capacity_table(_)

  if not reading.date.exists() { fail BadReading.no_such_date }
  upstream = Level.of(reading.upstream) else fail BadReading.level_out_of_range
  downstream = Level.of(reading.downstream) else fail BadReading.level_out_of_range
  inflow = Flow.of(reading.inflow) else fail BadReading.inflow_out_of_range
  if reading.gates.size != terms.gates.size { fail BadReading.wrong_gate_count }
  for i, gate in terms.gates {
    if not 0 <= reading.gates[i].opening <= gate.top_notch { fail BadReading.no_such_notch(i) }
  }

  season = season_on(terms.seasons, reading.date)
  Situation { season, water: Water { upstream, downstream, inflow }, gates: reading.gates }
}

fn choices(terms: Terms, states: [GateState], table_flows: [List<Flow>?]) -> List<Choice> {
  proved require table_flows.size == terms.tables.size, states.size == terms.gates.size
  proved require every i, gate in terms.gates {
    0 <= states[i].opening <= gate.top_notch
      and if table_flows[gate.table] is some(flows) { flows.size == gate.top_notch + 1 }
  }

  proved require every found in table_flows {
    if found is some(flows) { flows.is_sorted() }
  }

  claim succeeds == every gate in terms.gates { table_flows[gate.table] is not none }
  claim if fails {
    fails BadReading.outside_capacity_table(i)
      and i < terms.gates.size
      and table_flows[terms.gates[i].table] is none
  }

  claim if succeeds {
    result.size == terms.gates.size and every i, gate in terms.gates {
      result[i].opening == states[i].opening
        and result[i].travel == gate.travel(states[i])
        and table_flows[gate.table] is some(flows)
        and result[i].flows == flows
    }
  }

  var found = List<Choice>()
  for i, gate in terms.gates {
    flows = table_flows[gate.table] else fail BadReading.outside_capacity_table(i)
    found.push(Choice.new(states[i].opening, gate.travel(states[i]), flows))
  }

  found
}
