// What an agreement means for a reading, in the terms that the library's claims use. None of this
// is built.

import ./calendar { is_running }
import ./clause { Amount, Clause, Situation, Standing }
import ./decision { Decision, Reading, blames, blames_gates_fairly }
import ./demand { Demand, ReleaseLimit, beats, spares }
import ./runs { is_one_way }
import ./span { Span }
import ./target { Target, follows_priority, is_settled_from, seeks_aim, steering_of, with_range }
import ./terms { Terms }
import ./water { Gauge, max_flow, max_level }

// The reading is one that the library has to answer.
pub spec fn is_possible(terms: Terms, reading: Reading) -> Bool {
  is_sound(terms, reading) and every i in 0..terms.gates.size { is_on_table(terms, reading, i) }
}

// It would be, if the capacity tables had no ends.
pub spec fn is_sound(terms: Terms, reading: Reading) -> Bool {
  reading.date.is_real()
    and -max_level <= reading.upstream <= max_level
    and -max_level <= reading.downstream <= max_level
    and 0 <= reading.inflow <= max_flow
    and reading.gates.size == terms.gates.size
    and every i in 0..terms.gates.size { has_notch(terms, reading, i) }
}

// Each clause has a count and a band that it can have. Either none was in force, or they stood as
// they could in some season.
pub spec fn is_possible_memory(terms: Terms, last: [Standing]) -> Bool {
  last.size == terms.clauses.size
    and (every i, clause in terms.clauses { is_possible_standing(terms, clause, last[i]) })
    and (is_fresh(last)
      or any season in 0..terms.seasons.size { is_possible_in(terms, last, season) })
}

pub spec fn is_possible_in(terms: Terms, last: [Standing], season: Int) -> Bool {
  last.size == terms.clauses.size and every i, clause in terms.clauses {
    applies = if clause.seasons is some(seasons) {
      any own in seasons { own == season }
    } else {
      true
    }

    (if last[i].steps > 0 { applies })
      and if applies and clause.conditions.is_empty() { last[i].steps > 0 }
  }
}

pub spec fn is_fresh(last: [Standing]) -> Bool {
  every standing in last { standing.steps == 0 and standing.band == 0 }
}

pub spec fn is_possible_standing(terms: Terms, clause: Clause, standing: Standing) -> Bool {
  (steps, band) = (standing.steps, standing.band)
  (steps == 0 or steps == 1 or is_within_hold(terms, clause, steps - 1))
    and (band == 0
      or (steps > 0 and clause.rule is :bands(bands) and 1 <= band <= bands.higher.size))
}

// The clause has been in force for this many steps, and they don't make up its hold yet.
pub spec fn is_within_hold(terms: Terms, clause: Clause, steps: Int) -> Bool {
  steps >= 1 and clause.hold is some(minutes) and steps * terms.step_minutes < minutes
}

pub spec fn has_notch(terms: Terms, reading: Reading, gate: Int) -> Bool {
  0 <= gate < terms.gates.size == reading.gates.size
    and 0 <= reading.gates[gate].opening <= terms.gates[gate].top_notch
}

pub spec fn is_on_table(terms: Terms, reading: Reading, gate: Int) -> Bool {
  if not 0 <= gate < terms.gates.size { return false }
  table = terms.tables[terms.gates[gate].table]
  table.covers(gauge_shows(reading, table.gauge))
}

// Each opening is a notch that the gate has, and can get to in one step.
pub spec fn can_move_to(terms: Terms, reading: Reading, openings: [Int]) -> Bool {
  openings.size == terms.gates.size == reading.gates.size and every i, gate in terms.gates {
    travel = openings[i] - reading.gates[i].opening
    0 <= openings[i] <= gate.top_notch
      and if reading.gates[i].is_broken {
        travel == 0
      } else {
        -gate.closes <= travel <= gate.opens
      }
  }
}

pub spec fn gauge_shows(reading: Reading, gauge: Gauge) -> Int {
  match gauge {
    :upstream => reading.upstream
    :downstream => reading.downstream
    :head => reading.upstream - reading.downstream
    :inflow => reading.inflow
  }
}

// What a gate passes at a notch, by its own table at the reading's levels.
pub spec fn gate_passes(terms: Terms, reading: Reading, gate: Int, notch: Int) -> Int {
  require 0 <= gate < terms.gates.size

  table = terms.tables[terms.gates[gate].table]
  table.flow_at(gauge_shows(reading, table.gauge), notch)
}

pub spec fn release_at(terms: Terms, reading: Reading, openings: [Int]) -> Int {
  range_list(0, terms.gates.size).sum(i => gate_passes(terms, reading, i, openings.get(i) else 0))
}

// Any other openings in reach that are better for a clause are worse for a higher one.
pub spec fn is_best_at(terms: Terms, reading: Reading, ranked: [Demand], best: [Int]) -> Bool {
  can_move_to(terms, reading, best) and every other: List<Int> {
    if can_move_to(terms, reading, other) {
      beats(
        ranked,
        ranked.size,
        best,
        release_at(terms, reading, best),
        other,
        release_at(terms, reading, other),
      )
    }
  }
}

// A clause is worse off than with `best` only on the way to an end that's worthwhile for a higher
// one. It's put down to that one, unless the target breaks it too. The release is the best
// pattern's or the present one, so the most that it can cost a limit is to be kept waiting.
pub spec fn departs_only_to_cross(
  terms: Terms,
  reading: Reading,
  ranked: [Demand],
  decision: Decision,
  best: [Int],
) -> Bool {
  best_release = release_at(terms, reading, best)
  present_release = release_at(terms, reading, reading.gates.map(gate => gate.opening))
  (decision.release == best_release or decision.release == present_release)
    and every clause, demand in ranked {
      demand.is_no_worse(decision.openings, decision.release, best, best_release)
        or any served in 0..clause {
          is_worthwhile_at(terms, reading, ranked, served, decision.openings, best)
            and (blames(decision.overridden, clause, served)
              or not demand.allows_flow(decision.target))
        }
    }
}

// Some crossing from these openings ends with the served clause missed by less than with `best`,
// and neither it nor a higher one is worse off now, before the last step or after it.
pub spec fn is_worthwhile_at(
  terms: Terms,
  reading: Reading,
  ranked: [Demand],
  served: Int,
  openings: [Int],
  best: [Int],
) -> Bool {
  release = release_at(terms, reading, best)
  ranked.get(served) is some(:release(limit)) and any brink: List<Int>, end: List<Int> {
    is_crossing_at(terms, reading, openings, brink, end)
      and limit.missed_by(release_at(terms, reading, end)) < limit.missed_by(release)
      and spares(ranked, served, openings, release_at(terms, reading, openings), best, release)
      and spares(ranked, served, brink, release_at(terms, reading, brink), best, release)
      and spares(ranked, served, end, release_at(terms, reading, end), best, release)
  }
}

// Working gates go all one way, along notches that pass the same flow to `brink`, and then one step
// further to `end`.
pub spec fn is_crossing_at(
  terms: Terms,
  reading: Reading,
  from: [Int],
  brink: [Int],
  end: [Int],
) -> Bool {
  is_one_way(from, brink, end)
    and end.size == terms.gates.size == reading.gates.size
    and every i, gate in terms.gates {
      gate_passes(terms, reading, i, brink[i]) == gate_passes(terms, reading, i, from[i])
        and 0 <= end[i] <= gate.top_notch
        and -gate.closes <= end[i] - brink[i] <= gate.opens
        and if reading.gates[i].is_broken { end[i] == from[i] }
    }
}

// The decision is all that Agreement.decide_with claims of it, if the clauses ask for this.
pub spec fn is_right_for(
  terms: Terms,
  reading: Reading,
  asked: [Demand],
  decision: Decision,
) -> Bool {
  steering = steering_of(asked)
  ranked = with_range_at(terms, reading, steering, decision)
  can_move_to(terms, reading, decision.openings)
    and decision.release == release_at(terms, reading, decision.openings)
    and decision.gap == decision.release - decision.target
    and follows_priority(steering, decision.target, 0)
    and seeks_aim(steering, decision.target)
    and is_settled_from(steering, decision.target, decision.governing)
    and decision.names_governing(steering)
    and decision.names_overridden(asked)
    and (any best: List<Int> {
      is_best_at(terms, reading, ranked, best)
        and departs_only_to_cross(terms, reading, ranked, decision, best)
    })
    and every other: List<Int> {
      if can_move_to(terms, reading, other) {
        blames_gates_fairly(decision.overridden, asked, other, release_at(terms, reading, other))
      }
    }
}

// The demands as they're ranked for the openings, given the decision's target and governing clause.
pub spec fn with_range_at(
  terms: Terms,
  reading: Reading,
  steering: [Demand],
  decision: Decision,
) -> [Demand] {
  target = Target { flow: decision.target, governing: decision.governing }
  with_range(steering, target, range_at(terms, reading, decision.governing))
}

// A limit's range goes from its amount to its safe side. It has none without a tolerance above 0.
pub spec fn range_at(terms: Terms, reading: Reading, clause: Int) -> Span? {
  (limit, safe_way) = match terms.clauses.get(clause)?.rule {
    some(:at_least(limit)) => (limit, 1)
    some(:at_most(limit)) => (limit, -1)
    else => return none
  }

  if limit.tolerance == 0 { return none }
  near = amount_at(reading, limit.amount)
  far = near + safe_way * limit.tolerance
  Span { low: min(near, far), high: max(near, far) }
}

// What each clause asks for, from the highest priority down. `last` is how each stood in the last
// step, and is empty if there was none.
pub spec fn demands_at(terms: Terms, reading: Reading, last: [Standing]) -> [Demand] {
  range_list(0, terms.clauses.size).map(i => {
    demand_at(terms, reading, terms.clauses[i], last.get(i) else Standing {})
  })
}

spec fn demand_at(terms: Terms, reading: Reading, clause: Clause, last: Standing) -> Demand {
  if not is_in_force(terms, reading, clause, last) { return :nothing }

  match clause.rule {
    :bands(bands) => {
      band = bands.band_at(reading.upstream, last.band)
      aim = amount_at(reading, bands.higher.get(band - 1)?.amount else bands.lowest)
      allowed = Span { low: aim - bands.tolerance, high: aim + bands.tolerance }
      :release(ReleaseLimit { allowed, aim })
    }
    :at_least(limit) =>
      :release(ReleaseLimit { allowed: Span.at_least(amount_at(reading, limit.amount)) })
    :at_most(limit) =>
      :release(ReleaseLimit { allowed: Span.at_most(amount_at(reading, limit.amount)) })
    :neighbors(rules) =>
      :pattern(rules.filter(rule => not rule.is_let_off(reading.gates)).map(rule => rule.limit))
  }
}

pub spec fn is_in_force(terms: Terms, reading: Reading, clause: Clause, last: Standing) -> Bool {
  is_in_season(terms, reading, clause)
    and (is_within_hold(terms, clause, last.steps) or every condition in clause.conditions {
      shown = gauge_shows(reading, condition.gauge)
      if last.steps > 0 and condition.until is some(until) {
        until.holds(shown)
      } else {
        condition.range.holds(shown)
      }
    })
}

// The band in use, from 0 for the lowest, if the clause is in force.
pub spec fn band_in_use(reading: Reading, clause: Clause, last: Standing) -> Int {
  if clause.rule is :bands(bands) { bands.band_at(reading.upstream, last.band) } else { 0 }
}

// `now` is how the clause stands after this step. Its count goes up until the hold is served.
pub spec fn is_standing_after(
  terms: Terms,
  reading: Reading,
  clause: Clause,
  last: Standing,
  now: Standing,
) -> Bool {
  if not is_in_force(terms, reading, clause, last) { return now.steps == 0 and now.band == 0 }
  is_counting = last.steps == 0 or is_within_hold(terms, clause, last.steps)
  now.steps == (if is_counting { last.steps + 1 } else { last.steps })
    and now.band == band_in_use(reading, clause, last)
}

pub spec fn is_memory_after(
  terms: Terms,
  reading: Reading,
  last: [Standing],
  now: [Standing],
) -> Bool {
  now.size == last.size == terms.clauses.size and every i, clause in terms.clauses {
    is_standing_after(terms, reading, clause, last[i], now[i])
  }
}

// It lists, by priority, the clauses in force that a fresh memory would have out of force, or in
// another band.
pub spec fn lists_held(terms: Terms, reading: Reading, last: [Standing], held: [Size]) -> Bool {
  last.size == terms.clauses.size
    and (every i in 1..held.size { held[i - 1] < held[i] })
    and (every listed in held {
      listed < terms.clauses.size and is_held(terms, reading, terms.clauses[listed], last[listed])
    })
    and every i, clause in terms.clauses {
      if is_held(terms, reading, clause, last[i]) {
        any listed in held { listed == i }
      }
    }
}

pub spec fn is_held(terms: Terms, reading: Reading, clause: Clause, last: Standing) -> Bool {
  is_in_force(terms, reading, clause, last)
    and (not is_in_force(terms, reading, clause, Standing {})
      or band_in_use(reading, clause, last) != band_in_use(reading, clause, Standing {}))
}

// The reading meets every `when` line, leaving `until` values aside.
pub spec fn meets_when(reading: Reading, clause: Clause) -> Bool {
  every condition in clause.conditions {
    condition.range.holds(gauge_shows(reading, condition.gauge))
  }
}

// Each line is met by its own value or by its `until`.
pub spec fn meets_until(reading: Reading, clause: Clause) -> Bool {
  every condition in clause.conditions {
    shown = gauge_shows(reading, condition.gauge)
    condition.range.holds(shown) or (condition.until is some(until) and until.holds(shown))
  }
}

pub spec fn is_in_season(terms: Terms, reading: Reading, clause: Clause) -> Bool {
  if clause.seasons is some(seasons) {
    any season in seasons { is_running(terms.seasons, season, reading.date) }
  }
}

// The largest percentage of the largest inflow, plus the largest fixed flow, is well below this.
const max_amount = 1 << 40

spec fn amount_at(reading: Reading, amount: Amount) -> Int {
  claim 0 <= result <= max_amount

  if 0 <= reading.inflow <= max_flow { amount.comes_to(reading.inflow) } else { 0 }
}

// Some clause has an `until` or a `hold`.
pub spec fn has_until_or_hold(terms: Terms) -> Bool {
  any clause in terms.clauses {
    clause.hold is not none
      or (any condition in clause.conditions { condition.until is not none })
      or (clause.rule is :bands(bands) and any band in bands.higher { band.until is not none })
  }
}

// The situation is the reading's.
pub spec fn describes(situation: Situation, terms: Terms, reading: Reading) -> Bool {
  is_running(terms.seasons, situation.season, reading.date)
    and situation.water.upstream == reading.upstream
    and situation.water.downstream == reading.downstream
    and situation.water.inflow == reading.inflow
    and situation.gates == reading.gates
}

pub proof fn clause_is_meant(
  terms: Terms,
  reading: Reading,
  situation: Situation,
  clause: Clause,
  last: Standing,
) {
  require reading.date.is_real(), describes(situation, terms, reading)
  require clause.rule.is_for(situation.gates.size), is_possible_standing(terms, clause, last)

  spec now = clause.standing(last, situation, terms.step_minutes)
  claim is_standing_after(terms, reading, clause, last, now)
  claim clause.demand(now, situation) == demand_at(terms, reading, clause, last)
  claim clause.is_held(now, situation, terms.step_minutes) == is_held(terms, reading, clause, last)

  prove every season: Size {
    is_running(terms.seasons, season, reading.date) == (season == situation.season)
  }
}
