// The clauses of an agreement, and what each asks for in a given situation.

import ./bounds { max_whole_number }
import ./demand { Demand, PairLimit, ReleaseLimit }
import ./gate { GateState }
import ./span { Span }
import ./water { Flow, Gauge, Level, Minutes, Water, max_flow }

// Priority 1 is the highest. A clause comes into force in its seasons, if all its conditions hold.
pub data Clause {
  name: Text,
  title: Text,
  priority: Int,
  seasons: List<Size>?,  // This is none for all year.
  conditions: List<Condition>,
  rule: Rule,
  hold: Minutes? = none,
}

// `until` takes the place of `range` if the clause was in force in the last step.
pub data Condition { gauge: Gauge, range: Span, until: Span? = none }
  where if until is some(wider) { wider.is_wider_than(range) }

pub type Rule = bands(Bands) | at_least(Limit) | at_most(Limit) | neighbors(List<NeighborRule>)

// The tolerance lies on the safe side of the amount.
pub data Limit { amount: Amount, tolerance: Flow = 0 }

// `lowest` applies below the first of `higher`, and each of those applies up to the next. So every
// upstream level is in exactly one band.
pub data Bands { lowest: Amount, higher: List<Band>, tolerance: Flow }
  where every i in 1..higher.size { higher[i - 1].from < higher[i].lowest_start() }

// `until` takes the place of `from` if this band or a higher one was in use in the last step.
pub data Band { from: Level, amount: Amount, until: Level? = none }
  where if until is some(level) { level < from }

pub fn Band.lowest_start(self) -> Level { @until else @from }

// A release, as a share of the inflow plus a fixed flow, which may be negative.
pub data Amount { percent: Int = 0, fixed: Int = 0 }
  where 0 <= percent <= max_whole_number, -max_flow <= fixed <= max_flow

pub data NeighborRule { limit: PairLimit, unless_broken: Bool }

pub data Situation { season: Size, water: Water, gates: [GateState] }

// How a clause stands in one step. It's in plain numbers so that a bad one from C is refused.
pub data Standing {
  // The steps that it has been in force, counted up to the length of its `hold`, or to 1 if it has
  // none. It's 0 for a clause that's out of force.
  steps: Int = 0,
  // The level band in use, from 0 for the lowest. It's 0 if the clause has none or is out of force.
  band: Int = 0,
}

pub fn Standing.is_in_force(self) -> Bool { @steps > 0 }

// Returns how the clause stands in this step, given how it stood in the last.
pub fn Clause.standing(self, last: Standing, situation: Situation, step: Minutes) -> Standing {
  proved require @can_have(last, step)

  least = @least_steps(step)
  is_holding = 0 < last.steps < least
  is_called_for = @conditions.all(condition => condition.is_met(last, situation.water))
  if not (@covers(situation.season) and (is_holding or is_called_for)) { return Standing {} }

  band = if @rule is :bands(bands) { bands.in_use(situation.water.upstream, last.band) } else { 0 }
  Standing { steps: min(last.steps + 1, least), band }
}

// Says whether the clause is in force where a fresh memory would have it out of force, or in
// another band.
pub fn Clause.is_held(self, now: Standing, situation: Situation, step: Minutes) -> Bool {
  afresh = @standing(Standing {}, situation, step)
  now.is_in_force() and (not afresh.is_in_force() or afresh.band != now.band)
}

pub fn Clause.can_have(self, standing: Standing, step: Minutes) -> Bool {
  top_band = if standing.is_in_force() and @rule is :bands(bands) { bands.higher.size } else { 0 }
  0 <= standing.steps <= @least_steps(step) and 0 <= standing.band <= top_band
}

// A clause is in force only in its seasons, and all through them if it has no conditions.
pub fn Clause.can_have_in(self, standing: Standing, season: Size) -> Bool {
  if @covers(season) {
    standing.is_in_force() or not @conditions.is_empty()
  } else {
    not standing.is_in_force()
  }
}

pub fn Clause.needs_memory(self) -> Bool {
  @hold is not none
    or @conditions.any(condition => condition.until is not none)
    or (@rule is :bands(bands) and bands.higher.any(band => band.until is not none))
}

// The fewest steps that the clause stays in force.
fn Clause.least_steps(self, step: Minutes) -> Int {
  if @hold is some(minutes) { minutes.ceil_div(step) } else { 1 }
}

fn Condition.is_met(self, last: Standing, water: Water) -> Bool {
  range = if last.is_in_force() { @until else @range } else { @range }
  range.has(water.at(@gauge))
}

pub fn Clause.demand(self, standing: Standing, situation: Situation) -> Demand {
  proved require @rule.is_for(situation.gates.size)
  proved require if @rule is :bands(bands) { 0 <= standing.band <= bands.higher.size }
  claim result.is_for(situation.gates.size)
  claim if standing.is_in_force() and @rule is :bands(_) {
    result is :release(limit) and limit.aim is not none
  }

  if not standing.is_in_force() { return :nothing }

  water = situation.water
  match @rule {
    :bands(bands) => {
      aim = bands.amount_in(standing.band).flow(water)
      :release(ReleaseLimit { allowed: Span.around(aim, bands.tolerance), aim })
    }
    :at_least(limit) => :release(ReleaseLimit { allowed: Span.at_least(limit.amount.flow(water)) })
    :at_most(limit) => :release(ReleaseLimit { allowed: Span.at_most(limit.amount.flow(water)) })
    :neighbors(rules) => :pattern(limits_on(rules, situation.gates))
  }
}

// Returns the range that a limit's tolerance gives it, if it has one. While the limit governs,
// those releases are close enough to the target.
pub fn Clause.range(self, water: Water) -> Span? {
  claim if result is some(range) { range.is_bounded() }

  match @rule {
    :at_least(limit) if limit.tolerance > 0 => {
      low = limit.amount.flow(water)
      Span { low, high: low + limit.tolerance }
    }
    :at_most(limit) if limit.tolerance > 0 => {
      high = limit.amount.flow(water)
      Span { low: high - limit.tolerance, high }
    }
    else => none
  }
}

// Says whether the clause gives a target in this season, whatever the water does.
pub fn Clause.always_aims_in(self, season: Size) -> Bool {
  @rule is :bands(_) and @conditions.is_empty() and @covers(season)
}

// Says whether the rule names only gates that the barrier has.
pub fn Rule.is_for(self, gate_count: Size) -> Bool {
  if self is :neighbors(rules) { rules.all(rule => rule.limit.left + 1 < gate_count) } else { true }
}

fn Clause.covers(self, season: Size) -> Bool {
  if @seasons is some(seasons) { seasons.has(season) } else { true }
}

// Returns the highest band whose start the water has reached. The lowest is band 0.
fn Bands.in_use(self, upstream: Level, last_band: Int) -> Size {
  claim result == @band_at(upstream, last_band)

  for i, band in reverse @higher {
    start = if i < last_band { band.lowest_start() } else { band.from }
    if start <= upstream { return i + 1 }
  }

  0
}

fn Bands.amount_in(self, band: Int) -> Amount {
  proved require 0 <= band <= @higher.size

  if band == 0 { @lowest } else { @higher[band - 1].amount }
}

// A barrier can't pump, so "inflow - 300" asks for nothing when the inflow is under 300.
fn Amount.flow(self, water: Water) -> Int {
  claim result == @comes_to(water.inflow)

  max((water.inflow * @percent + 50) / 100 + @fixed, 0)
}

fn limits_on(rules: [NeighborRule], gates: [GateState]) -> List<PairLimit> {
  proved require every rule in rules { rule.limit.left + 1 < gates.size }
  claim result == rules.filter(rule => not rule.is_let_off(gates)).map(rule => rule.limit)

  rules.filter_map(rule => rule.limit_on(gates))
}

fn NeighborRule.limit_on(self, gates: [GateState]) -> PairLimit? {
  proved require @limit.left + 1 < gates.size
  claim result == if @is_let_off(gates) { none } else { some(@limit) }

  has_broken_gate = gates[@limit.left].is_broken or gates[@limit.left + 1].is_broken
  if @unless_broken and has_broken_gate { none } else { @limit }
}

// The band below the first one that starts above the water.
pub spec fn Bands.band_at(self, upstream: Int, last_band: Int) -> Int {
  claim 0 <= result <= @higher.size
  claim every i in 0..@higher.size { (i < result) == (@start_of(i + 1, last_band) <= upstream) }

  range_list(0, @higher.size).find_where(i => @start_of(i + 1, last_band) > upstream)
    else @higher.size
}

// For the last step's band and those beneath it, `until` counts as the start.
pub spec fn Bands.start_of(self, band: Int, last_band: Int) -> Int {
  require 1 <= band <= @higher.size

  if band <= last_band and @higher[band - 1].until is some(until) {
    until
  } else {
    @higher[band - 1].from
  }
}

pub spec fn Amount.comes_to(self, inflow: Int) -> Int {
  hundredths = inflow * @percent
  share = hundredths / 100 + if hundredths % 100 >= 50 { 1 } else { 0 }
  max(share + @fixed, 0)
}

pub spec fn NeighborRule.is_let_off(self, gates: [GateState]) -> Bool {
  @unless_broken and any i, gate in gates {
    gate.is_broken and (i == @limit.left or i == @limit.left + 1)
  }
}
