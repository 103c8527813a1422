// The patterns that the gates can take while each stays on one run of notches that pass the same
// flow. Whatever neighbor rules they keep, one of them has every gate furthest along at once, and
// the gates can get there a notch at a time. So that one pattern says where any crossing can end.

import ./bounds { are_notches, max_notch }
import ./choice { Choice, is_in_reach, is_one_step, total_flow }
import ./demand { Demand, PairLimit, are_for, are_no_worse, are_pairs_of }
import ./footprint { is_always_small, is_small, step_is_small }
import ./neighbors { are_rises, least_possible, tightened }
import ./releases { Releases }
import ./runs { Direction, drawn_along, has_other_flow, held_back, keeps, run_at }
import ./span { Span, everything }
import ./totals { can_release, is_permitted }

// The patterns that have each gate in its span of `notches`, and keep `rises`.
pub data Leeway { direction: Direction, notches: List<Span>, rises: List<Span> }

// Each gate may be anywhere on the run that it's on in `start`.
pub fn Leeway.around(start: [Int], gates: [Choice], direction: Direction) -> Leeway {
  proved require is_always_small(gates), is_in_reach(gates, start)
  claim result.is_for(gates) and result.has(start)

  notches = List.filled_by(gates.size, i => run_at(gates[i], start[i]))
  Leeway { direction, notches, rises: List.filled(gates.size, everything) }
}

pub fn Leeway.furthest(self) -> List<Int> {
  proved require @is_valid()
  claim result.size == @notches.size and keeps(@rises, result) and are_notches(result)
  claim if @has_any() { @is_furthest(result) }

  ends = @notches.map(span => if @direction is :open { span.high } else { span.low })
  held_back(ends, @rises, @direction)
}

// Picks a pattern. A gate that has another flow ahead goes as far as it can, and any other stays
// put if it can.
pub fn Leeway.pattern(self, gates: [Choice]) -> List<Int> {
  proved require @is_for(gates), @has_any()
  claim @has(result)

  furthest = @furthest()
  wanted = List.filled_by(gates.size, i => {
    still = gates[i].opening.clamp(@notches[i].low, @notches[i].high)
    must_go = @direction.is_past(still, furthest[i]) or has_other_flow(gates[i], still, @direction)
    if must_go { furthest[i] } else { still }
  })

  prove are_in(@notches, wanted) and @direction.leads(wanted, furthest)
  drawn_along(wanted, @rises, @direction)
}

// Returns what each gate can do in the step after the furthest pattern.
pub fn Leeway.last_step(self, gates: [Choice]) -> List<Choice> {
  proved require @is_for(gates), @has_any()
  claim result.size == gates.size and is_small(result)
  claim every end: List<Int> {
    is_permitted(result, @rises, end) == @can_end_at(end, gates)
      and total_flow(result, end) == total_flow(gates, end)
  }

  furthest = @furthest()
  var choices = List<Choice>()
  for i, gate in gates {
    invariant choices.size == i and every j, choice in choices {
      choice.opening == furthest[j]
        and choice.flows == gates[j].flows
        and choice.travel.low == (if @direction is :open { 0 } else { gates[j].travel.low })
        and choice.travel.high == (if @direction is :open { gates[j].travel.high } else { 0 })
    }

    travel = match @direction {
      :open => Span { low: 0, high: gate.travel.high }
      :close => Span { low: gate.travel.low, high: 0 }
    }

    choices.push(Choice.new(furthest[i], travel, gate.flows))
  }

  proof step_is_small(gates, choices)
  prove every brink: List<Int> {
    if @is_furthest(brink) { brink == furthest }
  }

  prove every end: List<Int> {
    is_in_reach(choices, end)
      == (@direction.leads(furthest, end) and is_one_step(gates, furthest, end))
  }

  choices
}

// Returns every release that a crossing can end with.
pub fn Leeway.ends(self, gates: [Choice]) -> Releases {
  proved require @is_for(gates), @has_any()
  claim every flow: Int { result.has(flow) == @can_end_with(flow, gates) }

  Releases.of(@last_step(gates), @rises)
}

// Keeps the patterns that miss none of the limits by more than these openings do.
pub fn Leeway.no_worse_than(self, openings: [Int], limits: [PairLimit]) -> Leeway {
  proved require @is_valid(),
    are_pairs_of(limits, @notches.size),
    openings.size == @notches.size,
    are_notches(openings)
  claim @has_part(result)
  claim every other: List<Int> {
    keeps(result.rises, other) == (keeps(@rises, other) and are_no_worse(limits, other, openings))
  }

  @with_rises(tightened(@rises, limits, limits.map(limit => limit.miss(openings))))
}

// Does that for all the neighbor clauses among these.
pub fn Leeway.sparing(self, demands: [Demand], openings: [Int]) -> Leeway {
  proved require @is_valid(), are_for(demands, @notches.size)
  proved require openings.size == @notches.size, are_notches(openings)
  claim @has_part(result)

  var limits = List<PairLimit>()
  for demand in demands { limits.extend(demand.pair_limits()) }
  @no_worse_than(openings, limits)
}

// Keeps the patterns that have each gate in its place. There has to be one.
pub fn Leeway.within(self, places: [Span]) -> Leeway {
  proved require @is_valid(),
    any openings: List<Int> { @has(openings) and are_in(places, openings) }
  claim result.is_valid() and result.direction == @direction and result.rises == @rises
  claim result.is_inside(@notches)
  claim every openings: List<Int> {
    result.has(openings) == (@has(openings) and are_in(places, openings))
  }

  notches = List.filled_by(places.size, i => {
    @notches[i].overlap(places[i]) else panic("some pattern is in both")
  })

  Leeway { ..self, notches }
}

// Keeps the patterns that are best for the neighbor clauses, from the highest down. With a
// `window`, a crossing must still be able to end with a release in it.
pub fn Leeway.by_priority(
  self,
  demands: [Demand],
  gates: [Choice],
  window: Span? = none,
) -> Leeway {
  proved require @is_for(gates), are_for(demands, gates.size), @can_meet(window, gates)
  claim @has_part(result) and result.can_meet(window, gates)

  var best = copy self
  for demand in demands {
    invariant @has_part(best) and best.can_meet(window, gates)

    :pattern(limits) = demand else continue

    // The worst pair comes first, and then each pair in turn.
    best = best.closest_to(limits, gates, window)
    for i in 0..limits.size { best = best.closest_to(limits[i..i + 1], gates, window) }
  }

  best
}

// Holds all the limits to the least miss that's possible.
fn Leeway.closest_to(take self, limits: [PairLimit], gates: [Choice], window: Span?) -> Leeway {
  proved require @is_for(gates), are_pairs_of(limits, gates.size), @can_meet(window, gates)
  claim @has_part(result) and result.can_meet(window, gates)

  // No pair can miss by more notches than a gate has.
  most = gates.map(gate => gate.flows.size).max() else panic("a barrier has a gate")
  least = least_possible(most, miss => {
    rises = tightened(@rises, limits, List.filled(limits.size, miss))
    rises == @rises or @with_rises(rises).is_possible(gates, window)
  })

  if least == most { return self }
  rises = tightened(@rises, limits, List.filled(limits.size, least))
  Leeway { ..self, rises }
}

pub fn Leeway.is_possible(self, gates: [Choice], window: Span?) -> Bool {
  proved require @is_for(gates), if window is some(wanted) { wanted.is_bounded() }
  claim result == @can_meet(window, gates)

  furthest = @furthest()
  if any i, span in @notches { not span.has(furthest[i]) } { return false }
  if window is some(wanted) { @ends(gates).lowest_in(wanted) is not none } else { true }
}

fn Leeway.with_rises(self, take rises: List<Span>) -> Leeway {
  Leeway { direction: @direction, notches: @notches, rises }
}

pub spec fn Leeway.is_valid(self) -> Bool {
  are_rises(@rises)
    and @rises.size == @notches.size
    and every span in @notches { 0 <= span.low and span.high <= max_notch }
}

pub spec fn Leeway.is_for(self, gates: [Choice]) -> Bool {
  @is_valid()
    and is_always_small(gates)
    and @notches.size == gates.size
    and every i, gate in gates { gate.is_run(@notches[i]) }
}

pub spec fn are_in(places: [Span], openings: [Int]) -> Bool {
  openings.size == places.size and every i, place in places { place.holds(openings[i]) }
}

pub spec fn Leeway.is_inside(self, places: [Span]) -> Bool {
  @notches.size == places.size and every i, place in places {
    place.holds(@notches[i].low) and place.holds(@notches[i].high)
  }
}

pub spec fn Leeway.has(self, openings: [Int]) -> Bool {
  are_in(@notches, openings) and keeps(@rises, openings)
}

pub spec fn Leeway.has_any(self) -> Bool {
  any openings: List<Int> { @has(openings) }
}

pub spec fn Leeway.is_furthest(self, openings: [Int]) -> Bool {
  @has(openings) and every other: List<Int> {
    if @has(other) { @direction.leads(other, openings) }
  }
}

// The part differs only by having tighter rises.
pub spec fn Leeway.has_part(self, part: Leeway) -> Bool {
  part.is_valid()
    and part.direction == @direction
    and part.notches == @notches
    and every openings: List<Int> {
      if keeps(part.rises, openings) { keeps(@rises, openings) }
    }
}

pub spec fn Leeway.can_end_at(self, end: [Int], gates: [Choice]) -> Bool {
  keeps(@rises, end) and any brink: List<Int> {
    @is_furthest(brink) and @direction.leads(brink, end) and is_one_step(gates, brink, end)
  }
}

pub spec fn Leeway.can_end_with(self, release: Int, gates: [Choice]) -> Bool {
  any end: List<Int> {
    @can_end_at(end, gates) and total_flow(gates, end) == release
  }
}

pub spec fn Leeway.can_meet(self, window: Span?, gates: [Choice]) -> Bool {
  @has_any()
    and if window is some(wanted) {
      wanted.is_bounded()
        and any release: Int { wanted.holds(release) and @can_end_with(release, gates) }
    }
}
