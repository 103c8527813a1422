// The patterns that the gates can take while each stays on one run of notches that pass the same
// flow. Whatever neighbor rules they keep, one of them has every gate furthest along at once, and
// the gates can get there a notch at a time. So that one pattern says where any crossing can end.

import ./choice { Choice }
import ./crossing { Direction, held_back, run_at }
import ./demand { Demand, PairLimit }
import ./releases { Releases }
import ./span { Span, everything }

// The patterns that have each gate in its span of `notches`, and keep `rises`.
pub data Leeway { direction: Direction, notches: List<Span>, rises: List<Span> }

// Each gate may be anywhere on the run that it's on in `start`.
pub fn Leeway.around(start: [Int], gates: [Choice], direction: Direction) -> Leeway {
  notches = List.filled_by(gates.size, i => run_at(gates[i], start[i]))
  Leeway { direction, notches, rises: List.filled(gates.size, everything) }
}

pub fn Leeway.furthest(self) -> List<Int> {
  ends = @notches.map(span => if @direction is :open { span.high } else { span.low })
  held_back(ends, @rises, @direction)
}

// Returns what each gate can do in the step after the furthest pattern.
pub fn Leeway.last_step(self, gates: [Choice]) -> List<Choice> {
  furthest = @furthest()
  var choices = List<Choice>()
  for i, gate in gates {
    travel = match @direction {
      :open => Span { low: 0, high: gate.travel.high }
      :close => Span { low: gate.travel.low, high: 0 }
    }

    choices.push(Choice.new(furthest[i], travel, gate.flows))
  }

  choices
}

// Returns every release that a crossing can end with.
pub fn Leeway.ends(self, gates: [Choice]) -> Releases { Releases.of(@last_step(gates), @rises) }

// Keeps the patterns that miss none of the limits by more than these openings do.
pub fn Leeway.no_worse_than(self, openings: [Int], limits: [PairLimit]) -> Leeway {
  @keeping(limits, limits.map(limit => limit.miss(openings)))
}

// Keeps the patterns that have each gate in its place. There has to be one.
pub fn Leeway.within(self, places: [Span]) -> Leeway {
  notches = List.filled_by(places.size, i => {
    @notches[i].overlap(places[i]) else panic("some pattern is in both")
  })

  Leeway { ..self, notches }
}

// Keeps the patterns that are best for the neighbor clauses, from the highest down. With a
// `window`, a crossing must still be able to end with a release in it.
pub fn Leeway.by_priority(
  self,
  demands: [Demand],
  gates: [Choice],
  window: Span? = none,
) -> Leeway {
  var best = copy self
  for demand in demands {
    :pattern(limits) = demand else continue

    // The worst pair comes first, and then each pair in turn.
    best = best.closest_to(limits, gates, window)
    for i in 0..limits.size { best = best.closest_to(limits[i..i + 1], gates, window) }
  }

  best
}

// Holds all the limits to the least miss that's possible.
fn Leeway.closest_to(self, limits: [PairLimit], gates: [Choice], window: Span?) -> Leeway {
  // No pair can miss by more notches than a gate has.
  var enough = gates.map(gate => gate.flows.size).max() else panic("a barrier has a gate")
  var best = copy self, too_little = -1
  var miss = 0  // This is by far the most common, so it's tried first.
  while too_little < miss < enough {
    tighter = @keeping(limits, List.filled(limits.size, miss))
    if tighter.rises == @rises or tighter.is_possible(gates, window) {
      (best, enough) = (tighter, miss)
    } else {
      too_little = miss
    }

    miss = (too_little + enough) / 2
  }

  best
}

pub fn Leeway.is_possible(self, gates: [Choice], window: Span?) -> Bool {
  furthest = @furthest()
  if any i, span in @notches { not span.has(furthest[i]) } { return false }
  if window is some(wanted) { @ends(gates).lowest_in(wanted) is not none } else { true }
}

fn Leeway.keeping(self, limits: [PairLimit], misses: [Int]) -> Leeway {
  var rises = copy @rises
  for i, limit in limits {
    rises[limit.left + 1] = rises[limit.left + 1].overlap(limit.rise.widened(misses[i]))
      else panic("equal openings keep every rule")
  }

  Leeway { ..copy self, rises }
}
