// What the layers of the search hold, and why a pattern can be read back from them. None of this is
// built.

part of gentlest

spec fn Layer.row(self, notch: Int) -> [u32] {
  row_of(@moves, notch - @notches.low, @totals.high - @totals.low + 1)
}

spec fn Layer.entry(self, notch: Int, total: Int) -> Int {
  if not @notches.holds(notch) { return impossible }
  @row(notch).get(total - @totals.low) else impossible
}

// Some pattern has this total, with its last gate at an allowed notch.
spec fn Layer.has_way(self, total: Int, allowed: Span) -> Bool {
  any notch in @notches.low..=@notches.high {
    allowed.holds(notch) and @entry(notch, total) < impossible
  }
}

// The row has the fewest moves by which the next gate gets to `notch`, from this layer's notches
// that are below `end`.
spec fn Layer.leads_to(
  self,
  row: [u32],
  first: Int,
  gate: Choice,
  rise: Span,
  notch: Int,
  end: Int,
) -> Bool {
  travel = (notch - gate.opening).abs()
  start = first - gate.extra(notch)
  every k, moves in row {
    moves <= impossible
      and (every before in @notches.low..end {
        if rise.holds(notch - before) { moves <= @entry(before, start + k) + travel }
      })
      and (moves == impossible or any before in @notches.low..end {
        rise.holds(notch - before) and moves == @entry(before, start + k) + travel
      })
  }
}

// This is the layer for the first `count` gates, and an entry is impossible just if it has no
// pattern.
spec fn Layer.is_for(self, gates: [Choice], rises: [Span], count: Int) -> Bool {
  require 0 <= count <= gates.size

  @notches == last_reach(gates, count) and every notch in @notches.low..=@notches.high {
    every total in @totals.low..=@totals.high {
      if can_total(gates, rises, count, notch, total) {
        @entry(notch, total) <= notches_of(gates, count)
      } else {
        @entry(notch, total) >= impossible
      }
    }
  }
}

proof fn next_layer_is_for(
  layer: Layer,
  next: Layer,
  goal: Span,
  gates: [Choice],
  rises: [Span],
  i: Int,
) {
  require 0 <= i < gates.size == rises.size, is_small(gates), next.notches == gates[i].reach
  require layer.is_for(gates, rises, i),
    layer.heads_for(goal, gates, i),
    next.heads_for(goal, gates, i + 1)
  require every notch in next.notches.low..=next.notches.high {
    layer.leads_to(
      next.row(notch),
      next.totals.low,
      gates[i],
      rises[i],
      notch,
      layer.notches.high + 1,
    )
  }

  claim next.is_for(gates, rises, i + 1)

  parts_are_small(gates, i)
  prove every notch in next.notches.low..=next.notches.high {
    every total in next.totals.low..=next.totals.high {
      next.entry(notch, total) == next.row(notch)[total - next.totals.low]
        and if can_total(gates, rises, i + 1, notch, total) {
          layer.totals.holds(total - gates[i].extra(notch))
        }
    }
  }
}

// It has the totals of the first `count` gates from which the others could still get to the goal.
spec fn Layer.heads_for(self, goal: Span, gates: [Choice], count: Int) -> Bool {
  require 0 <= count <= gates.size

  if count == 0 { return @totals.low == 0 and @totals.high == 0 }
  so_far = swing_of(gates, count)
  @totals.low == max(goal.low - (swing_of(gates, gates.size) - so_far), 0)
    and @totals.high == min(goal.high, so_far)
}

spec fn extra_from(gates: [Choice], openings: [Int], first: Int) -> Int {
  require 0 <= first <= gates.size == openings.size

  range_list(first, gates.size).sum(i => gates[i].extra(openings[i]))
}

proof fn extra_from_one_more(gates: [Choice], openings: [Int], i: Int, notch: Int) {
  require 0 <= i < gates.size == openings.size
  claim extra_from(gates, openings.with_item_at(i, notch), i)
    == gates[i].extra(notch) + extra_from(gates, openings, i + 1)

  prove extra_from(gates, openings.with_item_at(i, notch), i + 1)
    == extra_from(gates, openings, i + 1)
}

proof fn goal_has_total(gates: [Choice], rises: [Span], window: Span, goal: Span) {
  spec least = least_flow(gates, gates.size)
  spec last = last_reach(gates, gates.size)

  require gates.size == rises.size <= max_list_size,
    goal.low == window.low - least,
    goal.high == window.high - least
  require any flow: Int { window.holds(flow) and can_release(gates, rises, flow) }

  claim any total in goal.low..=goal.high {
    any notch in last.low..=last.high { can_total(gates, rises, gates.size, notch, total) }
  }

  prove every flow: Int {
    if can_release(gates, rises, flow) {
      any notch in last.low..=last.high { can_total(gates, rises, gates.size, notch, flow - least) }
    }
  } by {
    release_is_total(gates, rises, flow)
  }
}

// If gate i can be at this notch, the layer before it has a way there.
proof fn way_leads_back(
  layer: Layer,
  gates: [Choice],
  rises: [Span],
  i: Int,
  notch: Int,
  total: Int,
  allowed: Span,
) {
  require 0 <= i < gates.size == rises.size, is_small(gates), layer.is_for(gates, rises, i)
  require can_total(gates, rises, i + 1, notch, total + gates[i].extra(notch)),
    layer.totals.holds(total)
  require allowed.low == notch - rises[i].high, allowed.high == notch - rises[i].low
  claim layer.has_way(total, allowed)

  parts_are_small(gates, i)
}
