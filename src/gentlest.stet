// Picks one pattern from those that the clauses rank equal.

import ./choice { Choice, least_release, total_flow }
import ./memory { is_small, max_entries }
import ./span { Span, everything }
import ./totals { can_total, is_permitted, last_reach, least_flow, notches_of, row_of, swing_of }

// An entry that's this or more has no pattern. A count of moves is less than the number of entries,
// which the limit on memory keeps well below this.
const impossible: u32 = 1 << 30

// For the gates up to and including one, the fewest notches that they must move between them. It
// has an entry for each notch of that gate, and each total of their extra flows.
type Layer { notches: Span, totals: Span, moves: List<u32> }
  claim @moves.size == (@notches.high - @notches.low + 1) * (@totals.high - @totals.low + 1)

// Returns the pattern that moves the fewest notches, of those that release a flow in `window`, and
// there has to be one. A tie goes to the release that's nearest the target, then to the lower
// release, and then to the pattern whose later gates are less open.
pub fn gentlest_pattern(gates: [Choice], rises: [Span], window: Span, target: Int) -> List<Int> {
  require rises.size == gates.size
  proved require is_small(gates)
  claim is_permitted(gates, rises, result) and window.holds(total_flow(gates, result))

  least = least_release(gates)
  prove least == least_flow(gates, gates.size)
  goal = Span { low: window.low - least, high: window.high - least }
  layers = count_moves(gates, rises, goal)

  var total = layers[gates.size].best_total(target - least)
  spec whole = total
  var openings = List.filled(gates.size, 0), allowed = everything
  for i in reverse 0..gates.size {
    invariant openings.size == gates.size and layers[i].totals.holds(total)
    invariant total + extra_from(gates, openings, i) == whole
    invariant every j in i..gates.size { gates[j].reach.holds(openings[j]) }
    invariant every j in i + 1..gates.size { rises[j].holds(openings[j] - openings[j - 1]) }
    invariant if i < gates.size {
      allowed.low == openings[i] - rises[i].high
        and allowed.high == openings[i] - rises[i].low
        and can_total(gates, rises, i + 1, openings[i], total + gates[i].extra(openings[i]))
    }

    notch = layers[i + 1].best_notch(total, allowed)
    proof extra_from_one_more(gates, openings, i, notch)
    openings[i] = notch
    total -= gates[i].extra_flow(notch)
    allowed = Span { low: notch - rises[i].high, high: notch - rises[i].low }
  }

  prove total == 0 and rises[0].holds(openings[0])
  prove total_flow(gates, openings) == least + whole
  openings
}

// Returns a layer for the bank, where the row of gates starts, and then one for each gate.
fn count_moves(gates: [Choice], rises: [Span], goal: Span) -> List<Layer> {
  require rises.size == gates.size
  proved require is_small(gates)
  claim result.size == gates.size + 1
  claim result[1..].sum(layer => layer.moves.size) <= max_entries
  claim every count, layer in result {
    layer.is_for(gates, rises, count) and layer.heads_for(goal, gates, count)
  }

  zero = Span.around(0, 0)
  var layers: List<Layer> = [Layer { notches: zero, totals: zero, moves: [0] }]
  var swing_so_far = 0, swing_to_come = gates.sum(gate => gate.swing())
  for i, gate in gates {
    invariant layers.size == i + 1
    invariant layers[1..].sum(layer => layer.moves.size)
      <= notches_of(gates, i) * (swing_of(gates, gates.size) + 1)
    invariant swing_so_far == swing_of(gates, i)
      and swing_so_far + swing_to_come == swing_of(gates, gates.size)
    invariant every count, layer in layers {
      layer.is_for(gates, rises, count) and layer.heads_for(goal, gates, count)
    }

    swing_so_far += gate.swing()
    swing_to_come -= gate.swing()

    // Only totals that can still end up in the goal are kept.
    totals = Span { low: max(goal.low - swing_to_come, 0), high: min(goal.high, swing_so_far) }
    next = layers[i].with_gate(gate, rises[i], totals)
    prove next.is_for(gates, rises, i + 1)
    prove notches_of(gates, i + 1) == notches_of(gates, i) + gate.reach.count()
    prove next.moves.size <= gate.reach.count() * (swing_of(gates, gates.size) + 1)
    layers.push(next)
  }

  layers
}

fn Layer.with_gate(self, gate: Choice, rise: Span, totals: Span) -> Layer {
  claim result.notches == gate.reach and result.totals == totals
  claim every notch in gate.reach.low..=gate.reach.high {
    @leads_to(result.row(notch), totals.low, gate, rise, notch, @notches.high + 1)
  }

  width = totals.count()
  var moves = List.filled(gate.reach.count() * width, impossible)
  for notch in gate.reach.low..gate.reach.high + 1 {
    invariant moves.size == gate.reach.count() * width
    invariant every k in (notch - gate.reach.low) * width..moves.size { moves[k] == impossible }
    invariant every done in gate.reach.low..notch {
      @leads_to(
        row_of(moves, done - gate.reach.low, width),
        totals.low,
        gate,
        rise,
        done,
        @notches.high + 1,
      )
    }

    to = (notch - gate.reach.low) * width
    @fill_row(edit moves[to..to + width], totals.low, gate, rise, notch)
  }

  Layer { notches: gate.reach, totals, moves }
}

// Fills in the next layer's row for one notch. Its first entry is for the total `first`.
inline fn Layer.fill_row(self, edit row: [u32], first: Int, gate: Choice, rise: Span, notch: Int) {
  proved require gate.reach.holds(notch), every moves in row { moves == impossible }
  claim @leads_to(row, first, gate, rise, notch, @notches.high + 1)

  start = first - gate.extra_flow(notch)
  useful = @totals.overlap(Span { low: start, high: start + row.size - 1 }) else return
  (to, count) = (useful.low - start, useful.count())
  travel = u32((notch - gate.opening).abs())
  for before in @notches.low..@notches.high + 1 {
    invariant @leads_to(row, first, gate, rise, notch, before)

    if not rise.has(notch - before) { continue }
    from = @position(before, useful.low)
    spec earlier = row
    keep_fewer(edit row[to..to + count], @moves[from..from + count], travel)
    prove every k in 0..row.size {
      row[k] == min(earlier[k], @entry(before, start + k) + travel)
    }
  }
}

simd fn keep_fewer(edit moves: [u32], earlier_moves: [u32], travel: u32) {
  require moves.size == earlier_moves.size
  claim every i in 0..moves.size { moves[i] == min((old moves)[i], earlier_moves[i] + travel) }

  for i in 0..moves.size { moves[i] = min(moves[i], earlier_moves[i] + travel) }
}

fn Layer.position(self, notch: Int, total: Int) -> Int {
  (notch - @notches.low) * @totals.count() + total - @totals.low
}

fn Layer.best_total(self, wanted: Int) -> Int {
  claim @totals.holds(result)

  fewest = @moves.min() else panic("a layer has an entry")
  var best: Int? = none
  for row in @moves.chunks(@totals.count()) {
    for i, moves in row {
      if moves > fewest { continue }
      total = @totals.low + i
      if best is some(other) and ((other - wanted).abs(), other) < ((total - wanted).abs(), total) {
        continue
      }

      best = total
    }
  }

  best else panic("some entry has the fewest moves")
}

fn Layer.best_notch(self, total: Int, allowed: Span) -> Int {
  proved require @totals.holds(total)
  claim allowed.holds(result) and @entry(result, total) < impossible

  var best: Int? = none, fewest = impossible
  for notch in @notches.low..@notches.high + 1 {
    invariant fewest <= impossible
    invariant if best is some(found) { allowed.holds(found) and @entry(found, total) < impossible }

    moves = @moves[@position(notch, total)]
    prove moves == @entry(notch, total)
    if allowed.has(notch) and moves < fewest { (best, fewest) = (some(notch), moves) }
  }

  best else panic("some permitted pattern releases a flow in the window")
}

spec fn Layer.row(self, notch: Int) -> [u32] {
  row_of(@moves, notch - @notches.low, @totals.high - @totals.low + 1)
}

spec fn Layer.entry(self, notch: Int, total: Int) -> Int {
  if not @notches.holds(notch) { return impossible }
  @row(notch).get(total - @totals.low) else impossible
}

// The row has the fewest moves by which the next gate gets to `notch`, from this layer's notches
// that are below `end`.
spec fn Layer.leads_to(
  self,
  row: [u32],
  first: Int,
  gate: Choice,
  rise: Span,
  notch: Int,
  end: Int,
) -> Bool {
  travel = (notch - gate.opening).abs()
  start = first - gate.extra(notch)
  every k, moves in row {
    moves <= impossible
      and (every before in @notches.low..end {
        if rise.holds(notch - before) { moves <= @entry(before, start + k) + travel }
      })
      and (moves == impossible or any before in @notches.low..end {
        rise.holds(notch - before) and moves == @entry(before, start + k) + travel
      })
  }
}

// This is the layer for the first `count` gates, and each entry that isn't impossible has a
// pattern.
spec fn Layer.is_for(self, gates: [Choice], rises: [Span], count: Int) -> Bool {
  @notches == last_reach(gates, count) and every notch in @notches.low..=@notches.high {
    every total in @totals.low..=@totals.high {
      if @entry(notch, total) < impossible { can_total(gates, rises, count, notch, total) }
    }
  }
}

// It has the totals of the first `count` gates from which the others could still get to the goal.
spec fn Layer.heads_for(self, goal: Span, gates: [Choice], count: Int) -> Bool {
  require 0 <= count <= gates.size

  if count == 0 { return @totals.low == 0 and @totals.high == 0 }
  so_far = swing_of(gates, count)
  @totals.low == max(goal.low - (swing_of(gates, gates.size) - so_far), 0)
    and @totals.high == min(goal.high, so_far)
}

spec fn extra_from(gates: [Choice], openings: [Int], first: Int) -> Int {
  require 0 <= first <= gates.size == openings.size

  range_list(first, gates.size).sum(i => gates[i].extra(openings[i]))
}

proof fn extra_from_one_more(gates: [Choice], openings: [Int], i: Int, notch: Int) {
  require 0 <= i < gates.size == openings.size
  claim extra_from(gates, openings.with_item_at(i, notch), i)
    == gates[i].extra(notch) + extra_from(gates, openings, i + 1)

  prove extra_from(gates, openings.with_item_at(i, notch), i + 1)
    == extra_from(gates, openings, i + 1)
}
