// Picks one pattern from those that the clauses rank equal.

part gentlest_proof

import ./bounds { max_list_size, max_notch }
import ./choice { Choice, least_release, total_flow, total_swing }
import ./footprint { is_small, max_entries, parts_are_small }
import ./span { Span, everything, max_distance }
import ./totals {
  can_release, can_total, is_permitted, last_reach, least_flow, notches_of, release_is_total,
  row_of, swing_of,
}

// An entry that's this or more has no pattern. A count of moves is less than the number of entries,
// which the limit on memory keeps well below this.
const impossible: u32 = 1 << 30

// For the gates up to and including one, the fewest notches that they must move between them. It
// has an entry for each notch of that gate, and each total of their extra flows.
type Layer { notches: Span, totals: Span, moves: List<u32> }
  claim @moves.size == (@notches.high - @notches.low + 1) * (@totals.high - @totals.low + 1)
  claim 0 <= @notches.low
    and @notches.high < max_notch
    and 0 <= @totals.low
    and @totals.high < max_entries
  claim every moves in @moves { moves <= impossible }

// Returns the pattern that moves the fewest notches, of those that release a flow in `window`, and
// there has to be one. A tie goes to the release that's nearest the target, then to the lower
// release, and then to the pattern whose later gates are less open.
pub fn gentlest_pattern(gates: [Choice], rises: [Span], window: Span, target: Int) -> List<Int> {
  require rises.size == gates.size
  proved require is_small(gates), window.is_bounded(), everything.holds(target)
  proved require every rise in rises { rise.is_bounded() }
  proved require any flow: Int { window.holds(flow) and can_release(gates, rises, flow) }
  claim is_permitted(gates, rises, result) and window.holds(total_flow(gates, result))

  least = least_release(gates)
  goal = Span { low: window.low - least, high: window.high - least }
  proof goal_has_total(gates, rises, window, goal)
  prove goal.low >= -max_distance
  prove goal.high >= 0
  prove goal.low <= swing_of(gates, gates.size)
  layers = count_moves(gates, rises, goal)

  proof parts_are_small(gates, gates.size - 1)
  var total = layers[gates.size].best_total(target - least)
  spec whole = total
  var openings = List.filled(gates.size, 0), allowed = everything
  for i in reverse 0..gates.size {
    invariant openings.size == gates.size and layers[i].totals.holds(total)
    invariant total + extra_from(gates, openings, i) == whole
    invariant every j in i..gates.size { gates[j].reach.holds(openings[j]) }
    invariant every j in i + 1..gates.size { rises[j].holds(openings[j] - openings[j - 1]) }
    invariant if i > 0 { layers[i].has_way(total, allowed) }
    invariant if i < gates.size {
      allowed.low == openings[i] - rises[i].high
        and allowed.high == openings[i] - rises[i].low
        and can_total(gates, rises, i + 1, openings[i], total + gates[i].extra(openings[i]))
    }

    notch = layers[i + 1].best_notch(total, allowed)
    prove can_total(gates, rises, i + 1, notch, total)
    prove 0 <= total - gates[i].extra(notch) <= swing_of(gates, i)
    prove 0 <= gates[i].extra(notch) <= swing_of(gates, i + 1) - swing_of(gates, i)
    proof extra_from_one_more(gates, openings, i, notch)
    openings[i] = notch
    total -= gates[i].extra_flow(notch)
    allowed = Span { low: notch - rises[i].high, high: notch - rises[i].low }
    proof way_leads_back(layers[i], gates, rises, i, notch, total, allowed)
  }

  prove total == 0 and rises[0].holds(openings[0])
  prove total_flow(gates, openings) == least + whole
  openings
}

// Returns a layer for the bank, where the row of gates starts, and then one for each gate.
fn count_moves(gates: [Choice], rises: [Span], goal: Span) -> List<Layer> {
  require rises.size == gates.size
  proved require is_small(gates),
    -max_distance <= goal.low <= swing_of(gates, gates.size),
    goal.high >= 0
  claim result.size == gates.size + 1
  claim result[1..].sum(layer => layer.moves.size) <= max_entries
  claim every count, layer in result {
    layer.is_for(gates, rises, count) and layer.heads_for(goal, gates, count)
  }

  zero = Span.around(0, 0)
  var layers: List<Layer> = [Layer { notches: zero, totals: zero, moves: [0] }]
  var swing_so_far = 0, swing_to_come = total_swing(gates)
  for i, gate in gates {
    invariant layers.size == i + 1
    invariant layers[1..].sum(layer => layer.moves.size)
      <= notches_of(gates, i) * (swing_of(gates, gates.size) + 1)
    invariant swing_so_far == swing_of(gates, i)
      and swing_so_far + swing_to_come == swing_of(gates, gates.size)
    invariant every count, layer in layers {
      layer.is_for(gates, rises, count) and layer.heads_for(goal, gates, count)
    }

    proof parts_are_small(gates, i)
    swing_so_far += gate.swing()
    swing_to_come -= gate.swing()

    // Only totals that can still end up in the goal are kept.
    totals = Span { low: max(goal.low - swing_to_come, 0), high: min(goal.high, swing_so_far) }
    next = layers[i].with_gate(gate, rises[i], totals)
    proof next_layer_is_for(layers[i], next, goal, gates, rises, i)
    prove next.moves.size <= gate.reach.count() * (swing_of(gates, gates.size) + 1)
    layers.push(next)
  }

  layers
}

fn Layer.with_gate(self, gate: Choice, rise: Span, totals: Span) -> Layer {
  proved require 0 <= totals.low,
    totals.high < max_entries,
    gate.reach.high - gate.reach.low < max_entries
  claim result.notches == gate.reach and result.totals == totals
  claim every notch in gate.reach.low..=gate.reach.high {
    @leads_to(result.row(notch), totals.low, gate, rise, notch, @notches.high + 1)
  }

  width = totals.count()
  var moves = List.filled(gate.reach.count() * width, impossible)
  for notch in gate.reach.low..gate.reach.high + 1 {
    invariant moves.size == gate.reach.count() * width
      and every entry in moves { entry <= impossible }
    invariant every k in (notch - gate.reach.low) * width..moves.size { moves[k] == impossible }
    invariant every done in gate.reach.low..notch {
      @leads_to(
        row_of(moves, done - gate.reach.low, width),
        totals.low,
        gate,
        rise,
        done,
        @notches.high + 1,
      )
    }

    to = (notch - gate.reach.low) * width
    @fill_row(edit moves[to..to + width], totals.low, gate, rise, notch)
  }

  Layer { notches: gate.reach, totals, moves }
}

// Fills in the next layer's row for one notch. Its first entry is for the total `first`.
inline fn Layer.fill_row(self, edit row: [u32], first: Int, gate: Choice, rise: Span, notch: Int) {
  proved require 0 <= first < max_entries,
    row.size >= 1,
    gate.reach.high - gate.reach.low < max_entries
  proved require gate.reach.holds(notch), every moves in row { moves == impossible }
  claim @leads_to(row, first, gate, rise, notch, @notches.high + 1)

  start = first - gate.extra_flow(notch)
  useful = @totals.overlap(Span { low: start, high: start + row.size - 1 }) else return
  (to, count) = (useful.low - start, useful.count())
  travel = u32((notch - gate.opening).abs())
  for before in @notches.low..@notches.high + 1 {
    if not rise.has(notch - before) { continue }
    from = @position(before, useful.low)
    keep_fewer(edit row[to..to + count], @moves[from..from + count], travel)
  }
}

simd fn keep_fewer(edit moves: [u32], earlier_moves: [u32], travel: u32) {
  require moves.size == earlier_moves.size
  proved require travel <= max_entries, every earlier in earlier_moves { earlier <= impossible }
  claim every i in 0..moves.size { moves[i] == min((old moves)[i], earlier_moves[i] + travel) }

  for i in 0..moves.size { moves[i] = min(moves[i], earlier_moves[i] + travel) }
}

fn Layer.position(self, notch: Int, total: Int) -> Int {
  proved require @notches.holds(notch), @totals.holds(total)
  claim 0 <= result and result + @totals.high - total < @moves.size

  (notch - @notches.low) * @totals.count() + total - @totals.low
}

fn Layer.best_total(self, wanted: Int) -> Int {
  proved require -max_distance <= wanted <= max_distance
  proved require any total in @totals.low..=@totals.high { @has_way(total, everything) }
  claim @totals.holds(result) and @has_way(result, everything)

  fewest = @moves.min() else panic("a layer has an entry")
  var best: Int? = none
  for notch in @notches.low..@notches.high + 1 {
    invariant if best is some(found) {
      @totals.holds(found) and @has_way(found, everything)
    } else {
      every k in 0..(notch - @notches.low) * @totals.count() { @moves[k] > fewest }
    }

    from = @position(notch, @totals.low)
    for i, moves in @moves[from..from + @totals.count()] {
      invariant if best is some(found) {
        @totals.holds(found) and @has_way(found, everything)
      } else {
        every k in 0..from + i { @moves[k] > fewest }
      }

      if moves > fewest { continue }
      total = @totals.low + i
      if best is some(other) and ((other - wanted).abs(), other) < ((total - wanted).abs(), total) {
        continue
      }

      best = total
    }
  }

  best else panic("some entry has the fewest moves")
}

fn Layer.best_notch(self, total: Int, allowed: Span) -> Int {
  proved require @totals.holds(total), @has_way(total, allowed)
  claim allowed.holds(result) and @entry(result, total) < impossible

  var best: Int? = none, fewest = impossible
  for notch in @notches.low..@notches.high + 1 {
    invariant fewest <= impossible
    invariant if best is none {
      fewest == impossible and every done in @notches.low..notch {
        not allowed.holds(done) or @entry(done, total) >= impossible
      }
    }

    invariant if best is some(found) { allowed.holds(found) and @entry(found, total) < impossible }

    moves = @moves[@position(notch, total)]
    prove moves == @entry(notch, total)
    if allowed.has(notch) and moves < fewest { (best, fewest) = (some(notch), moves) }
  }

  best else panic("some permitted pattern releases a flow in the window")
}
