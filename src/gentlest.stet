// Picks one pattern from those that the clauses rank equal.

import ./choice { Choice, least_release }
import ./span { Span, everything }

// An entry that's this or more has no pattern. A count of moves is less than the number of entries,
// which the limit on memory keeps well below this.
const impossible: u32 = 1 << 30

// For the gates up to and including one, the fewest notches that they must move between them. It
// has an entry for each notch of that gate, and each total of their extra flows.
type Layer { notches: Span, totals: Span, moves: List<u32> }

// Returns the pattern that moves the fewest notches, of those that release a flow in `window`, and
// there has to be one. A tie goes to the release that's nearest the target, then to the lower
// release, and then to the pattern whose later gates are less open.
pub fn gentlest_pattern(gates: [Choice], rises: [Span], window: Span, target: Int) -> List<Int> {
  claim result.size == gates.size and every i, gate in gates { gate.reach.has(result[i]) }

  least = least_release(gates)
  layers = count_moves(gates, rises, Span { low: window.low - least, high: window.high - least })

  var total = layers[gates.size].best_total(target - least)
  var openings = List.filled(gates.size, 0), allowed = everything
  for i in reverse 0..gates.size {
    notch = layers[i + 1].best_notch(total, gates[i].reach, allowed)
    openings[i] = notch
    total -= gates[i].extra_flow(notch)
    allowed = Span { low: notch - rises[i].high, high: notch - rises[i].low }
  }

  openings
}

// Returns a layer for the bank, where the row of gates starts, and then one for each gate.
fn count_moves(gates: [Choice], rises: [Span], goal: Span) -> List<Layer> {
  zero = Span.around(0, 0)
  var layers: List<Layer> = [Layer { notches: zero, totals: zero, moves: [0] }]
  var swing_so_far = 0, swing_to_come = gates.sum(gate => gate.swing())
  for i, gate in gates {
    swing_so_far += gate.swing()
    swing_to_come -= gate.swing()

    // Only totals that can still end up in the goal are kept.
    totals = Span { low: max(goal.low - swing_to_come, 0), high: min(goal.high, swing_so_far) }
    layers.push(layers[i].with_gate(gate, rises[i], totals))
  }

  layers
}

fn Layer.with_gate(self, gate: Choice, rise: Span, totals: Span) -> Layer {
  moves = List.filled(gate.reach.count() * totals.count(), impossible)
  var next = Layer { notches: gate.reach, totals, moves }
  for notch in gate.reach.low..=gate.reach.high {
    extra = gate.extra_flow(notch)
    useful =
      @totals.overlap(Span { low: totals.low - extra, high: totals.high - extra }) else continue
    to = next.position(notch, useful.low + extra)
    travel = u32((notch - gate.opening).abs())
    for before in @notches.low..=@notches.high {
      if not rise.has(notch - before) { continue }
      from = @position(before, useful.low)
      keep_fewer(
        edit next.moves[to..to + useful.count()],
        @moves[from..from + useful.count()],
        travel,
      )
    }
  }

  next
}

simd fn keep_fewer(edit moves: [u32], earlier_moves: [u32], travel: u32) {
  require moves.size == earlier_moves.size

  for i in 0..moves.size { moves[i] = min(moves[i], earlier_moves[i] + travel) }
}

fn Layer.position(self, notch: Int, total: Int) -> Int {
  (notch - @notches.low) * @totals.count() + total - @totals.low
}

fn Layer.best_total(self, wanted: Int) -> Int {
  fewest = @moves.min() else panic("a layer has an entry")
  var best: Int? = none
  for row in @moves.chunks(@totals.count()) {
    for i, moves in row {
      if moves > fewest { continue }
      total = @totals.low + i
      if best is some(other) and ((other - wanted).abs(), other) < ((total - wanted).abs(), total) {
        continue
      }

      best = total
    }
  }

  best else panic("some entry has the fewest moves")
}

fn Layer.best_notch(self, total: Int, reach: Span, allowed: Span) -> Int {
  claim reach.has(result)

  var best: Int? = none, fewest = impossible
  for notch in reach.low..=reach.high {
    moves = @moves[@position(notch, total)]
    if allowed.has(notch) and moves < fewest { (best, fewest) = (some(notch), moves) }
  }

  best else panic("some permitted pattern releases a flow in the window")
}
