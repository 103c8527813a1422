// Finds every release that some pattern of openings gives.

import ./bounds { max_total }
import ./choice { Choice, least_release, total_swing }
import ./footprint { is_small, parts_are_small }
import ./span { Span }
import ./totals {
  can_release, can_total, last_reach, least_flow, release_is_total, row_of, swing_of,
}

// Bit n is set if some pattern releases `least + n`.
pub type Releases { least: Int, pub readonly bits: List<u64> } where 0 <= least <= max_total

pub spec fn Releases.has(self, flow: Int) -> Bool { is_set(@bits, flow - @least) }

pub fn Releases.of(gates: [Choice], rises: [Span]) -> Releases {
  require rises.size == gates.size
  proved require is_small(gates)
  claim every flow: Int { result.has(flow) == can_release(gates, rises, flow) }

  words = total_swing(gates) / 64 + 1
  prove swing_of(gates, gates.size) < words * 64

  // There's a row of bits for each notch of the latest gate, with the totals of the gates so far.
  // The row of gates starts at the bank, which has one notch and passes nothing.
  var notches = Span.around(0, 0), rows = List.filled(words, u64(0)), next = List<u64>()
  rows[0] = 1
  for i, gate in gates {
    invariant notches == last_reach(gates, i) and rows.size == notches.count() * words
    invariant every notch in notches.low..=notches.high {
      has_totals(row_of(rows, notch - notches.low, words), gates, rises, i, notch)
    }

    proof parts_are_small(gates, i)
    prove words <= swing_of(gates, gates.size) + 1
    next.clear()
    next.grow_to(gate.reach.count() * words, 0)
    for notch in gate.reach.low..gate.reach.high + 1 {
      invariant next.size == gate.reach.count() * words
      invariant every done in gate.reach.low..notch {
        has_totals(row_of(next, done - gate.reach.low, words), gates, rises, i + 1, done)
      }

      invariant every k in (notch - gate.reach.low) * words..next.size { next[k] == 0 }

      to = (notch - gate.reach.low) * words
      fill_row(edit next[to..to + words], rows, notches, rises[i], notch, gate.extra_flow(notch))
      proof filled_row_has_totals(next[to..to + words], rows, gates, rises, i, notch)
    }

    swap(edit rows, edit next)
    notches = gate.reach
  }

  var bits = List.filled(words, u64(0))
  for row in 0..notches.count() {
    invariant bits.size == words
    invariant every total in 0..words * 64 {
      is_set(bits, total) == any notch in notches.low..notches.low + row {
        can_total(gates, rises, gates.size, notch, total)
      }
    }

    add_shifted(edit bits, rows[row * words..row * words + words], 0)
  }

  releases = Releases { least: least_release(gates), bits }
  prove releases.least == least_flow(gates, gates.size)
  prove every flow: Int { releases.has(flow) == can_release(gates, rises, flow) } by {
    release_is_total(gates, rises, flow)
  }

  releases
}

// Adds a gate's extra flow to the totals of each notch that the gate before it may be at.
inline fn fill_row(
  edit row: [u64],
  rows: [u64],
  notches: Span,
  rise: Span,
  notch: Int,
  extra: Size,
) {
  proved require rows.size == notches.count() * row.size, every word in row { word == 0 }
  claim is_filled(row, rows, notches, rise, notch, extra, notches.high + 1)

  for before in notches.low..notches.high + 1 {
    invariant is_filled(row, rows, notches, rise, notch, extra, before)

    if not rise.has(notch - before) { continue }
    from = (before - notches.low) * row.size
    add_shifted(edit row, rows[from..from + row.size], extra)
  }
}

// Sets bit `n + shift` of `into` for each bit n that's set in `from`.
fn add_shifted(edit into: [u64], from: [u64], shift: Size) {
  require into.size == from.size
  claim every n in 0..into.size * 64 {
    is_set(into, n) == (is_set(old into, n) or is_set(from, n - shift))
  }

  (words, bits) = (shift / 64, shift % 64)
  var carry: u64 = 0
  for i in words..into.size {
    invariant carry == if i == words { 0 } else { (from[i - words - 1] >> 1) >> (63 - bits) }

    // The words so far are finished.
    invariant every n in 0..min(i, into.size) * 64 {
      is_set(into, n) == (is_set(old into, n) or is_set(from, n - shift))
    }

    word = from[i - words]
    into[i] |= (word <<% bits) | carry
    carry = (word >> 1) >> (63 - bits)  // One shift couldn't go all 64 places.
  }
}

// Returns the least that a release in `window` misses `allowed` by, if there's any there.
pub fn Releases.least_miss(self, allowed: Span, window: Span) -> Int? {
  proved require allowed.is_bounded(), window.is_bounded()
  claim if result is some(miss) {
    any flow: Int {
      window.holds(flow) and @has(flow) and allowed.distance(flow) == miss
    }
  }

  claim every flow: Int {
    if window.holds(flow) and @has(flow) { result is some(miss) and miss <= allowed.distance(flow) }
  }

  // The nearest release is the first on one side or the other of any point of `allowed`.
  point = allowed.low.clamp(window.low, window.high)
  below = @highest_in(Span { low: window.low, high: point })
  above = @lowest_in(Span { low: point, high: window.high })
  match (below, above) {
    (some(low), some(high)) => min(allowed.miss(low), allowed.miss(high))
    (some(only), none) | (none, some(only)) => allowed.miss(only)
    (none, none) => none
  }
}

pub fn Releases.lowest_in(self, span: Span) -> Int? {
  proved require span.is_bounded()
  claim if result is some(found) { span.holds(found) and @has(found) }
  claim every flow: Int {
    if span.holds(flow) and @has(flow) { result is some(found) and found <= flow }
  }

  var at = max(span.low - @least, 0)
  while at < @bits.size * 64 {
    invariant every n in span.low - @least..at { not is_set(@bits, n) }

    proof lowest_bit(@bits[at / 64], at % 64)
    rest = @bits[at / 64] >> (at % 64)
    if rest != 0 {
      found = @least + at + rest.trailing_zeros()
      return if span.has(found) { found } else { none }
    }

    at += 64 - at % 64
  }

  none
}

pub fn Releases.highest_in(self, span: Span) -> Int? {
  proved require span.is_bounded()
  claim if result is some(found) { span.holds(found) and @has(found) }
  claim every flow: Int {
    if span.holds(flow) and @has(flow) { result is some(found) and found >= flow }
  }

  var at = min(span.high - @least, @bits.size * 64 - 1)
  while at >= 0 {
    invariant every n in at + 1..span.high - @least + 1 { not is_set(@bits, n) }

    proof highest_bit(@bits[at / 64], at % 64)
    rest = @bits[at / 64] <<% (63 - at % 64)
    if rest != 0 {
      found = @least + at - rest.leading_zeros()
      return if span.has(found) { found } else { none }
    }

    at -= at % 64 + 1
  }

  none
}

spec fn is_set(bits: [u64], n: Int) -> Bool {
  0 <= n < bits.size * 64 and has_bit(bits[n / 64], n % 64)
}

spec fn has_totals(row: [u64], gates: [Choice], rises: [Span], count: Int, notch: Int) -> Bool {
  every total in 0..row.size * 64 {
    is_set(row, total) == can_total(gates, rises, count, notch, total)
  }
}

// The row has what `fill_row` gives it, from the notches that are below `end`.
spec fn is_filled(
  row: [u64],
  rows: [u64],
  notches: Span,
  rise: Span,
  notch: Int,
  extra: Int,
  end: Int,
) -> Bool {
  every total in 0..row.size * 64 {
    is_set(row, total) == any before in notches.low..end {
      rise.holds(notch - before)
        and is_set(row_of(rows, before - notches.low, row.size), total - extra)
    }
  }
}

proof fn filled_row_has_totals(
  row: [u64],
  rows: [u64],
  gates: [Choice],
  rises: [Span],
  i: Int,
  notch: Int,
) {
  spec notches = last_reach(gates, i)

  require 0 <= i < gates.size == rises.size, gates[i].reach.holds(notch)
  require is_filled(row, rows, notches, rises[i], notch, gates[i].extra(notch), notches.high + 1)
  require every before in notches.low..=notches.high {
    earlier = row_of(rows, before - notches.low, row.size)
    earlier.size == row.size and has_totals(earlier, gates, rises, i, before)
  }

  claim has_totals(row, gates, rises, i + 1, notch)
}

proof fn lowest_bit(word: u64, from: Int) {
  require 0 <= from < 64

  spec rest = word >> from
  claim if rest != 0 { has_bit(word, from + rest.trailing_zeros()) } by bits
  claim every k in 0..64 {
    if k >= from and has_bit(word, k) { rest != 0 and from + rest.trailing_zeros() <= k }
  } by bits
}

proof fn highest_bit(word: u64, from: Int) {
  require 0 <= from < 64

  spec rest = word <<% (63 - from)
  claim if rest != 0 { has_bit(word, from - rest.leading_zeros()) } by bits
  claim every k in 0..64 {
    if k <= from and has_bit(word, k) { rest != 0 and from - rest.leading_zeros() >= k }
  } by bits
}
