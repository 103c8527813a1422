// Finds every release that some pattern of openings gives.

import ./choice { Choice, least_release }
import ./span { Span }

// Bit n is set if some pattern releases `least + n`.
pub type Releases { least: Int, pub readonly bits: List<u64> }

pub fn Releases.of(gates: [Choice], rises: [Span]) -> Releases {
  words = gates.sum(gate => gate.swing()) / 64 + 1

  // There's a row of bits for each notch of the latest gate, with the totals of the gates so far.
  // The row of gates starts at the bank, which has one notch and passes nothing.
  var notches = Span.around(0, 0), rows = List.filled(words, u64(0)), next = List<u64>()
  rows[0] = 1
  for i, gate in gates {
    next.clear()
    next.grow_to(gate.reach.count() * words, 0)
    for notch in gate.reach.low..=gate.reach.high {
      to = (notch - gate.reach.low) * words
      for before in notches.low..=notches.high {
        if not rises[i].has(notch - before) { continue }
        from = (before - notches.low) * words
        add_shifted(edit next[to..to + words], rows[from..from + words], gate.extra_flow(notch))
      }
    }

    swap(edit rows, edit next)
    notches = gate.reach
  }

  var bits = List.filled(words, u64(0))
  for row in rows.chunks(words) { add_shifted(edit bits, row, 0) }
  Releases { least: least_release(gates), bits }
}

// Sets bit `n + shift` of `into` for each bit n that's set in `from`.
fn add_shifted(edit into: [u64], from: [u64], shift: Size) {
  require into.size == from.size

  (words, bits) = (shift / 64, shift % 64)
  var carry: u64 = 0
  for i in words..into.size {
    word = from[i - words]
    into[i] |= (word <<% bits) | carry
    carry = (word >> 1) >> (63 - bits)  // One shift couldn't go all 64 places.
  }
}

pub fn Releases.lowest_in(self, span: Span) -> Int? {
  var at = max(span.low - @least, 0)
  while at < @bits.size * 64 {
    rest = @bits[at / 64] >> (at % 64)
    if rest != 0 {
      found = @least + at + rest.trailing_zeros()
      return if span.has(found) { found } else { none }
    }

    at += 64 - at % 64
  }

  none
}

pub fn Releases.highest_in(self, span: Span) -> Int? {
  var at = min(span.high - @least, @bits.size * 64 - 1)
  while at >= 0 {
    rest = @bits[at / 64] <<% (63 - at % 64)
    if rest != 0 {
      found = @least + at - rest.leading_zeros()
      return if span.has(found) { found } else { none }
    }

    at -= at % 64 + 1
  }

  none
}
