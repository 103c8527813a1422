import ./footprint { most_search_entries }
import ./rows { DrawnRow, Row, barrier_of }

test "picks the pattern that trying every one does" (
  drawn: DrawnRow,
  pick: u16,
  radius: u8,
  offset: i8,
) {
  row = Row.of(drawn)
  patterns = row.patterns()
  if patterns.is_empty() { return }

  middle = row.release(patterns[Int(pick) % patterns.size])
  (window, target) = (Span.around(middle, radius), middle + offset)
  candidates = patterns.filter(pattern => window.has(row.release(pattern)))
  expected = candidates.min_by(pattern => {
    moves = List.filled_by(pattern.size, i => (pattern[i] - row.openings[i]).abs()).sum()
    (moves, (row.release(pattern) - target).abs(), row.release(pattern), pattern.reversed())
  })

  expect expected == gentlest_pattern(row.choices(), row.rises, window, target)
}

test "the search has no more entries than were allowed for" (drawn: DrawnRow) {
  row = Row.of(drawn)
  layers = count_moves(row.choices(), row.rises, everything)
  entries = layers[1..].sum(layer => layer.moves.size)
  (gates, tables) = barrier_of(drawn)
  expect entries <= most_search_entries(gates, tables)

  // The allowance is no larger than it has to be: a lone gate with its full travel uses all of it.
  if row.reaches == [Span { low: 0, high: 3 }] {
    expect entries == most_search_entries(gates, tables)
  }
}
