import ./rows { DrawnRow, Row }

test "picks the pattern that trying every one does" (
  drawn: DrawnRow,
  pick: u16,
  radius: u8,
  offset: i8,
) {
  row = Row.of(drawn)
  patterns = row.patterns()
  if patterns.is_empty() { return }

  middle = row.release(patterns[Int(pick) % patterns.size])
  (window, target) = (Span.around(middle, radius), middle + offset)
  candidates = patterns.filter(pattern => window.has(row.release(pattern)))
  expected = candidates.min_by(pattern => {
    moves = List.filled_by(pattern.size, i => (pattern[i] - row.openings[i]).abs()).sum()
    (moves, (row.release(pattern) - target).abs(), row.release(pattern), pattern.reversed())
  })

  expect expected == gentlest_pattern(row.choices(), row.rises, window, target)
}
