import ./rows { DrawnRow, Row }

test "finds just the releases that trying every pattern does" (drawn: DrawnRow) {
  row = Row.of(drawn)
  releases = Releases.of(row.choices(), row.rises)

  var previous = -1
  for release in Set.of(row.patterns().map(pattern => row.release(pattern))).keys().sorted() {
    expect releases.lowest_in(Span.at_least(previous + 1)) == release
    expect releases.highest_in(Span.at_most(release)) == release
    expect (releases.highest_in(Span.at_most(release - 1)) else -1) == previous
    if release - previous > 1 {
      between = Span { low: previous + 1, high: release - 1 }
      expect releases.lowest_in(between) is none and releases.highest_in(between) is none
    }

    previous = release
  }

  expect releases.lowest_in(Span.at_least(previous + 1)) is none
}
