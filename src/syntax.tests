test "indented lines belong to the line above, whatever editor saved them" {
  found = statements("\u{feff}a b # note\r\n\r\n\tc\r\n# note\r\n  d\r\ne")
  expect found.map(statement => statement.head.words.join(",")) == ["a,b", "e"]
  expect found[0].body.map(line => line.number) == [3, 5]
}

expect statements(" a") fails Mistake { line: 1, .. }
expect statements(['a', '\n', 0xfc]) fails Mistake { line: 2, .. }

fn millimeters(word: Str) -> Int? {
  var line = Line { number: 1, words: [word] }
  level = line.level() catch _ { return none }
  level
}

test millimeters {
  "151"       => some(151_000)
  "151.25"    => some(151_250)
  "-0.001"    => some(-1)
  "10000"     => some(10_000_000)
  "10000.001" => none
  "1.0005"    => none
  "151,25"    => none
}

test "a flow with a separator in it is refused, and not misread" {
  var line = Line { number: 1, words: [each("6,000", "6.000", "-1", "1000001")] }
  expect line.whole_number() fails Mistake { .. }
}
