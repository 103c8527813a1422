// The lines that a test adds to this start at line 8.
const barrier = """
  barrier Test Weir
  step 15 minutes
  season wet from Mar 1
  capacity small by head
    at 0 flows 0 0
    at 2.5 flows 60 110
  gate A capacity small opens 2 closes 1
  """

const last_clause = "\nclause 9\n  priority 9\n  release inflow"

fn verdict(source: Str) -> Text {
  _ = compile(source + last_clause) catch mistake { return "{mistake}" }
  "accepted"
}

fn adding(lines: Str) -> Text { verdict("{barrier}\n{lines}") }

test "a barrier's declarations are read" {
  terms = compile(barrier + last_clause)
  expect terms.barrier == "Test Weir" and terms.step_minutes == 15
  expect terms.seasons == [Season { name: "wet", start: Date { month: 3, day: 1 } }]
  expect terms.tables[0].rows[1] == Row { level: 2500, flows: [60, 110] }
  expect terms.gates == [Gate { name: "A", table: 0, top_notch: 2, opens: 2, closes: 1 }]
}

test "each part of a barrier is needed" {
  (part, message) = each(
    ("barrier", "there's no line like 'barrier Altwasser Weir'"),
    ("step", "there's no line like 'step 15 minutes'"),
    ("season", "there's no season"),
    ("gate", "there's no gate"),
  )

  expect verdict(barrier.replace(part, "#")) == "line 0: {message}"
}

test "nothing is declared twice" {
  expect adding("barrier Other") == "line 8: the barrier is already named"
  expect adding("step 1 minute") == "line 8: the step is already given"
  expect adding("season wet from Apr 1") == "line 8: there's already a season named wet"
  expect adding("season dry from Mar 1") == "line 8: wet starts on the same day"
  expect adding("capacity small by head") == "line 8: there's already a capacity table named small"
  expect adding("gate A") == "line 8: there's already a gate named A"
}

test "a line that can't be understood is refused" {
  expect adding("season dry from Apr 31") == "line 8: there's no such date"
  expect adding("season dry from Apr 1 2027")
    == "line 8: expected the end of the line, but found '2027'"
  expect verdict("barrier") == "line 1: expected the barrier's name, but found the end of the line"
  expect adding("release 5")
    == "line 8: expected barrier, step, season, capacity, gate or clause, but found 'release'"
  expect adding("  opens 3") == "line 8: this line shouldn't be indented"
  expect adding("gate B capacity big")
    == "line 8: expected a capacity table that's declared above, but found 'big'"
  expect adding("gate B capacity small opens 0")
    == "line 8: expected a whole number from 1 to 1000000, but found '0'"
  expect adding("gate B capacity small opens 1")
    == "line 8: expected 'closes', but found the end of the line"
}

test "a clause isn't lost in a comment whose line ends with a lone carriage return" {
  expect adding("# Added in 1998\rclause 1\r  priority 1\r  release at most 50")
    == "line 8: this line has a break in it that isn't a newline"
}

const altwasser: [u8] = embed "../examples/altwasser.rules"

test "whatever a line ends with, the agreement means what it shows or is refused" {
  // These are all that Unicode counts as ending a line.
  ending = each("\n", "\r\n", "\r", "\u{b}", "\u{c}", "\u{85}", "\u{2028}", "\u{2029}")
  comment = each("", " # note")
  lines = altwasser.utf8_lossy().lines().map(line => "{line}{comment}")
  for at in 1..lines.size {
    source = lines[..at].join("\n") + ending + lines[at..].join("\n")
    terms = compile(source) catch _ {
      expect not ending.ends_with("\n")
      continue
    }

    is_same = terms == compile(altwasser)
    expect is_same
  }
}

test "a capacity table has to be in order, and have no holes" {
  table = "capacity big by upstream\n  at 1 flows 5 9\n"
  expect adding(table) == "accepted"
  expect adding("{table}  at 1 flows 5 9")
    == "line 10: each row's level has to be higher than the last"
  expect adding("{table}  at 2 flows 9 5")
    == "line 10: a gate can't pass less when it's further open"
  expect adding("{table}  at 2 flows 9")
    == "line 10: each row needs the same number of flows, one for each notch"
  expect adding("capacity big by head") == "line 8: a capacity table needs indented rows below it"
  expect adding("capacity big by inflow") == "line 8: expected head or upstream, but found 'inflow'"
}

const refusal = "line 0: choosing among these gates' patterns could take over 1 GiB of memory"

test "a barrier that could exhaust memory is refused" {
  count = each(10, 11)
  gates = List.filled_by(count, i => "gate G{i} capacity vast opens 1 closes 1").join("\n")
  expected = if count == 10 { "accepted" } else { refusal }
  expect adding("capacity vast by head\n  at 1 flows 1000000\n{gates}") == expected
}

test "a barrier whose clauses could exhaust memory is refused" {
  // The search needs 920 MB, and the ranking 1.25 MB for each clause.
  count = each(120, 121)
  gates = List.filled_by(10, i => "gate G{i} capacity vast opens 1 closes 1").join("\n")
  clauses = List.filled_by(count, i => "clause c{i}\n  priority {i + 10}\n  release 5").join("\n")
  expected = if count == 120 { "accepted" } else { refusal }
  expect adding("capacity vast by head\n  at 1 flows 1000000\n{gates}\n{clauses}") == expected
}

test "clauses are put in order of priority, which no two may share" {
  terms = compile("{barrier}{last_clause}\nclause 1\n  priority 2\n  release at most 50")
  expect terms.clauses.map(clause => clause.name) == ["1", "9"]
  expect adding("clause 1\n  priority 9\n  release 5") == "line 11: clause 1 already has priority 9"
  expect adding("clause 9\n  priority 1\n  release 5")
    == "line 11: there's already a clause named 9"
}

test "every season needs a target, whatever the water does" {
  lines = each("in wet\n  release 5", "when inflow > 0\n  release 5", "release at most 5")
  wet = "clause 1\n  priority 1\n  in wet\n  release 5"
  source = "{barrier}\nseason dry from Jul 1\n{wet}\nclause 2\n  priority 2\n  {lines}"
  expect compile(source) fails Mistake {
    line: 0,
    message: "dry needs a clause with level bands and no 'when'",
  }
}
