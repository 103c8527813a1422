import ./calendar { Date }
import ./syntax { statements }

const seasons: List<Season> = [
  Season { name: "wet", start: Date { month: 3, day: 1 } },
  Season { name: "dry", start: Date { month: 7, day: 1 } },
]

// Compiles a clause whose lines are separated by semicolons.
fn clause_of(lines: Str) -> Clause {
  source = "The  title; {lines}".replace(";", "\n")
  [statement] = statements(source) else panic("there's one statement")
  gates = ["A", "B", "C"].map(name => Gate { name, table: 0, top_notch: 3, opens: 1, closes: 1 })
  var head = copy statement.head
  compile_clause("1", edit head, statement.body, seasons, gates)
}

fn rule_of(lines: Str) -> Rule { clause_of("priority 1; {lines}").rule }

fn verdict(lines: Str) -> Text {
  _ = clause_of(lines) catch mistake { return mistake.message }
  "accepted"
}

test "a clause has a title, a priority and seasons" {
  clause = clause_of("in dry wet; release 5; priority 7")
  expect clause.title == "The title" and clause.priority == 7 and clause.seasons == some([1, 0])
}

test "conditions are exact to the millimeter" {
  lines = "when head < 2; when upstream <= 2; when downstream > 2; when inflow >= 2"
  expect clause_of("priority 1; release 5; {lines}").conditions == [
    Condition { gauge: :head, range: Span.at_most(1999) },
    Condition { gauge: :upstream, range: Span.at_most(2000) },
    Condition { gauge: :downstream, range: Span.at_least(2001) },
    Condition { gauge: :inflow, range: Span.at_least(2) },
  ]
}

test "limits and bands take any kind of amount" {
  expect rule_of("release at most 600") == :at_most(Limit { amount: Amount { fixed: 600 } })
  expect rule_of("release at least inflow + 5")
    == :at_least(Limit { amount: Amount { percent: 100, fixed: 5 } })

  lowest = Amount { percent: 90, fixed: -5 }
  higher: List<Band> = [Band { from: 1500, amount: Amount { percent: 100 } }]
  expect rule_of("tolerance 9; release 90% of inflow - 5; from 1.5 release inflow")
    == :bands(Bands { lowest, higher, tolerance: 9 })
}

test "a limit may have a tolerance, above or below its line" {
  limit = Limit { amount: Amount { fixed: 5 }, tolerance: 9 }
  expect rule_of("release at most 5; tolerance 9") == :at_most(limit)
  expect rule_of("tolerance 9; release at least 5") == :at_least(limit)
}

fn pair(left: Size, rise: Span, unless_broken: Bool = false) -> NeighborRule {
  NeighborRule { limit: PairLimit { left, rise }, unless_broken }
}

test "neighbor rules become a limit for each pair, in either direction" {
  expect rule_of("neighbors C B A differ by at most 2")
    == :neighbors([pair(1, Span.around(0, 2)), pair(0, Span.around(0, 2))])
  expect rule_of("neighbors B A open in order; neighbors B C open in order unless broken")
    == :neighbors([pair(0, Span.at_least(0)), pair(1, Span.at_most(0), true)])
}

test "a clause that's incomplete or ambiguous is refused" {
  (lines, message) = each(
    ("release 5", "clause 1 has no priority"),
    ("priority 1", "clause 1 doesn't ask for anything"),
    ("priority 1; priority 2", "the priority is already given"),
    ("tolerance 1; tolerance 2", "the tolerance is already given"),
    ("in wet; in dry", "the seasons are already given"),
    ("in fall", "expected a season that's declared above, but found 'fall'"),
    ("release at most 500; tolerance 100; tolerance 100", "the tolerance is already given"),
    (
      "release at most 500; tolerance -1",
      "expected a whole number from 0 to 1000000, but found '-1'",
    ),
    (
      "priority 1; neighbors A B open in order; tolerance 0",
      "only level bands and release limits have a tolerance",
    ),
    ("release at most 5; release at least 1", one_job),
    ("release 5; neighbors A B open in order", one_job),
    ("release", "expected a whole number from 0 to 1000000, but found the end of the line"),
    ("release at 5", "expected 'least' or 'most', but found '5'"),
    ("when head = 2", "expected <, <=, > or >=, but found '='"),
    (
      "if head",
      "expected priority, in, when, hold, release, from, tolerance or neighbors, but found 'if'",
    ),
    ("release inflow -5", "expected the end of the line, but found '-5'"),
    ("from 1 release 5", "the lowest band has to come first, as a line like 'release inflow'"),
    (
      "release 5; from 1 release 6; from 1 release 7",
      "each band has to start higher than the last",
    ),
    ("neighbors A C open in order", "A and C aren't side by side"),
    ("neighbors A open in order", "expected a gate that's declared above, but found 'open'"),
  )

  expect verdict(lines) == message
}

expect verdict("when head > 2; when head <= 2").starts_with("this contradicts an earlier condition")
