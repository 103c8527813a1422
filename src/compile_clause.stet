// Compiles one clause of an agreement. README.md describes the language.

import ./calendar { Season }
import ./clause { Amount, Band, Bands, Clause, Condition, Limit, NeighborRule, Rule }
import ./demand { PairLimit }
import ./gate { Gate }
import ./span { Span }
import ./syntax { Line }
import ./water { Flow, Gauge, Minutes }

type Draft {
  priority: Int? = none,
  seasons: List<Size>? = none,
  conditions: List<Condition> = [],
  hold: Minutes? = none,
  tolerance: Flow? = none,
  rule: Rule? = none,
}

// A clause with two jobs could be overridden in one and kept in the other, under the same name.
const one_job = "a clause has either level bands, one release limit or neighbor rules"

// `head` is the clause's first line, with only the title left to read.
pub fn compile_clause(
  name: Str,
  edit head: Line,
  body: [Line],
  seasons: [Season],
  gates: [Gate],
) -> Clause {
  claim if succeeds { result.rule.is_for(gates.size) }

  title = head.rest()
  var draft = Draft {}
  for line in body { draft.add(line, seasons, gates) }

  priority = draft.priority else fail head.mistake("clause {name} has no priority")
  var rule = draft.rule else fail head.mistake("clause {name} doesn't ask for anything")
  if draft.tolerance is some(tolerance) {
    match edit rule {
      :bands(bands) => bands.tolerance = tolerance
      :at_least(limit) | :at_most(limit) => limit.tolerance = tolerance
      :neighbors(_) => fail head.mistake("only level bands and release limits have a tolerance")
    }
  }

  if draft.conditions.is_empty() and body.first_where(line => line.is_at("hold")) is some(line) {
    fail line.mistake("only a clause with a 'when' can have a hold")
  }

  Clause {
    name,
    title,
    priority,
    seasons: draft.seasons,
    conditions: draft.conditions,
    rule,
    hold: draft.hold,
  }
}

fn Draft.add(edit self, take line: Line, seasons: [Season], gates: [Gate]) {
  claim if succeeds and (old self).is_for(gates) { @is_for(gates) }

  if line.accept("priority") {
    if @priority is not none { fail line.mistake("the priority is already given") }
    @priority = line.whole_number(least: 1)
  } else if line.accept("tolerance") {
    if @tolerance is not none { fail line.mistake("the tolerance is already given") }
    @tolerance = line.whole_number()
  } else if line.accept("in") {
    if @seasons is not none { fail line.mistake("the seasons are already given") }
    @seasons = read_seasons(edit line, seasons)
  } else if line.accept("when") {
    @add_condition(edit line)
  } else if line.accept("hold") {
    if @hold is not none { fail line.mistake("the hold is already given") }
    @hold = line.minutes()
  } else if line.accept("release") {
    if @rule is not none { fail line.mistake(one_job) }
    @rule = read_release(edit line)
  } else if line.accept("from") {
    @add_band(edit line)
  } else if line.accept("neighbors") {
    @add_neighbors(edit line, gates)
  } else {
    fail line.expected("priority, in, when, hold, release, from, tolerance or neighbors")
  }

  line.finish()
}

// in winter spring
fn read_seasons(edit line: Line, seasons: [Season]) -> List<Size> {
  var found = List<Size>()
  while found.is_empty() or not line.is_done() {
    what = "a season that's declared above"
    found.push(line.read(what, word => seasons.find_where(season => season.name == word)))
  }

  found
}

// when downstream >= 146.50 until 146.30
fn Draft.add_condition(edit self, edit line: Line) {
  gauge = line.read("upstream, downstream, head or inflow", word => Gauge.from_name(word))
  comparison = line.read("<, <=, > or >=", comparison_named)
  range = read_range(edit line, gauge, comparison)
  if @conditions.any(other => other.gauge == gauge and other.range.overlap(range) is none) {
    fail line.mistake("this contradicts an earlier condition, so the clause would never apply")
  }

  until = if line.accept("until") { some(read_range(edit line, gauge, comparison)) } else { none }
  if until is some(wider) and not wider.is_wider_than(range) {
    fail line.mistake("'until' has to widen the range in which this line holds")
  }

  @conditions.push(Condition { gauge, range, until })
}

fn read_range(edit line: Line, gauge: Gauge, comparison: Comparison) -> Span {
  threshold = if gauge is :inflow { line.whole_number() } else { Int(line.level()) }
  match comparison {
    :below => Span.at_most(threshold - 1)
    :at_most => Span.at_most(threshold)
    :above => Span.at_least(threshold + 1)
    :at_least => Span.at_least(threshold)
  }
}

type Comparison = below | at_most | above | at_least

table comparison_named(word: Str) -> Comparison? {
  "<"  => :below
  "<=" => :at_most
  ">"  => :above
  ">=" => :at_least
  else => none
}

// release at most 6000, or the lowest level band: release inflow - 200
fn read_release(edit line: Line) -> Rule {
  if not line.accept("at") {
    return :bands(Bands { lowest: read_amount(edit line), higher: [], tolerance: 0 })
  }

  if line.accept("least") { return :at_least(Limit { amount: read_amount(edit line) }) }
  if line.accept("most") { return :at_most(Limit { amount: read_amount(edit line) }) }
  fail line.expected("'least' or 'most'")
}

// from 151.20 release inflow + 300 until 151.10
fn Draft.add_band(edit self, edit line: Line) {
  if edit @rule is some(:bands(bands)) {
    from = line.level()
    if bands.higher.last() is some(lower) and from <= lower.from {
      fail line.mistake("each band has to start higher than the last")
    }

    line.keywords("release")
    amount = read_amount(edit line)
    until = if line.accept("until") { some(line.level()) } else { none }
    if until is some(level) {
      if level >= from {
        fail line.mistake("'until' has to be below the band's start")
      }

      if bands.higher.last() is some(lower) and level <= lower.from {
        fail line.mistake("'until' has to be above the start of the band beneath")
      }
    }

    bands.higher.push(Band { from, amount, until })
  } else {
    fail line.mistake("the lowest band has to come first, as a line like 'release inflow'")
  }
}

// 600, inflow, 90% of inflow, or either of the last two with + 300 or - 300
fn read_amount(edit line: Line) -> Amount {
  var percent = 100
  if line.accept_suffix("%") {
    percent = line.whole_number()
    line.keywords("of inflow")
  } else if not line.accept("inflow") {
    return Amount { fixed: line.whole_number() }
  }

  if line.accept("+") { return Amount { percent, fixed: line.whole_number() } }
  if line.accept("-") { return Amount { percent, fixed: -line.whole_number() } }
  Amount { percent }
}

// neighbors G1 G2 G3 differ by at most 1
// neighbors G3 G2 G1 open in order unless broken
fn Draft.add_neighbors(edit self, edit line: Line, gates: [Gate]) {
  claim if succeeds and (old self).is_for(gates) { @is_for(gates) }

  var rules = match @rule {
    none => List<NeighborRule>()
    some(:neighbors(earlier)) => earlier
    some(_) => fail line.mistake(one_job)
  }

  var row = List<Size>()
  while row.size < 2 or not (line.is_done() or line.is_at("differ") or line.is_at("open")) {
    what = "a gate that's declared above"
    row.push(line.read(what, word => gates.find_where(gate => gate.name == word)))
  }

  var max_difference: Int? = none
  if line.accept("open") {
    line.keywords("in order")
  } else {
    line.keywords("differ by at most")
    max_difference = line.whole_number()
  }

  unless_broken = line.accept("unless")
  if unless_broken { line.keywords("broken") }

  for i in 1..row.size {
    (first, second) = (row[i - 1], row[i])
    if (first - second).abs() != 1 {
      fail line.mistake("{gates[first].name} and {gates[second].name} aren't side by side")
    }

    first_leads = if first < second { Span.at_most(0) } else { Span.at_least(0) }
    rise = max_difference.map(notches => Span.around(0, notches)) else first_leads
    rules.push(NeighborRule { limit: PairLimit { left: min(first, second), rise }, unless_broken })
  }

  @rule = :neighbors(rules)
}

spec fn Draft.is_for(self, gates: [Gate]) -> Bool {
  if @rule is some(rule) { rule.is_for(gates.size) } else { true }
}
