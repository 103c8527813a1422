// Puts a case to the library. The generated tests reach it only through an agreement's text.

import /floodgate { Agreement }
import /src/decision { Decision, Reading }
import /src/gate { GateState }
import /src/memory { Memory }
import ./case { Amount, Case, Clause, Condition, Gauge, Limit, Neighbors }

pub fn agreement_of(case: Case) -> Agreement { Agreement.compile(source_of(case)) }

pub fn ask(agreement: Agreement, case: Case) -> Decision {
  agreement.decide(case.reading(case.gates.map(gate => gate.state)))
}

pub fn ask_with(agreement: Agreement, case: Case, edit memory: Memory) -> Decision {
  agreement.decide_with(case.reading(case.gates.map(gate => gate.state)), edit memory)
}

// Compiles the case's agreement for a single decision.
pub fn answer(case: Case) -> Decision { ask(agreement_of(case), case) }

// Returns the openings before each step in steady water, until the gates rest, as they must.
pub fn course_of(case: Case) -> List<List<Int>> {
  agreement = agreement_of(case)
  var course: List<List<Int>> = [case.gates.map(gate => gate.state.opening)]
  loop {
    openings = course[course.size - 1]
    next = ask(agreement, case.with_openings(openings)).openings
    if next == openings { return course }
    expect not course.has(next)
    course.push(next)
  }
}

fn Case.reading(self, gates: [GateState]) -> Reading {
  (upstream, downstream, inflow) = (@water.upstream, @water.downstream, @water.inflow)
  Reading { date: @date, upstream, downstream, inflow, gates }
}

const months = ["Jan", "Feb", "Mar", "Apr", "May", "Jun", "Jul", "Aug", "Sep", "Oct", "Nov", "Dec"]

fn source_of(case: Case) -> Text {
  var text = "barrier B\nstep {case.step_minutes} minutes\n"
  for i, start in case.season_starts {
    text.add("season S{i} from {months[start.month - 1]} {start.day}\n")
  }

  for i, table in case.tables {
    text.add("capacity C{i} by {table.gauge.name}\n")
    for row in table.rows {
      text.add("  at {meters(row.level)} flows {words("", row.flows[1..])}\n")
    }
  }

  for i, gate in case.gates {
    text.add("gate G{i} capacity C{gate.table} opens {gate.opens} closes {gate.closes}\n")
  }

  for i in case.written {
    text.add("clause {i}\n  priority {3 * i + 1}\n{case.clauses[i].source()}")
  }

  text
}

fn meters(millimeters: Int) -> Text { (F64(millimeters) / 1000.0).to_fixed(3) }

fn words(prefix: Str, numbers: [Int]) -> Text { numbers.map(n => "{prefix}{n}").join(" ") }

fn Clause.source(self) -> Text {
  var lines = List<Text>()
  if not @seasons.is_empty() { lines.push("in {words("S", @seasons)}") }
  if @hold is some(minutes) { lines.push("hold {minutes} minutes") }
  for condition in @conditions { lines.push(condition.source()) }
  match @rule {
    :at_least(limit) => lines.append(limit.lines("least"))
    :at_most(limit) => lines.append(limit.lines("most"))
    :neighbors(rules) => lines.append(rules.map(rule => rule.source()))
    :bands(bands) => {
      lines.push("release {bands.lowest.source()}")
      for band in bands.higher {
        until = band.until.map(level => " until {meters(level)}") else ""
        lines.push("from {meters(band.from)} release {band.amount.source()}{until}")
      }

      if bands.tolerance > 0 { lines.push("tolerance {bands.tolerance}") }
    }
  }

  lines.map(line => "  {line}\n").join("")
}

fn Limit.lines(self, side: Str) -> List<Text> {
  var lines: List<Text> = ["release at {side} {@amount.source()}"]
  if @tolerance is some(tolerance) { lines.push("tolerance {tolerance}") }
  lines
}

fn Condition.source(self) -> Text {
  until = @until.map(value => " until {@gauge.written(value)}") else ""
  "when {@gauge.name} {@comparison.sign} {@gauge.written(@threshold)}{until}"
}

fn Gauge.written(self, value: Int) -> Text {
  if self is :inflow { "{value}" } else { meters(value) }
}

fn Amount.source(self) -> Text {
  percent = @percent else return "{@fixed}"
  share = if percent == 100 { "inflow" } else { "{percent}% of inflow" }
  if @fixed == 0 {
    share
  } else {
    "{share} {if @fixed < 0 { "-" } else { "+" }} {@fixed.abs()}"
  }
}

fn Neighbors.source(self) -> Text {
  kind = @difference.map(most => "differ by at most {most}") else "open in order"
  "neighbors {words("G", @gates)} {kind} {if @unless_broken { "unless broken" } else { "" }}"
}
