// Compiles an agreement's text. README.md describes the language.

import ./calendar { Date, Season }
import ./capacity { Row, Table }
import ./clause { Clause }
import ./compile_clause { compile_clause }
import ./footprint { fits_in_memory }
import ./gate { Gate }
import ./syntax { Line, Mistake, Statement, statements }
import ./terms { Terms }
import ./water { Flow, Gauge, Minutes }

// What has been declared so far. A name has to be declared above where it's used.
type Draft {
  barrier: Text? = none,
  step_minutes: Minutes? = none,
  seasons: List<Season> = [],
  table_names: List<Text> = [],
  tables: List<Table> = [],
  gates: List<Gate> = [],
  clauses: List<Clause> = [],
}
  claim @table_names.size == @tables.size
  claim every gate in @gates {
    gate.table < @tables.size and gate.top_notch == @tables[gate.table].top_notch
  }
  claim every i, season in @seasons {
    every j in 0..i { @seasons[j].start != season.start }
  }
  claim every i, clause in @clauses {
    every j in 0..i { @clauses[j].priority != clause.priority }
  }
  claim every clause in @clauses { clause.rule.is_for(@gates.size) }

pub fn compile(source: [u8]) -> Terms {
  var draft = Draft {}
  for statement in statements(source) { draft.add(statement) }
  draft.finish()
}

fn Draft.add(edit self, statement: Statement) {
  var line = copy statement.head
  if line.accept("capacity") { return @add_table(edit line, statement.body) }
  if line.accept("clause") { return @add_clause(edit line, statement.body) }

  if line.accept("barrier") {
    if @barrier is not none { fail line.mistake("the barrier is already named") }
    if line.is_done() { fail line.expected("the barrier's name") }
    @barrier = line.rest()
  } else if line.accept("step") {
    if @step_minutes is not none { fail line.mistake("the step is already given") }
    @step_minutes = line.minutes()
  } else if line.accept("season") {
    @add_season(edit line)
  } else if line.accept("gate") {
    @add_gate(edit line)
  } else {
    fail line.expected("barrier, step, season, capacity, gate or clause")
  }

  line.finish()
  if statement.body.first() is some(stray) { fail stray.mistake("this line shouldn't be indented") }
}

const months = ["Jan", "Feb", "Mar", "Apr", "May", "Jun", "Jul", "Aug", "Sep", "Oct", "Nov", "Dec"]

// season winter from Nov 15
fn Draft.add_season(edit self, edit line: Line) {
  name = line.new_name("season", word => @seasons.any(season => season.name == word))
  line.keywords("from")
  month = line.read("a month from Jan to Dec", word => months.find(word)) + 1
  start = Date { month, day: line.read("a day of the month", word => word.to_int()) }
  if not start.exists() { fail line.mistake("there's no such date") }
  if @seasons.first_where(season => season.start == start) is some(other) {
    fail line.mistake("{other.name} starts on the same day")
  }

  @seasons.push(Season { name, start })
}

// capacity radial by head
fn Draft.add_table(edit self, edit head: Line, body: [Line]) {
  name = head.new_name("capacity table", word => @table_names.has(word))
  head.keywords("by")
  gauge = head.read("head or upstream", word => {
    found = try Gauge.from_name(word)
    if found is :head | :upstream { some(found) } else { none }
  })

  head.finish()

  var rows = List<Row>()
  for line in body { rows.push(read_row(line, rows)) }
  if rows.is_empty() {
    fail head.mistake("a capacity table needs indented rows below it")
  }

  @table_names.push(name)

  // allow(slow-guard): it runs once for each table.
  @tables.push(Table { gauge, top_notch: rows[0].flows.size, rows })
}

// at 2.50 flows 60 115 165
fn read_row(take line: Line, earlier: [Row]) -> Row {
  line.keywords("at")
  level = line.level()
  line.keywords("flows")
  var flows: List<Flow> = [line.whole_number()]
  while not line.is_done() { flows.push(line.whole_number()) }

  if not flows.is_sorted() {
    fail line.mistake("a gate can't pass less when it's further open")
  }

  if earlier.last() is some(above) {
    if level <= above.level {
      fail line.mistake("each row's level has to be higher than the last")
    }

    if flows.size != above.flows.size {
      fail line.mistake("each row needs the same number of flows, one for each notch")
    }
  }

  Row { level, flows }
}

// gate G1 capacity radial opens 2 closes 1
fn Draft.add_gate(edit self, edit line: Line) {
  name = line.new_name("gate", word => @gates.any(gate => gate.name == word))
  line.keywords("capacity")
  table = line.read("a capacity table that's declared above", word => @table_names.find(word))
  line.keywords("opens")
  opens = line.whole_number(least: 1)
  line.keywords("closes")
  closes = line.whole_number(least: 1)
  @gates.push(Gate { name, table, top_notch: @tables[table].top_notch, opens, closes })
}

// clause 4.2 Protect the town
fn Draft.add_clause(edit self, edit head: Line, body: [Line]) {
  name = head.new_name("clause", word => @clauses.any(clause => clause.name == word))
  clause = compile_clause(name, edit head, body, @seasons, @gates)

  // With equal priorities, nothing that the commission agreed would settle a conflict.
  if @clauses.first_where(other => other.priority == clause.priority) is some(rival) {
    fail head.mistake("clause {rival.name} already has priority {clause.priority}")
  }

  @clauses.push(clause)
}

fn Draft.finish(take self) -> Terms {
  barrier = @barrier else fail overall("there's no line like 'barrier Altwasser Weir'")
  step_minutes = @step_minutes else fail overall("there's no line like 'step 15 minutes'")
  if @seasons.is_empty() { fail overall("there's no season") }
  if @gates.is_empty() { fail overall("there's no gate") }

  clauses = in_priority_order(@clauses)

  // allow(slow-guard): it runs once for each agreement.
  if not fits_in_memory(@gates, @tables, clauses.size) {
    fail overall("choosing among these gates' patterns could take over 1 GiB of memory")
  }

  for i, season in @seasons {
    if not clauses.any(clause => clause.always_aims_in(i)) {
      fail overall("{season.name} needs a clause with level bands and no 'when'")
    }
  }

  Terms.new(barrier, step_minutes, @seasons, @tables, @gates, clauses)
}

fn in_priority_order(clauses: [Clause]) -> List<Clause> {
  proved require every i, clause in clauses {
    every j in 0..i { clauses[j].priority != clause.priority }
  }

  claim result.size == clauses.size
    and every i in 1..result.size { result[i - 1].priority < result[i].priority }
  claim every sorted in result {
    any clause in clauses { identical(sorted, clause) }
  }

  clauses.sorted_by(clause => clause.priority)
}

fn overall(message: Str) -> Mistake { Mistake { line: 0, message } }
