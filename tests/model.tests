// Checks the library against a plain model that tries every target and every pattern. The model is
// written from README.md and NOTES.md, and only reaches the library through an agreement's text.

import random
import /floodgate { Agreement }
import /src/calendar { Date }
import /src/decision { Cause, Decision, Override, Reading }
import /src/gate { GateState }

// A table has rows for heads of 1 m and 3 m, and these lists begin with notch 0.
data Gate { low_row: List<Int>, high_row: List<Int>, opens: Int, closes: Int, state: GateState }

data Amount { percent: Int, less: Int }
data Bands { lower: Amount, from: Int, upper: Amount, tolerance: Int }

// With no `difference`, the gates open in order.
data Neighbors { gates: List<Int>, difference: Int?, unless_broken: Bool }

type Rule = bands(Bands) | at_least(Amount) | at_most(Amount) | neighbors(Neighbors)

data Clause { is_summer_only: Bool, min_downstream: Int?, rule: Rule }

// Levels are in whole meters, and the clauses are in order of priority.
data Case {
  gates: List<Gate>,
  clauses: List<Clause>,
  month: Int,
  upstream: Int,
  downstream: Int,
  inflow: Int,
}

const max_target = 100

fn draw_case(edit rng: random.Rng) -> Case {
  gates = List.filled_by(2 + rng.below(3), _ => draw_gate(edit rng))
  var clauses = List.filled_by(rng.below(6), _ => {
    is_summer_only = rng.below(5) == 0
    min_downstream = if rng.below(4) == 0 { some(Int(rng.below(3))) } else { none }
    Clause { is_summer_only, min_downstream, rule: draw_rule(edit rng, gates.size) }
  })

  bands = Clause { is_summer_only: false, min_downstream: none, rule: draw_bands(edit rng) }
  clauses.insert(rng.below(clauses.size + 1), bands)
  downstream = rng.below(3)
  upstream = downstream + 1 + rng.below(3)
  Case { gates, clauses, month: 1 + rng.below(12), upstream, downstream, inflow: rng.below(50) }
}

fn draw_gate(edit rng: random.Rng) -> Gate {
  var low_row: List<Int> = [0], high_row: List<Int> = [0]
  for notch in 0..=rng.below(4) {
    low_row.push(low_row[notch] + rng.below(9))
    high_row.push(high_row[notch] + rng.below(15))
  }

  state = GateState { opening: rng.below(low_row.size), is_broken: rng.below(5) == 0 }
  Gate { low_row, high_row, opens: 1 + rng.below(2), closes: 1 + rng.below(2), state }
}

fn draw_amount(edit rng: random.Rng) -> Amount {
  Amount { percent: rng.below(200), less: rng.below(10) }
}

fn draw_bands(edit rng: random.Rng) -> Rule {
  lower = draw_amount(edit rng)
  upper = draw_amount(edit rng)
  :bands(Bands { lower, from: rng.below(6), upper, tolerance: rng.below(3) * 5 })
}

fn draw_rule(edit rng: random.Rng, gate_count: Int) -> Rule {
  match rng.below(5) {
    0 => draw_bands(edit rng)
    1 => :at_least(draw_amount(edit rng))
    2 => :at_most(draw_amount(edit rng))
    else => {
      first = rng.below(gate_count - 1)
      var gates = List<Int>.filled_by(gate_count - first, i => first + i)
      if rng.below(2) == 0 { gates.reverse() }
      difference = if rng.below(3) == 0 { none } else { some(Int(rng.below(2))) }
      :neighbors(Neighbors { gates, difference, unless_broken: rng.below(2) == 0 })
    }
  }
}

fn Case.source(self) -> Text {
  var text = "barrier B\nstep 1 minute\nseason winter from Oct 1\nseason summer from Apr 1\n"
  for i, gate in @gates {
    text.add("capacity C{i} by head\n")
    text.add("  at 1 flows {gate.low_row[1..].map(flow => "{flow}").join(" ")}\n")
    text.add("  at 3 flows {gate.high_row[1..].map(flow => "{flow}").join(" ")}\n")
    text.add("gate G{i} capacity C{i} opens {gate.opens} closes {gate.closes}\n")
  }

  for i, clause in reverse @clauses {
    text.add("clause {i}\n  priority {i + 1}\n  {clause.rule.source()}\n")
    if clause.is_summer_only { text.add("  in summer\n") }
    if clause.min_downstream is some(level) { text.add("  when downstream >= {level}\n") }
  }

  text
}

fn Amount.source(self) -> Text { "{@percent}% of inflow - {@less}" }

fn Rule.source(self) -> Text {
  match self {
    :at_least(amount) => "release at least {amount.source()}"
    :at_most(amount) => "release at most {amount.source()}"
    :bands(bands) => {
      upper = "from {bands.from} release {bands.upper.source()}"
      "release {bands.lower.source()}\n  {upper}\n  tolerance {bands.tolerance}"
    }
    :neighbors(rule) => {
      names = rule.gates.map(gate => "G{gate}").join(" ")
      kind = rule.difference.map(most => "differ by at most {most}") else "open in order"
      "neighbors {names} {kind} {if rule.unless_broken { "unless broken" } else { "" }}"
    }
  }
}

fn Case.flow(self, amount: Amount) -> Int {
  share = (F64(@inflow * amount.percent) / 100.0).round().to_int() else panic("it's small")
  max(share - amount.less, 0)
}

fn Case.aim(self, bands: Bands) -> Int {
  @flow(if @upstream < bands.from { bands.lower } else { bands.upper })
}

fn Case.release(self, pattern: [Int]) -> Int {
  var total = 0
  for i, gate in @gates {
    (low, high) = (gate.low_row[pattern[i]], gate.high_row[pattern[i]])
    total += [low, (low + high).ceil_div(2), high][@upstream - @downstream - 1]
  }

  total
}

fn Case.rule_in_force(self, index: Int) -> Rule? {
  clause = @clauses[index]
  if clause.is_summer_only and not 4 <= @month <= 9 { return none }
  if clause.min_downstream is some(level) and @downstream < level { return none }
  clause.rule
}

fn Case.release_miss(self, clause: Int, release: Int) -> Int {
  excess = match @rule_in_force(clause) {
    some(:at_least(amount)) => @flow(amount) - release
    some(:at_most(amount)) => release - @flow(amount)
    some(:bands(bands)) => (release - @aim(bands)).abs() - bands.tolerance
    else => 0
  }

  max(excess, 0)
}

// The first is the miss that's reported, and any others are each pair of neighbors' own.
fn Case.misses(self, clause: Int, pattern: [Int]) -> List<Int> {
  some(:neighbors(rule)) =
    @rule_in_force(clause) else return [@release_miss(clause, @release(pattern))]
  var pairs = List<Int>()
  for i in 1..rule.gates.size {
    (a, b) = (rule.gates[i - 1], rule.gates[i])
    if rule.unless_broken and (@gates[a].state.is_broken or @gates[b].state.is_broken) { continue }
    rise = pattern[b] - pattern[a]
    pairs.push(max(if rule.difference is some(most) { rise.abs() - most } else { rise }, 0))
  }

  pairs.insert(0, pairs.max() else 0)
  pairs
}

fn Case.patterns(self) -> List<List<Int>> {
  var patterns: List<List<Int>> = [[]]
  for gate in @gates {
    var longer = List<List<Int>>()
    for notch in 0..gate.low_row.size {
      change = notch - gate.state.opening
      if change == 0 or (not gate.state.is_broken and -gate.closes <= change <= gate.opens) {
        for pattern in patterns { longer.push(pattern + [notch]) }
      }
    }

    patterns = longer
  }

  patterns
}

// A pattern, and its misses of each clause.
data Scored { pattern: List<Int>, misses: List<List<Int>> }

fn Case.decide(self) -> Decision {
  clauses = List<Int>.filled_by(@clauses.size, i => i)
  band = clauses.find_where(i => @rule_in_force(i) is some(:bands(_))) else panic("one is drawn")
  :bands(bands) = @clauses[band].rule else panic("it was just found")
  aim = @aim(bands)
  flows = List<Int>.filled_by(max_target + 1, flow => flow)
  target = flows.find_min_by(flow => (clauses.map(i => @release_miss(i, flow)), (flow - aim).abs()))
    else panic("there are flows")

  toward_aim = (aim - target).sign()
  kept = clauses.filter(i => @release_miss(i, target) == 0)
  governing =
    @objector(kept, target, toward_aim) else @objector(kept, target, -toward_aim) else band

  all = @patterns()
    .map(pattern => Scored { pattern, misses: clauses.map(i => @misses(i, pattern)) })
  best = all.min_by(scored => (scored.misses, @tie_break(scored.pattern, target)))
    else panic("the gates can stay put")
  release = @release(best.pattern)

  var overridden = List<Override>()
  for clause in 0..@clauses.size {
    miss = best.misses[clause][0]
    if @release_miss(clause, target) > 0 {
      toward_clause = @release_miss(clause, target) - @release_miss(clause, target + 1)
      winner = @objector(clauses, target, toward_clause) else panic("the target would have moved")
      overridden.push(Override { clause, by: :clause(winner), miss })
    } else if miss > 0 {
      overridden.push(Override { clause, by: cause(clause, best, all), miss })
    }
  }

  Decision { target, governing, openings: best.pattern, release, gap: release - target, overridden }
}

// Returns the highest of these clauses that would be worse off if the target changed by this much.
fn Case.objector(self, clauses: [Int], target: Int, change: Int) -> Size? {
  for clause in clauses {
    if @release_miss(clause, target + change) > @release_miss(clause, target) { return clause }
  }

  none
}

fn Case.tie_break(self, pattern: [Int], target: Int) -> (Int, Int, Int, List<Int>) {
  moves = List.filled_by(pattern.size, i => (pattern[i] - @gates[i].state.opening).abs()).sum()
  (moves, (@release(pattern) - target).abs(), @release(pattern), pattern.reversed())
}

// Each pattern that's better for the clause was ruled out by a higher one. This names the last.
fn cause(clause: Size, best: Scored, all: [Scored]) -> Cause {
  for higher in reverse 0..clause {
    for other in all {
      was_left = other.misses[..higher] == best.misses[..higher]
      if was_left and other.misses[clause] < best.misses[clause] { return :clause(higher) }
    }
  }

  :gates
}

test "every part of a decision is the model's" (seed: u32) {
  var rng = random.new(seed)
  for _ in 0..10 {
    case = draw_case(edit rng)
    gates = case.gates.map(gate => gate.state)
    reading = Reading {
      date: Date { month: case.month, day: 1 },
      upstream: case.upstream * 1000,
      downstream: case.downstream * 1000,
      inflow: case.inflow,
      gates,
    }

    expect Agreement.compile(case.source()).decide(reading) == case.decide()
  }
}
