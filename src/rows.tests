// Generates short rows of gates, and lists their patterns one by one, to check the searches.

import ./capacity
import ./choice { Choice }
import ./gate { Gate }
import ./span { Span, everything }
import ./water { Flow }

type Notch = Int where 0 <= it <= 3
type Gain = Int where 0 <= it <= 200

pub type DrawnGate {
  opening: Notch,
  opens: Notch,
  closes: Notch,
  gains: [Gain; 3],
  rise: (Notch, Notch)?,
}

pub type DrawnRow = List<DrawnGate> where 1 <= it.size <= 4

pub data Row {
  openings: List<Int>,
  reaches: List<Span>,
  flows: List<List<Flow>>,
  rises: List<Span>,
}

pub fn Row.of(drawn: [DrawnGate]) -> Row {
  var rises =
    drawn.map(gate => gate.rise.map(((fall, high)) => Span { low: -fall, high }) else everything)
  rises[0] = everything
  Row {
    openings: drawn.map(gate => Int(gate.opening)),
    reaches: drawn.map(gate => Span {
      low: max(gate.opening - gate.closes, 0),
      high: min(gate.opening + gate.opens, 3),
    }),
    flows: drawn.map(gate => List<Flow>.filled_by(4, notch => Flow(gate.gains[..notch].sum()))),
    rises,
  }
}

pub fn Row.choices(self) -> List<Choice> {
  var choices = List<Choice>()
  for i, opening in @openings {
    travel = Span { low: @reaches[i].low - opening, high: @reaches[i].high - opening }
    choices.push(Choice.new(opening, travel, @flows[i]))
  }

  choices
}

pub fn Row.patterns(self) -> List<List<Int>> {
  var patterns: List<List<Int>> = [[]]
  for i, reach in @reaches {
    var longer = List<List<Int>>()
    for pattern in patterns {
      for notch in reach.low..=reach.high {
        if i == 0 or @rises[i].has(notch - pattern[i - 1]) { longer.push(pattern + [notch]) }
      }
    }

    patterns = longer
  }

  patterns
}

pub fn Row.release(self, pattern: [Int]) -> Int {
  var total = 0
  for i, notch in pattern { total += @flows[i][notch] }
  total
}

// Returns the gates and the capacity tables of a barrier that this row could be a step of.
pub fn barrier_of(drawn: [DrawnGate]) -> (List<Gate>, List<capacity.Table>) {
  gates = List.filled_by(drawn.size, i => {
    Gate { name: "", table: i, top_notch: 3, opens: drawn[i].opens, closes: drawn[i].closes }
  })

  tables = Row.of(drawn).flows.map(flows => {
    capacity.Table {
      gauge: :head,
      top_notch: 3,
      rows: [capacity.Row { level: 0, flows: flows[1..] }],
    }
  })

  (gates, tables)
}
