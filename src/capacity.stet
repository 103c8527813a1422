// Capacity tables, which say how much water a gate passes at each notch.

import ./water { Flow, Gauge, Level, Water }

// The flows at one level. The first is for notch 1, since a gate at notch 0 is shut.
pub data Row { level: Level, flows: List<Flow> }

pub data Table { gauge: Gauge, top_notch: Size, rows: List<Row> }
  where rows.size >= 1,
    every row in rows { row.flows.size == top_notch },
    every i in 1..rows.size { rows[i - 1].level < rows[i].level }

// Returns the flow at each notch from 0 up, or none if the table doesn't cover this water.
pub fn Table.flows(self, water: Water) -> List<Flow>? {
  level = water.at(@gauge)
  next = try @rows.find_where(row => row.level >= level)
  above = @rows[next]

  var flows = List<Flow>.filled(@top_notch + 1, 0)
  if next == 0 {
    // A gate that's dry at the first row is dry below it. Anything else would be a guess.
    if level < above.level and above.flows.any(flow => flow > 0) { return none }
    for i, flow in above.flows { flows[i + 1] = flow }
  } else {
    below = @rows[next - 1]
    for i, flow in above.flows {
      flows[i + 1] =
        interpolate(below.flows[i], flow, level - below.level, above.level - below.level)
    }
  }

  flows
}

pub fn Table.largest_flow(self) -> Int { @rows.flat_map(row => row.flows).max() else 0 }

// Returns the flow that's `part / whole` of the way from one flow to another. A half rounds up.
fn interpolate(from: Flow, to: Flow, part: Int, whole: Int) -> Flow {
  require 0 < part <= whole
  claim min(from, to) <= result <= max(from, to)

  (from * (whole - part) + to * part + whole / 2) / whole
}
