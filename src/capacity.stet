// Capacity tables, which say how much water a gate passes at each notch.

import ./water { Flow, Gauge, Level, Water, max_level }

// The flows at one level. The first is for notch 1, since a gate at notch 0 is shut.
pub data Row { level: Level, flows: List<Flow> } where flows.is_sorted()

pub data Table { gauge: Gauge, top_notch: Size, rows: List<Row> }
  where rows.size >= 1,
    every row in rows { row.flows.size == top_notch },
    every i in 1..rows.size { rows[i - 1].level < rows[i].level }

// Returns the flow at each notch from 0 up, or none if the table doesn't cover this water.
pub fn Table.flows(self, water: Water) -> List<Flow>? {
  claim (result is not none) == @covers(water.at(@gauge))
  claim if result is some(flows) {
    flows.size == @top_notch + 1
      and every notch, flow in flows { flow == @flow_at(water.at(@gauge), notch) }
  }

  // A gate never passes less for being further open.
  claim if result is some(flows) { flows.is_sorted() }

  claim if result is some(flows) {
    every flow in flows { flow <= @largest_flow() }
  }

  level = water.at(@gauge)
  next = try @rows.find_where(row => row.level >= level)
  above = @rows[next]

  var flows = List<Flow>.filled(@top_notch + 1, 0)
  if next == 0 {
    // A gate that's dry at the first row is dry below it. Anything else would be a guess.
    if level < above.level and above.flows.any(flow => flow > 0) { return none }
    for i, flow in above.flows { flows[i + 1] = flow }
  } else {
    below = @rows[next - 1]
    prove @rows.find_last_where(row => row.level < level) == next - 1
    (part, whole) = (level - below.level, above.level - below.level)
    for i, flow in above.flows {
      flows[i + 1] = interpolate(below.flows[i], flow, part, whole)
    }

    prove every i in 1..@top_notch { flows[i] <= flows[i + 1] } by {
      part_way_keeps_order(
        below.flows[i - 1],
        above.flows[i - 1],
        below.flows[i],
        above.flows[i],
        part,
        whole,
      )
    }
  }

  flows
}

pub fn Table.largest_flow(self) -> Flow {
  claim every row in @rows {
    every flow in row.flows { flow <= result }
  }

  var largest: Flow = 0
  for row in @rows { largest = max(largest, row.flows.last() else 0) }
  largest
}

// Returns the flow that's `part / whole` of the way from one flow to another. A half rounds up.
fn interpolate(from: Flow, to: Flow, part: Int, whole: Int) -> Flow {
  require 0 < part <= whole <= 2 * max_level
  claim min(from, to) <= result <= max(from, to)
  claim result == part_way(from, to, part, whole)

  (from * (whole - part) + to * part + whole / 2) / whole
}

pub spec fn Table.covers(self, level: Int) -> Bool {
  level <= @rows[@rows.size - 1].level
    and (level >= @rows[0].level or every flow in @rows[0].flows { flow == 0 })
}

// What the table gives for a notch at a level that it covers.
pub spec fn Table.flow_at(self, level: Int, notch: Int) -> Int {
  if not 1 <= notch <= @top_notch { return 0 }
  last = @rows.find_last_where(row => row.level < level) else return @rows[0].flows[notch - 1]
  below = @rows[last]
  above = @rows.get(last + 1) else return 0
  part_way(
    below.flows[notch - 1],
    above.flows[notch - 1],
    level - below.level,
    above.level - below.level,
  )
}

// The whole number that's nearest to `from + (to - from) * part / whole`, with a half going up.
spec fn part_way(from: Int, to: Int, part: Int, whole: Int) -> Int {
  require whole > 0

  (2 * (from * whole + (to - from) * part) + whole) / (2 * whole)
}

proof fn part_way_keeps_order(
  from: Int,
  to: Int,
  next_from: Int,
  next_to: Int,
  part: Int,
  whole: Int,
) {
  require from <= next_from, to <= next_to, 0 < part <= whole
  claim part_way(from, to, part, whole) <= part_way(next_from, next_to, part, whole)
}
