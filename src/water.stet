// The state of the river at a barrier. All of it is in whole numbers, so decisions are exact.

import ./bounds { max_whole_number }

// Both limits are beyond any river on Earth. They keep the arithmetic from overflowing.
pub const max_level = 10_000_000
pub const max_flow = max_whole_number

// Millimeters above the agreement's datum.
pub type Level = Int where -max_level <= it <= max_level

// Cubic meters a second.
pub type Flow = Int where 0 <= it <= max_flow

// The length of a step or a hold.
pub type Minutes = Int where 1 <= it <= max_whole_number

pub data Water { upstream: Level, downstream: Level, inflow: Flow }

// What an agreement can refer to.
pub type Gauge = upstream | downstream | head | inflow

pub fn Water.at(self, gauge: Gauge) -> Int {
  match gauge {
    :upstream => @upstream
    :downstream => @downstream
    :head => @upstream - @downstream
    :inflow => @inflow
  }
}
