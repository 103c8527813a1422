// Settles the target release, which is what the clauses ask for before the gates are considered.

import ./demand { Demand }

pub data Target { flow: Int, governing: Size }

// Starts from the highest level band's aim, and lets each clause pull it in. The highest pulls
// last, so it wins any conflict, and the loser is missed by as little as it can be.
pub fn Target.settle(demands: [Demand]) -> Target {
  band = highest_aim(demands)
  var flow = band.flow
  for demand in reverse demands {
    if demand is :release(limit) { flow = flow.clamp(limit.allowed.low, limit.allowed.high) }
  }

  if flow == band.flow { return band }

  ceiling = demands.find_where(demand => demand is :release(limit) and limit.allowed.high == flow)
  floor = demands.find_where(demand => demand is :release(limit) and limit.allowed.low == flow)
  governing = if flow < band.flow { ceiling else floor } else { floor else ceiling }
  Target { flow, governing: governing else panic("some clause moved the target") }
}

// If the target breaks a clause, returns the highest clause that keeps it from coming closer.
pub fn Target.overrider(self, clause: Size, demands: [Demand]) -> Size? {
  :release(own) = demands[clause] else return none
  if own.allowed.has(@flow) { return none }

  if @flow > own.allowed.high {
    demands.find_where(demand => demand is :release(limit) and limit.allowed.low >= @flow)
  } else {
    demands.find_where(demand => demand is :release(limit) and limit.allowed.high <= @flow)
  }
}

fn highest_aim(demands: [Demand]) -> Target {
  for clause, demand in demands {
    if demand is :release(limit) and limit.aim is some(flow) {
      return Target { flow, governing: clause }
    }
  }

  panic("a compiled agreement always has a level band in force")
}
