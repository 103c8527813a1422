// Settles the target release, which is what the clauses ask for before the gates are considered.

import ./bounds { max_list_size }
import ./demand { Demand, ReleaseLimit }
import ./runs { Direction }
import ./span { Span, everything }

pub data Target { flow: Int, governing: Size }

// Returns the demands that steer the gates. The highest level bands in force replace any others,
// which then ask for nothing.
pub fn without_replaced_bands(asked: [Demand]) -> List<Demand> {
  proved require has_aim(asked)
  claim result == steering_of(asked) and has_aim(result)

  highest = highest_aim(asked).governing
  List.filled_by(asked.size, clause => {
    if asked[clause].is_band() and clause != highest { Demand.nothing } else { asked[clause] }
  })
}

// Starts from the highest level band's aim, and lets each clause pull it in. The highest pulls
// last, so it wins any conflict, and the loser is missed by as little as it can be.
pub fn Target.settle(demands: [Demand]) -> Target {
  proved require has_aim(demands)
  claim demands[result.governing] is :release(limit) and limit.allowed.has(result.flow)
  claim follows_priority(demands, result.flow, 0) and seeks_aim(demands, result.flow)

  band = highest_aim(demands)
  var flow = band.flow
  for i, demand in reverse demands {
    invariant follows_priority(demands, flow, i)
    invariant flow == band.flow or any other in demands {
      other is :release(limit) and (limit.allowed.low == flow or limit.allowed.high == flow)
    }

    if demand is :release(limit) { flow = flow.clamp(limit.allowed.low, limit.allowed.high) }
  }

  if flow == band.flow { return band }

  ceiling = demands.find_where(demand => demand is :release(limit) and limit.allowed.high == flow)
  floor = demands.find_where(demand => demand is :release(limit) and limit.allowed.low == flow)
  governing = if flow < band.flow { ceiling else floor } else { floor else ceiling }
  Target { flow, governing: governing else panic("some clause moved the target") }
}

// Applies the governing limit's range. It's the lower clauses that the target breaks which would
// have the gates chase every last m³/s, so each of those stops telling the range's releases apart.
// A clause that the target keeps is in no conflict with the limit, and loses nothing.
pub fn Target.apply_range(self, edit demands: [Demand], range: Span) {
  proved require range.is_bounded()
  claim demands == with_range(old demands, self, range)

  for clause in @governing + 1..demands.size {
    if demands[clause] is :release(limit) and not limit.allowed.has(@flow) {
      demands[clause] = :release(ReleaseLimit { ..limit, range })
    }
  }
}

// If the target breaks a clause, returns the highest clause that keeps it from coming closer.
pub fn Target.overrider(self, clause: Size, demands: [Demand]) -> Size? {
  require clause < demands.size
  claim if follows_priority(demands, @flow, 0) {
    (result is none) == demands[clause].allows_flow(@flow)
      and if result is some(winner) {
        winner < clause and blocks(demands[winner], demands[clause], @flow)
      }
  }

  :release(own) = demands[clause] else return none
  if own.allowed.has(@flow) { return none }

  if @flow > own.allowed.high {
    demands.find_where(demand => demand is :release(limit) and limit.allowed.low >= @flow)
  } else {
    demands.find_where(demand => demand is :release(limit) and limit.allowed.high <= @flow)
  }
}

pub fn Target.breaks(self, demand: Demand) -> Bool {
  demand is :release(limit) and not limit.allowed.has(@flow)
}

// Returns the way to the target, if some clause would be better off there than with this release.
pub fn Target.direction_from(self, release: Int, demands: [Demand]) -> Direction? {
  proved require everything.holds(@flow), everything.holds(release)

  is_better = demands.any(demand => {
    demand is :release(limit) and limit.miss(@flow) < limit.miss(release)
  })

  if not is_better { none } else if release < @flow { :open } else { :close }
}

pub fn highest_aim(demands: [Demand]) -> Target {
  proved require has_aim(demands)
  claim demands[result.governing] is :release(limit) and limit.aim == result.flow
  claim not has_aim(demands[..result.governing])

  for clause, demand in demands {
    if demand is :release(limit) and limit.aim is some(flow) {
      return Target { flow, governing: clause }
    }
  }

  panic("a compiled agreement always has a level band in force")
}

pub spec fn has_aim(demands: [Demand]) -> Bool {
  any demand in demands { demand is :release(limit) and limit.aim is not none }
}

// The clause has level bands in force, and so does a higher one.
pub spec fn is_replaced(demands: [Demand], clause: Int) -> Bool {
  demands.get(clause) is some(:release(limit))
    and limit.aim is not none
    and has_aim(demands[..clause])
}

pub spec fn is_highest_band(demands: [Demand], clause: Int) -> Bool {
  demands.get(clause) is some(:release(limit))
    and limit.aim is not none
    and not has_aim(demands[..clause])
}

pub spec fn steering_of(asked: [Demand]) -> [Demand] {
  range_list(0, asked.size)
    .map(clause => if is_replaced(asked, clause) { Demand.nothing } else { asked[clause] })
}

// With a range, the clauses below the governing one that the target breaks count all of it alike.
pub spec fn with_range(steering: [Demand], target: Target, range: Span?) -> [Demand] {
  require if range is some(span) { span.is_bounded() }

  range_list(0, steering.size).map(clause => {
    if range is not none
        and clause > target.governing
        and not steering[clause].allows_flow(target.flow)
        and steering[clause] is :release(limit) {
      Demand.release(ReleaseLimit { ..limit, range })
    } else {
      steering[clause]
    }
  })
}

// The target and its clause are a function of these demands alone.
pub spec fn is_settled_from(demands: [Demand], flow: Int, governing: Int) -> Bool {
  has_aim(demands)
    and demands.size <= max_list_size
    and Target.settle(demands) returns _
    and Target.settle(demands).flow == flow
    and Target.settle(demands).governing == governing
}

pub spec fn seeks_aim(demands: [Demand], flow: Int) -> Bool {
  any band, demand in demands {
    demand is :release(limit)
      and limit.aim is some(aim)
      and not has_aim(demands[..band])
      and is_held_from(aim, flow, demands)
  }
}

// The flow is at the aim, or else some clause would be worse off if it came any nearer.
spec fn is_held_from(aim: Int, flow: Int, demands: [Demand]) -> Bool {
  flow == aim or any demand in demands {
    demand is :release(limit)
      and (limit.allowed.high <= flow < aim or aim < flow <= limit.allowed.low)
  }
}

// Of the clauses from `first` on, the flow breaks only those that a higher one stands in the way
// of.
pub spec fn follows_priority(demands: [Demand], flow: Int, first: Size) -> Bool {
  every clause in first..demands.size {
    demands[clause].allows_flow(flow)
      or any higher in first..clause { blocks(demands[higher], demands[clause], flow) }
  }
}

// Any move of the flow toward what the loser allows would be away from what the winner does.
spec fn blocks(winner: Demand, loser: Demand, flow: Int) -> Bool {
  :release(won) = winner else return false
  :release(lost) = loser else return false
  lost.allowed.high < flow <= won.allowed.low or won.allowed.high <= flow < lost.allowed.low
}
