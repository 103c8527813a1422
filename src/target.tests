import ./demand { ReleaseLimit }
import ./span { Span }

fn band(aim: Int) -> Demand {
  :release(ReleaseLimit { allowed: Span.around(aim, 40), aim })
}

fn at_least(flow: Int) -> Demand { :release(ReleaseLimit { allowed: Span.at_least(flow) }) }
fn at_most(flow: Int) -> Demand { :release(ReleaseLimit { allowed: Span.at_most(flow) }) }

// Gives the target, its clause, and each override as "winner>loser".
fn outcome(demands: [Demand]) -> Text {
  target = Target.settle(demands)
  var text = "{target.flow} by {target.governing}"
  for clause in 0..demands.size {
    if target.overrider(clause, demands) is some(winner) { text.add(", {winner}>{clause}") }
  }

  text
}

test "a band governs while no limit is in its way" {
  expect outcome([at_most(1000), :nothing, band(1000), at_least(200)]) == "1000 by 2"
}

test "a limit within a band's tolerance moves the target and overrides nothing" {
  expect outcome([at_most(980), band(1000)]) == "980 by 0"
  expect outcome([band(1000), at_most(980)]) == "980 by 1"
}

test "the higher of two conflicting clauses wins" {
  expect outcome([at_least(800), at_most(500), band(500)]) == "800 by 0, 0>1, 0>2"
  expect outcome([at_most(500), at_least(800), band(500)]) == "500 by 2, 0>1"
}

test "a lower band doesn't move the target, though a limit below both does" {
  expect outcome(without_replaced_bands([band(1000), band(500)])) == "1000 by 0"
  expect outcome(without_replaced_bands([band(1000), band(500), at_least(1010)])) == "1010 by 2"
}

test "a clause that's overridden can still override a lower one" {
  expect outcome([at_most(1000), at_least(2000), band(500)]) == "1000 by 0, 0>1, 1>2"
}

test "of equal limits, the highest that holds the target back governs" {
  expect outcome([at_least(300), at_most(300), at_most(300), band(900)]) == "300 by 1, 1>3"
}
