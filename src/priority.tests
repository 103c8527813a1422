import ./footprint { most_ranking_bytes }
import ./rows { DrawnRow, Row, barrier_of }
import ./water { Flow }

const flows: List<Flow> = [0, 100, 200, 300, 400, 500]

fn free(opening: Int) -> Choice { Choice.new(opening, Span.around(0, 5), flows) }
fn stuck(opening: Int) -> Choice { Choice.new(opening, Span.around(0, 0), flows) }

fn release(allowed: Span) -> Demand { :release(ReleaseLimit { allowed }) }

fn within_a_notch(gate_count: Size) -> Demand {
  :pattern(List.filled_by(gate_count - 1, left => PairLimit { left, rise: Span.around(0, 1) }))
}

// Gives the pattern, and what overrode the last of the demands.
fn outcome(gates: [Choice], demands: [Demand]) -> (List<Int>, Size?) {
  ranking = Ranking.of(gates, demands)
  last = demands.size - 1
  (ranking.best_pattern(gates, 0), ranking.overrider(last, gates, demands))
}

test "priority decides between a release and a neighbor rule" {
  gates = [stuck(0), free(0)]
  expect outcome(gates, [release(Span.at_least(300)), within_a_notch(2)]) == ([0, 3], some(0))
  expect outcome(gates, [within_a_notch(2), release(Span.at_least(300))]) == ([0, 1], some(0))
}

test "an overridden neighbor rule is missed by as little as it can be" {
  gates = [stuck(0), free(0), free(5), free(0)]
  expect outcome(gates, [release(Span.at_least(700)), within_a_notch(4)]).0 == [0, 1, 2, 4]
}

test "two stuck gates don't lift a neighbor rule from the rest of the row" {
  expect outcome([stuck(0), stuck(5), free(0)], [within_a_notch(3)]) == ([0, 5, 4], none)
}

test "limits that conflict only because notches are whole are decided by priority" {
  (floor, ceiling) = (release(Span.at_least(210)), release(Span.at_most(290)))
  expect outcome([free(0)], [floor, ceiling]) == ([3], some(0))
  expect outcome([free(0)], [ceiling, floor]) == ([2], some(0))
}

test "a clause that counts some releases alike leaves the choice among them to lower ones" {
  range = Span { low: 200, high: 400 }
  pool = Demand.release(ReleaseLimit { allowed: Span.around(900, 0), range })
  (town, low) = (release(Span.at_most(400)), release(Span.at_most(0)))
  expect outcome([free(0)], [town, pool, low]) == ([2], some(1))
  expect outcome([free(0)], [pool, low]) == ([5], some(0))
}

test "a clause that made no difference isn't blamed" {
  (loose, tight) = (release(Span.at_most(900)), release(Span.at_most(200)))
  expect outcome([free(0)], [loose, tight, :nothing, loose, release(Span.at_least(400))]).1 == 1
  expect outcome([free(0)], [loose, release(Span.at_least(600))]) == ([5], none)
}

fn Patterns.bytes(self) -> Int { 16 * @rises.size + 8 * @releases.bits.size }

test "a ranking keeps no more than was allowed for" (drawn: DrawnRow) {
  demands = [release(Span.at_least(150)), within_a_notch(drawn.size), release(Span.at_most(300))]
  ranking = Ranking.of(Row.of(drawn).choices(), demands)
  bytes = ranking.reachable.bytes() + ranking.rounds.sum(round => round.patterns.bytes())
  (gates, tables) = barrier_of(drawn)
  expect bytes <= most_ranking_bytes(gates, tables, demands.size)
}
