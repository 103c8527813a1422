// Checks the rules on giving way, by following each crossing a step at a time. Most of the tests
// try every start of a drawn barrier. None uses the model of a step or that of a plan.

import random
import /src/decision { Decision }
import ./ask { agreement_of, answer, ask, course_of }
import ./case { Amount, Case, Limit, Place, Scored }
import ./draw { draw_stall, draw_tangle }
import ./walk { best_end, crossing_ends }

// The highest clause that gives way is put down to a higher one, for which a crossing is
// worthwhile.
pub fn check_concession(case: Case, decision: Decision) {
  rules = case.in_force().ranked()
  best =
    rules.patterns().map(pattern => rules.score(pattern).misses).min() else panic("they can stay")
  misses = rules.score(decision.openings).misses
  if misses == best { return }

  highest = decision.overridden.first_where(
    override => misses[override.clause] != best[override.clause]
  ) else panic("the clause that gave way isn't named")
  :clause(served) = highest.by else panic("the gates are blamed")
  expect served < highest.clause and misses[..highest.clause] == best[..highest.clause]
  expect rules.clauses[served].rule is not :neighbors(_)
  expect best_end(rules, decision.openings, served) < best[served][0]
}

test "a clause gives way only to a crossing that's worthwhile for the one that's named" (
  seed: u32,
) {
  var rng = random.new(seed)
  for _ in 0..10 {
    case = draw_stall(edit rng)
    agreement = agreement_of(case)
    for now in course_of(case).map(openings => case.with_openings(openings)) {
      check_concession(now, ask(agreement, now))
    }
  }
}

// A barrier in steady water.
data Survey { case: Case, places: Map<List<Int>, Place> }

// One step from `present`, and the best pattern that was in reach.
data Move { present: Scored, best: Scored, chosen: Scored, decision: Decision }

// A clause that a crossing is worthwhile for, and the least that it can end up missed by.
data Gain { clause: Size, miss: Int }

// Few barriers have a tie that matters, so each seed is tried with several.
fn Survey.draw(seed: u32) -> Survey {
  var rng = random.new(u64(seed) * 4 + u64(each(0..4)))
  case = draw_tangle(edit rng)
  Survey { case, places: case.places() }
}

fn Survey.at(self, pattern: [Int]) -> read Scored { @places[pattern].scored }

fn Survey.moves(self) -> List<Move> {
  agreement = agreement_of(@case)
  @places.map((openings, place) => {
    decision = ask(agreement, @case.with_openings(openings))
    Move { present: place.scored, best: @at(place.best), chosen: @at(decision.openings), decision }
  })
}

fn Survey.is_about_neighbors(self, clause: Size) -> Bool {
  @case.clauses[clause].rule is :neighbors(_)
}

fn Survey.are_on_same_runs(self, these: [Int], those: [Int]) -> Bool {
  @places[these].flows == @places[those].flows
}

fn down_to(last: Int) -> List<Size> { List.filled_by(last + 1, clause => clause) }

// Lists the ends of the crossings from `start` that keep these clauses. None of them is worse off
// than in `standard`, at the start, on the way or at the end.
fn Survey.ends(self, start: Scored, kept: [Size], standard: Scored) -> List<Scored> {
  if not kept.all(clause => start.is_within(standard, clause)) { return [] }

  ends = crossing_ends(
    start.pattern,
    from => @places[from].reach,
    to => @are_on_same_runs(start.pattern, to),
    to => kept.all(clause => @at(to).is_within(standard, clause)),
  )

  ends.map(end => @at(end))
}

fn meets(end: Scored, gains: [Gain]) -> Bool {
  gains.all(gain => end.misses[gain.clause][0] <= gain.miss)
}

// Says whether one of those crossings has all of these gains.
fn Survey.can_gain(self, gains: [Gain], start: Scored, kept: [Size], standard: Scored) -> Bool {
  @ends(start, kept, standard).any(end => meets(end, gains))
}

// Lists what crossings from `start` can gain over `best`, for the first `count` clauses in turn.
fn Survey.gains(self, start: Scored, best: Scored, count: Size) -> List<Gain> {
  var gains = List<Gain>()
  for clause in 0..count {
    if @is_about_neighbors(clause) or best.misses[clause][0] == 0 { continue }
    ends = @ends(start, down_to(clause), best).filter(end => meets(end, gains))
    if ends.map(end => end.misses[clause][0]).min() is some(miss)
        and miss < best.misses[clause][0] {
      gains.push(Gain { clause, miss })
    }
  }

  gains
}

// Lists the clauses that are worse off than with the best pattern, from the highest down.
fn Move.conceded(self) -> List<Size> {
  down_to(@best.misses.size - 1).filter(clause => not @chosen.is_within(@best, clause))
}

fn cause_of(clause: Size, decision: Decision) -> Size? {
  override = try decision.overridden.first_where(override => override.clause == clause)
  if override.by is :clause(winner) { winner } else { none }
}

// Lists each clause that gives way, with the one that it's put down to. A clause that the target
// breaks is put down as usual, so it's left out.
fn Survey.concessions(self, move: Move) -> List<(Size, Size)> {
  move.conceded()
    .filter(clause => @case.release_miss(clause, move.decision.target) == 0)
    .map(clause => (clause, cause_of(clause, move.decision) else panic("no clause is named")))
}

// Gives the step's decision as if the agreement didn't have this limit.
fn Survey.without(self, limit: Size, move: Move) -> Decision {
  var case = copy @case
  case.clauses[limit].rule = :at_least(Limit { amount: Amount { percent: none, fixed: 0 } })
  answer(case.with_openings(move.present.pattern))
}

test "no clause above the one that's named needs a clause to give way" (seed: u32) {
  survey = Survey.draw(seed)
  for move in survey.moves() {
    for (clause, served) in survey.concessions(move) {
      gains = survey.gains(move.chosen, move.best, served)
      if gains.last() is some(lowest) {
        (starts, kept) = ([move.present, move.best], down_to(lowest.clause) + [clause])
        expect starts.any(start => survey.can_gain(gains, start, kept, move.best))
      }

      // Nor is a higher one named if the gates do just the same without it.
      if survey.case.clauses[served].rule is :bands(_) { continue }
      other = survey.without(served, move)
      if (other.target, other.openings) == (move.decision.target, move.decision.openings) {
        expect not gains.any(gain => cause_of(clause, other) == some(gain.clause))
      }
    }
  }
}

// Returns where the neighbor clauses would take the gates along their runs, at no cost to a clause
// above the one that's served.
fn Survey.settled(self, start: Scored, served: Size) -> Scored {
  level = @places.keys().filter(other => @are_on_same_runs(other, start.pattern))
  level
      .map(other => @at(other))
      .filter(other => down_to(served).all(clause => other.is_within(start, clause)))
      .min_by(other => other.misses[..])
    else panic("the start is one")
}

// Says whether a crossing from `start` has these gains, and leaves the clauses down to `last` as
// well off as they'd be if the gates settled.
fn Survey.keeps_settled(self, gains: [Gain], start: Scored, last: Size) -> Bool {
  settled = @settled(start, gains[0].clause)
  @can_gain(gains, settled, down_to(last), settled)
}

test "no clause gives way if a crossing that keeps it and those above it would end as well" (
  seed: u32,
) {
  survey = Survey.draw(seed)
  for move in survey.moves() {
    highest = move.conceded().first() else continue
    gains = survey.gains(move.chosen, move.best, highest)
    expect not gains.is_empty()
    for start in [move.present, move.best] {
      expect not survey.can_gain(gains, start, down_to(highest), move.best)
        or not survey.keeps_settled(gains, start, highest)
    }
  }
}

// Returns the highest clause that prefers the best pattern to the present openings.
fn Move.puller(self) -> Size? {
  down_to(@best.misses.size - 1).find_where(clause => not @present.is_within(@best, clause))
}

// Gives each clause's misses, as they'd be with these gains.
fn Scored.after(self, gains: [Gain]) -> List<List<Int>> {
  var misses = copy @misses
  for gain in gains { misses[gain.clause] = [gain.miss] }
  misses
}

test "a crossing goes on, unless one from the best pattern ends better or keeps more" (seed: u32) {
  survey = Survey.draw(seed)
  for move in survey.moves() {
    if survey.are_on_same_runs(move.present.pattern, move.best.pattern) { continue }
    (present, best) = (move.present, move.best)
    puller = move.puller() else panic("the gates would have stayed put")
    gains = survey.gains(present, best, puller)
    lowest = gains.last() else continue

    ends_better = best.after(survey.gains(best, best, puller)) < best.after(gains)
    keeps_puller = survey.can_gain(gains, best, down_to(puller), best)
    if survey.are_on_same_runs(present.pattern, move.chosen.pattern) {
      expect not ends_better
      expect not keeps_puller or not survey.keeps_settled(gains, best, puller - 1)
    } else {
      keeps_higher = any clause in lowest.clause..puller {
        survey.is_about_neighbors(clause)
          and survey.can_gain(gains, best, down_to(clause), best)
          and not (survey.can_gain(gains, present, down_to(clause), best)
            and survey.keeps_settled(gains, present, clause))
      }

      expect ends_better or keeps_puller or keeps_higher
    }
  }
}

// Follows the gates to rest, given where each step takes them.
fn rest_from(start: [Int], next: Map<List<Int>, List<Int>>) -> List<Int> {
  var openings = copy start
  for _ in 0..next.size {
    if next[openings] == openings { return openings }
    openings = next[openings]
  }

  panic("the gates never rest")
}

test "the gates rest with the clause that's served, or a higher one, better off" (seed: u32) {
  survey = Survey.draw(seed)
  moves = survey.moves()
  next = Map.of(moves, move => (move.present.pattern, move.chosen.pattern))
  for move in moves {
    rest = survey.at(rest_from(move.present.pattern, next))
    for (_, served) in survey.concessions(move) {
      expect rest.misses[..served + 1] < move.best.misses[..served + 1]
    }

    // So no lower clause can cost the highest one that stands to gain.
    count = move.puller() else move.best.misses.size
    if survey.gains(move.present, move.best, count).first() is some(gain) {
      expect rest.misses[..gain.clause + 1] < move.best.misses[..gain.clause + 1]
    }
  }
}
