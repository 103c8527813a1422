// Checks whole runs against a model of the memory. The model is written from README.md and
// NOTES.md, and goes by the clock where the library counts steps.

import random
import /src/decision { Decision }
import /src/memory { Memory }
import ./ask { agreement_of, ask, ask_with }
import ./case { Bands, Case, Clause, Condition, Rule }
import ./draw { draw_next, draw_run }
import ./step_model { model_decision }

// A clause's time in force: the minute at which that began, and the band that it's in.
data Spell { since: Int, band: Int }

// Returns the clause's spell at this minute, or none if it's out of force.
fn Case.spell(self, clause: Clause, last: Spell?, minute: Int) -> Spell? {
  if not (clause.seasons.is_empty() or clause.seasons.has(@season())) { return none }

  lines = clause.conditions.map(line => {
    if last is not none and line.until is some(threshold) {
      Condition { ..line, threshold }
    } else {
      line
    }
  })

  is_owed_time = last is some(spell) and minute < spell.since + (clause.hold else 0)
  if not is_owed_time and lines.any(line => not line.holds_at(@water.at(line.gauge))) {
    return none
  }

  var band = 0
  if clause.rule is :bands(bands) {
    for i, higher in bands.higher {
      was_reached = last is some(spell) and spell.band >= i + 1
      start = if was_reached and higher.until is some(level) { level } else { higher.from }
      if @water.upstream >= start { band = i + 1 }
    }
  }

  Spell { since: last?.since else minute, band }
}

// Returns a case with no memory, whose clauses ask for what they do in these spells.
fn Case.during(self, spells: [Spell?]) -> Case {
  clauses = List.filled_by(@clauses.size, i => {
    rule = match (spells[i], @clauses[i].rule) {
      (none, _) => Rule.neighbors([])
      (some(spell), :bands(bands)) => {
        amounts = [bands.lowest] + bands.higher.map(band => band.amount)
        :bands(Bands { ..bands, lowest: amounts[spell.band], higher: [] })
      }
      (some(_), other) => other
    }

    Clause { seasons: [], conditions: [], rule }
  })

  Case { ..self, clauses }
}

test "every decision of a run with a memory is the model's" (seed: u32) {
  var rng = random.new(seed)
  var case = draw_run(edit rng, plain: false)
  if case.is_refused() { return }

  agreement = agreement_of(case)
  var memory = agreement.fresh_memory(), spells = List<Spell?>.filled(case.clauses.size, none)
  for step in 0..30 {
    minute = step * case.step_minutes
    spells = List.filled_by(spells.size, i => case.spell(case.clauses[i], spells[i], minute))
    held = List<Size>.filled_by(spells.size, i => i).filter(i => {
      spells[i] is some(spell)
        and case.spell(case.clauses[i], none, minute)?.band != some(spell.band)
    })

    decision = ask_with(agreement, case, edit memory)
    expect decision == Decision { ..model_decision(case.during(spells)), held }
    case = draw_next(edit rng, case.with_openings(decision.openings))
  }
}

test "with no until or hold, a memory changes no answer" (seed: u32) {
  var rng = random.new(seed)
  var case = draw_run(edit rng, plain: true)
  if case.is_refused() { return }

  agreement = agreement_of(case)
  var memory = agreement.fresh_memory()
  for _ in 0..30 {
    decision = ask_with(agreement, case, edit memory)
    expect decision == ask(agreement, case) and decision.held.is_empty()
    case = draw_next(edit rng, case.with_openings(decision.openings))
  }
}

test "once the water is steady, the memory and the gates come to rest" (seed: u32) {
  var rng = random.new(seed)
  var case = draw_run(edit rng, plain: false)
  if case.is_refused() { return }

  agreement = agreement_of(case)
  var memory = agreement.fresh_memory(), course = List<(List<Int>, Memory)>()
  for _ in 0..10 {
    case = draw_next(edit rng, case.with_openings(ask_with(agreement, case, edit memory).openings))
  }

  loop {
    openings = ask_with(agreement, case, edit memory).openings
    state = (copy openings, memory.clone())
    if course.last() == some(state) { return }
    expect not course.has(state)
    course.push(state)
    case = case.with_openings(openings)
  }
}
