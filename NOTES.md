# Notes
README.md explains the terms, and how a step is decided. There are no open questions.

## Rules that must always hold
1. Every opening is a whole notch that the gate has, no gate moves faster than allowed, and a broken gate
   never moves. No clause outranks this.
2. A clause gives way only to a clause of higher priority, now or at the end of a crossing, or to what the
   gates can't do in this step. Every clause that gives way is named, and so is the one that governed.
3. The release is what the capacity tables give for the openings, and any gap between it and the
   target is reported.
4. An agreement that's ambiguous or leaves a day or a level without a target is refused, and so is
   an impossible reading or memory. None of them crashes the simulator, or changes the memory.
5. Level bands below the highest in force never change the target or the openings.
6. A clause gives way to a crossing only if that's worthwhile for a higher clause, and it's put down to the
   highest clause that needs it to. It doesn't give way if a crossing that keeps it and those above it would
   end as well, from the present openings or from the step's best pattern.
7. In steady water the gates come to rest, and never where a worthwhile crossing is still open to them.
   If a clause gave way to a crossing, they rest with the clause served, or a higher one, better off.
8. Once in force, a clause stays for its whole `hold`, and while its `until` values allow, unless its seasons
   end. It stays no longer. Memory never brings a clause into force, and never delays a clause, or the band
   that rising water reaches.
9. An answer depends only on the agreement, the reading and the memory. With no `until` or `hold`, the
   memory makes no difference to it. The call that takes no memory refuses any other agreement.
10. A limit's tolerance never changes the target or which clause governs, and never excuses a release on the
    wrong side of that limit. It has no effect while another clause governs, or if it's 0.

## Other rules that a user would notice

### Agreements
- An agreement covers one barrier. Linking barriers is the simulator's job, and so is predicting the
  downstream level. Any kind of clause may have a condition on that level, but none can ask for one.
- Lines end with LF or CR LF. A line with another kind of break inside it is refused, even in a comment.
- A clause's `when` lines are refused as contradictory only if two compare the same thing, and `until` values
  play no part. A clause that can never apply for another reason, such as `when inflow < 0`, is accepted.
- Interpolated flows and percentages round to the nearest m³/s, with a half going up. An amount that works
  out below zero is zero.

### Readings
- A reading is refused if the water is outside a gate's capacity table, even if that gate is broken and shut.
  The first such gate is named. Below a first row that's all zeros, the water isn't outside, and nothing flows.
- A broken gate still passes what its table gives for its notch.
- February 29 is always a valid date, since a reading has no year.

### The target and the openings
- If the target is its band's aim, that band governs. Otherwise it's the highest clause whose limit
  the target is at, looking first at those that hold it back from the aim.
- An overridden clause still counts. It's missed by as little as the higher ones allow, even if a few m³/s
  cost a lower clause dearly or move many gates. Its own tolerance doesn't soften that.
- A neighbor clause that can't be kept has its worst pair's miss made as small as possible, and then
  each pair's, in the order that they're written.
- Among patterns that tie on moves and on the gap's size, the lower release wins, and then the one
  whose later gates are less open.

### What a miss is put down to
The first of these that applies gives the cause, except for level bands that have been replaced.
- If the target breaks the clause, it's the highest clause that keeps the target from coming closer.
- If the clause gives way to a crossing, it's the highest clause for which it would give way even if no lower
  one were served. That's so in each step in which it's worse off than with the best pattern, or in which the
  crossing changes a pair that it misses.
- Otherwise it's the lowest of the higher clauses that made the miss larger, or the gates if none did. For
  neighbor rules any pair's miss counts, though the size that's reported is the worst pair's.

### A limit's tolerance
- The governing limit's range never moves the gates by itself. They come back to it only for a clause that the
  target breaks, so they may rest outside it, on the safe side, if every clause is kept there.
- They don't rest in the range while that breaks a clause that the target keeps, unless a clause above that one
  holds them there. Under `at most 500` with `tolerance 100`, they leave 400 for a lower `at least 450`, or for
  bands that aim for 550 with `tolerance 100`.

### Crossings
- **When they start.** Gates cross only while some clause would be better off with the target than with the
  release, and they go toward the target. They start at once, even if other gates are still gaining water and
  would have been enough some steps later. They start only from the present openings or from the best pattern
  that wins the usual ties, and not from others that the clauses rank equal to it.
- **Which gates move.** A gate with another flow ahead goes as fast as it may, and one with none goes along just
  as far as a neighbor rule needs. While a clause gives way, the gates that needn't cross go where the neighbor
  clauses want them, and otherwise cross or stay as usual. A clause that's kept can still slow those that need to.
- **What ends as well.** Ends are compared only for the clauses that the crossing is worthwhile for, so no
  neighbor clause gives way just to spare a lower limit that's kept now. A crossing ends as well as it can for
  the highest of those clauses, and then for each of the others that's above every clause that gives way.
- **Which crossing is taken.** Among those that end as well and keep the same clauses, the one that misses the
  neighbor clauses least wins, by priority, however long it takes. Then the last step's moves break the tie.
- **What keeps a neighbor clause.** It's worse off if any of its pairs is. A crossing keeps it if, on the way and
  at the end, no pair is missed by more than if the gates settled on the same runs. So a clause that's already
  missed gives way if they could settle nearer, even where a slower crossing would make it no worse. Say that A
  has the flows 0 0 200 200 300 and B has 0 0 0, under `release 300` and a lower `differ by at most 0`. From (3, 0)
  they could settle at (3, 3), so they go by (4, 1) to (5, 2), missing the clause by 3, though waiting a step for
  B would never miss it by more than 2.
- **Whether a clause waits.** The ends of the two crossings are compared for each limit or band above that clause,
  by priority. If they end as well, the gates take the best pattern only if its crossing leaves that clause, and
  those above it, no worse off than the best pattern does, on the way and at the end. Only here does "no worse"
  count as keeping a clause, and a limit that both ends break still waits. If the crossing from the present
  openings also needs a higher neighbor clause to give way, it's enough that the other ends as well and keeps that
  higher clause. Any other tie goes to the crossing from the present openings.

### The memory
- A `hold` keeps a clause in force, and not in its band, which follows the water.
- A clause that goes from one of its seasons straight into another stays in force, with its count and band.
- A memory is impossible if it has another number of clauses, if it gives a clause a band or a count of
  steps that it can't have, or if its clauses in force fit no season. It isn't asked whether any water could
  have left two clauses so at once, or which agreement a memory came from. So a study can branch into a
  variant of its agreement, but a mix-up between two that are alike goes unnoticed.
- If a memory is impossible or missing, that's the reason given, whatever is wrong with the reading.

### The sample simulator
- A reading that's refused ends the whole study.
- A gate that rested in the step before can't reverse, and nor can one in a flood's first step.
