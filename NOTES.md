# Notes

## Rules that must always hold
1. Every opening is a whole notch that the gate has, and no gate moves faster than allowed.
2. A broken gate never moves.
3. A clause gives way only to a clause of higher priority, now or at the end of a crossing, or to what the
   gates can't do in this step.
4. Every clause that gives way is named, and so is the clause that governed the target.
5. The release is what the capacity tables give for the openings, and any gap between it and the
   target is reported.
6. An agreement that's ambiguous or leaves a day or a level without a target is refused, and so is
   an impossible reading or memory. None of them crashes the simulator, or changes the memory.
7. Level bands below the highest in force never change the target or the openings.
8. In steady water the gates come to rest, and never where a worthwhile crossing is still open to them.
   If a clause gave way to a crossing, they rest with the clause served, or a higher one, better off.
9. A clause gives way to a crossing only if that's worthwhile for a higher clause. It's always named, and
   put down to the highest clause that needs it to give way. It doesn't give way if a crossing that keeps
   it and those above it would end as well, from the present openings or from the step's best pattern.
10. Once in force, a clause stays for its whole `hold`, and while its `until` values allow, unless its
    seasons end. It stays no longer than its lines call for.
11. Memory never brings a clause into force, and never delays a clause, or the band that rising water
    reaches.
12. An answer depends only on the agreement, the reading and the memory. With no `until` or `hold`, the
    memory makes no difference to it. The call that takes no memory refuses any other agreement.
13. A tolerance on a limit never changes the target, or which clause governs.
14. It never excuses a release on the wrong side of that limit.
15. A limit's tolerance has no effect while another clause governs, and one of 0 has none at all.

## Other rules that a user would notice
- A gate's speed is measured over one step, whose length the agreement declares. The library has no
  clock, so the simulator has to ask exactly once a step. A `hold` is counted in those calls too.
- Speed, travel and broken gates bind every clause, whatever its priority.
- An overridden clause still counts. It's missed by as little as the higher ones allow, even if a few
  m³/s cost a lower clause dearly or move many gates. Its own tolerance doesn't soften that, but the
  governing limit's does.
- The gates don't rest in the governing limit's range while that breaks a clause that the target keeps,
  though a clause above that one may still hold them there. Under `at most 500` with `tolerance 100`, they
  leave 400 for a lower `at least 450`, or for bands that aim for 550 with `tolerance 100`.
- A limit's tolerance never moves the gates by itself. They come back to its range only for a clause that
  the target breaks, so they may rest outside it, on the safe side, if every clause is kept there.
- A crossing that ends in the governing limit's range ends as well as one that ends at the target, for the
  clauses that the target breaks. So no neighbor clause gives way just to end nearer.
- A broken gate holds its neighbors back, unless the rule says `unless broken`.
- A reading is refused if the water is outside a capacity table, even that of a gate that's broken and
  shut. Below a first row that's all zeros, nothing flows.
- Any kind of clause may have a condition on the downstream level, but none can ask for such a level.
  Predicting one is the simulator's job.
- An agreement covers one barrier, and the simulator links barriers together.
- Level bands below the highest in force never govern, and are never blamed for a miss. They're named
  when the target or the openings break them, always as overridden by the highest.
- If the target is its band's aim, that band governs. Otherwise it's the highest clause whose limit
  the target is at, looking first at those that hold it back from the aim.
- If the target breaks a clause, that's put down to the highest clause that keeps it from coming closer.
- If only the openings break a clause, that's put down to the lowest of the higher clauses that made
  the miss larger, or to the gates if none did. For neighbor rules any pair's miss counts, though
  the size that's reported is the worst pair's.
- A neighbor clause that can't be kept has its worst pair's miss made as small as possible, and then
  each pair's, in the order that they're written.
- Among patterns that tie on moves and on the gap's size, the lower release wins, and then the one
  whose later gates are less open.
- Gates cross notches that pass the same flow only while some clause would be better off with the target
  than with the release. They go toward the target, as fast as they may, and only if another flow lies
  ahead. A gate with none ahead goes along just as far as a neighbor rule needs.
- A crossing starts at once, from the best pattern of the step, even if other gates are still gaining water
  and would have been enough by themselves some steps later.
- A crossing has to "end as well" only for the clauses that it's worthwhile for. So a neighbor clause
  doesn't give way just to spare a limit that's kept now, and that's below the clause served.
- Crossings start only from the present openings and from the step's best pattern, which is the one that
  wins the usual ties. Other patterns that the clauses rank equal to it aren't tried.
- When a lower clause would wait, the two crossings' ends are compared for each limit or band above it, by
  priority. If they end as well, the best pattern's has to leave that clause, and those above it, no worse
  off than the best pattern does, on the way and at the end. So a limit that both ends break still waits.
- If the crossing that's under way also needs a neighbor clause above that one to give way, it's enough
  that the best pattern's ends as well and keeps the higher clause. Any other tie goes to the one under way.
- In a crossing, a neighbor clause is worse off if any of its pairs is. A crossing keeps the clause if, on
  the way and at the end, it misses no pair by more than the gates would if they settled on the same runs.
- So a neighbor clause that's already missed gives way if the gates could settle nearer, even where a slower
  crossing would make it no worse. Say that A has the flows 0 0 200 200 300 and B has 0 0 0, under
  `release 300` and a lower `differ by at most 0`. From (3, 0) they could settle at (3, 3), so the clause
  gives way, and they go by (4, 1) to (5, 2), missing it by 3. Waiting a step for B would never miss it by
  more than 2. Only when the gates choose between two crossings does "no worse" count as keeping it.
- A crossing that's worthwhile for several clauses ends as well as it can for the highest, and then for
  each of the others that's above every clause that gives way.
- Among crossings that end equally well and keep the same clauses, the one that misses the neighbor clauses
  least wins, by priority, however long it takes. Then the last step's moves break the tie, as in any step.
- While a clause gives way, the gates that needn't cross go where the neighbor clauses want them, and
  otherwise cross or stay as usual. A clause that's kept can still slow those that need to.
- A clause that gives way is put down to the highest clause that needs it to, which is the highest for
  which it would give way even if no lower one were served. That's so in each step in which it's worse off
  than with the best pattern, or the crossing changes a pair that it misses. In other steps, or if the
  target breaks it too, its miss is put down as usual.
- Interpolated flows and percentages round to the nearest m³/s, with a half going up.
- An amount that works out below zero is zero.
- A broken gate still passes what its table gives for its notch.
- If the water is off several gates' tables, the refusal names the first of those gates.
- An agreement's lines end with LF or CR LF. One that has another kind of line break inside a line is
  refused, even in a comment.
- A clause's `when` lines are refused as contradictory only if two compare the same thing. A clause that
  can never apply for another reason, such as `when inflow < 0`, is accepted. `until` values play no part.
- A `hold` keeps a clause in force, and not in its band, which follows the water.
- A clause that goes from one of its seasons straight into another stays in force, with its count and band.
- A `hold` of one step or less changes no answer, but the call that takes no memory still refuses it.
- A memory is impossible if it has another number of clauses, if it gives a clause a band or a count of
  steps that it can't have, or if its clauses in force fit no season. It isn't asked whether any water could
  have left two clauses so at once, or which agreement a memory came from. So a study can branch into a
  variant of its agreement, but a mix-up between two that are alike goes unnoticed.
- If a memory is impossible or missing, that's the reason given, whatever is wrong with the reading.
- February 29 is always a valid date, since a reading has no year.
- In the simulator's totals, a gate that rested in the step before can't reverse, and nor can one in a
  flood's first step.
