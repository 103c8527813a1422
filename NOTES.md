# Notes

## Open questions
SPEC.md is a brief, so these were decided here. The commission should confirm them.

- **How long is "faster than allowed" measured over?** Over one step, whose length the agreement
  declares. The library has no clock, so the simulator has to ask exactly once a step.
- **May a clause outrank a gate's speed?** No. Speed, travel and broken gates bind every clause.
- **Does an overridden clause still count?** Yes. It's missed by as little as the higher ones allow.
- **Does a broken gate hold its neighbors back?** Yes, unless the rule says `unless broken`.
- **What if the water is outside a capacity table?** The reading is refused, since a guessed flow
  could hide a broken downstream limit. Below a first row that's all zeros, nothing flows.
- **Do barriers act together?** No. An agreement covers one barrier, and the simulator links them.

## Rules that must always hold
1. Every opening is a whole notch that the gate has, and no gate moves faster than allowed.
2. A broken gate never moves.
3. A clause gives way only to a clause of higher priority, or to what the gates can't do.
4. Every clause that gives way is named, and so is the clause that governed the target.
5. The release is what the capacity tables give for the openings, and any gap between it and the
   target is reported.
6. An agreement that's ambiguous or leaves a day or a level without a target is refused, and so is
   an impossible reading. Neither crashes the simulator.
