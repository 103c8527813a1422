# Floodgate Operating Tables

A library, called from C, that compiles the operating agreement of a river barrier and turns water
levels into a target release and a permitted pattern of gate openings. It names the clause that
governed and each one that gave way, and reports the gap between the target and what the gates will
pass. Your simulator keeps the water and the clock.

## Try it

```sh
stet release floodgate.stet --lib c -o out
cc -O2 -iquote out hosts/c/simulator.c out/libfloodgate.a -pthread -lm -o out/simulator
out/simulator examples/altwasser.rules study 1000
out/simulator examples/altwasser.rules trace 684
```

The study runs [a made-up agreement](examples/altwasser.rules) through 1,000 imagined floods, and
counts how often each clause governed or gave way. That's 960,000 decisions, in about 7 seconds. The
trace shows the worst flood, in which a gate jams. Here's part of it:

```text
hour inflow   pool target   gap  clause  openings (* is broken), and what was overridden
  24   2086 150.49   2486   -72  6.1     2   2   2   2*  2   2
  36   4122 150.40   4522  -647  6.1     4   4   4   2*  4   4  6.1 by 5.2
  48   6975 151.53   6500 -2382  4.1     4   4   4   2*  4   4  6.1 by 4.1
  60   9204 152.87   9404 -1501  2.1    10  10  10   2* 10  10  2.1 by gates, 4.1 by 2.1, 5.1 by 2.1, 6.1 by 4.1
```

## Call it from C

```c
#include "floodgate.h"
#include <stdio.h>

static const uint8_t source[] =
    "barrier Mill Weir\n"
    "step 5 minutes\n"
    "season year from Jan 1\n"
    "capacity flap by upstream\n"
    "  at 0.00 flows 0 0 0\n"
    "  at 2.00 flows 20 40 60\n"
    "gate A capacity flap opens 1 closes 1\n"
    "gate B capacity flap opens 1 closes 1\n"
    "clause 1 Pass the inflow\n"
    "  priority 1\n"
    "  release inflow\n";

int main(void) {
  floodgate_AgreementOrMistake compiled =
      floodgate_Agreement_compile((floodgate_Bytes){source, sizeof source - 1});
  if (compiled.kind != floodgate_AgreementOrMistake_ok) return 1;  // .failed has a line and a message.

  floodgate_GateState gates[] = {{.opening = 1, .is_broken = true}, {.opening = 1}};
  floodgate_Reading reading = {
      .date = {.month = 1, .day = 8}, .upstream = 1000, .downstream = 0, .inflow = 50, .gates = {gates, 2}};
  floodgate_DecisionOrBadReading answer = floodgate_Agreement_decide(&compiled.ok, &reading);
  if (answer.kind == floodgate_DecisionOrBadReading_ok) {
    // This prints "target 50, gate B to notch 2, gap -20".
    printf("target %d, gate B to notch %d, gap %d\n", (int)answer.ok.target,
           (int)answer.ok.openings.data[1], (int)answer.ok.gap);
    floodgate_drop_Decision(&answer.ok);
  }
  floodgate_drop_Agreement(&compiled.ok);
}
```

In C, levels are whole **millimeters** and flows are whole m³/s. Call `decide` **once for each of the
agreement's steps**, since the gates' speeds assume that. `floodgate_Agreement_outline` gives the
step's length, and the gates and clauses that a decision refers to by position. Threads may share an
agreement. out/floodgate.h describes each field.

## Write an agreement

Levels are in **meters**, with up to 3 decimals, and flows are whole m³/s. `#` starts a comment.
Declare a name above where it's used.

| At the margin | Meaning |
|-|-|
| `barrier Altwasser Weir` | The barrier's name. |
| `step 15 minutes` | The time between decisions. |
| `season melt from Mar 10` | A season, which lasts until the next one starts. |
| `capacity radial by head` | A capacity table, by `head` (upstream minus downstream) or by `upstream`. Each indented row, such as `at 2.00 flows 113 223 329`, has a flow for each notch from 1 up. Levels between rows are interpolated. |
| `gate G1 capacity radial opens 1 closes 2` | A gate, and the most notches that it may move in a step. List gates from one bank to the other. |
| `clause 4.1 Protect Unterau` | A clause's name and title. Its lines are indented below it. |

| In a clause | Meaning |
|-|-|
| `priority 30` | Each clause needs its own. 1 is the highest. |
| `in winter summer` | It applies only in these seasons. |
| `when downstream >= 143.50` | It applies only while all such lines hold. Compare `upstream`, `downstream`, `head` or `inflow` by `<`, `<=`, `>` or `>=`. |
| `release at most 6500` | A limit. There's also `at least`. |
| `release 80% of inflow` | The aim of the lowest level band. |
| `from 150.40 release inflow + 400` | The aim from this upstream level up to the next band. |
| `tolerance 100` | A release this near the aim keeps the bands. With none, any gap breaks them, and the gates move for every m³/s. |
| `neighbors G1 G2 G3 differ by at most 2` | Each is within 2 notches of the next. |
| `neighbors G3 G2 G1 open in order` | Each is at least as open as the next. End either rule with `unless broken` to let off pairs with a broken gate. |

A clause has either level bands, one limit or neighbor rules. An amount is a flow, or else `inflow` or
`N% of inflow` with an optional `+ N` or `- N`. Each season needs level bands that have no `when`.

Whole numbers go up to 1,000,000, and levels to 10,000 m either side of the datum. A barrier is refused
if one decision could need over 1 GiB, which takes flows, notches or clauses far beyond a real one's.

## How it decides

1. **The target** is the aim of the highest band in force, moved as little as it takes to keep the
   other limits and bands. Where they conflict, the higher wins.
2. **The openings** are chosen from all the patterns that the gates can reach in this step. From the
   highest priority down, each clause keeps only the patterns that miss it least. Of those that are
   left, the one that moves the fewest notches wins, and then the one nearest the target.
3. **Each clause that the target or the openings break is named,** with the size of the miss and the
   higher clause that overrode it, or with `gates` if they couldn't do better anyway.

[NOTES.md](NOTES.md) has the finer points, and the questions that the commission should confirm.

## What's proved, and what's tested

These are proved of every decision that's returned:
- Each opening is a notch that the gate has, within the compiled speed of where it was.
- A broken gate doesn't move.
- The release is the sum of the flows that were looked up for the openings, and the gap is the release
  minus the target. An interpolated flow lies between its two rows.

These are proved too, given what each clause asks for in that step:
- The target breaks a clause only if moving toward it would cost a higher clause.
- The governing clause is in force, and the target keeps it.
- A clause is named as overridden exactly when the target or the openings break it, and it's never put
  down to a lower clause.

The rest is only tested:
- Which clauses are in force and what they ask for, the table lookups, the exact target, **that the
  openings are the best ones by priority**, which clause is credited or blamed, and the size of a miss.
  All are compared with [a model](tests/model.tests) that tries every pattern of a small barrier.
- Reading an agreement's text, and which agreements and readings are refused.
- The C interface, threads, and a barrier of 24 gates.
- That no call crashes. Indexes and arithmetic are checked at run time, and a failed check or a lack of
  memory ends the process, unless the call is inside the header's `floodgate_TRY`.
