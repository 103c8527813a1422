# Floodgate Operating Tables

This library lets a flood commission try a river barrier's operating agreement against thousands of imagined
floods. Your simulator, written in C, keeps the water and the clock. In each step it passes in the levels, the
inflow and the state of the gates, and the library says what to release and how to set each gate.

An *agreement* is a text that describes the gates and lists *clauses*, each with a priority. A clause has
*level bands*, which aim for a release according to the upstream level, or a *limit* on the release, or *neighbor
rules*, which keep gates that are side by side in step. Gates open by whole *notches*, and a *pattern* is an
opening for each gate.

A *decision* gives the target release, the clause that *governed* it, the next pattern, and the gap between the
target and what that pattern will pass. When clauses conflict, the higher one wins. The decision names each clause
that was overridden, and says by how much it's *missed*.

## Run a study

These commands build the library and a small simulator, and then run it. Run them from the top of this project.

```sh
stet release floodgate.stet --lib c -o out
cc -O2 -iquote out hosts/c/simulator.c out/libfloodgate.a -pthread -lm -o out/simulator
out/simulator examples/altwasser.rules study 1000
out/simulator examples/altwasser.rules trace 684
```

The study runs [a made-up agreement](examples/altwasser.rules) through 1,000 imagined floods, and
counts how often each clause governed or gave way, and how much the gates moved. That's 960,000
decisions, in about 7 seconds. The trace shows the worst flood, in which a gate jams. Here's part of it,
where `6.1 by 5.2` means that clause 6.1 was overridden by clause 5.2:

```text
hour inflow   pool target   gap  clause  openings (* is broken), and what was overridden
  24   2086 150.49   2486   -72  6.1     2   2   2   2*  2   2
  36   4122 150.40   4522  -647  6.1     4   4   4   2*  4   4  6.1 by 5.2
  48   6975 151.53   6500 -2382  4.1     4   4   4   2*  4   4  6.1 by 4.1
  60   9204 152.87   9404 -1501  2.1    10  10  10   2* 10  10  2.1 by gates, 4.1 by 2.1, 5.1 by 2.1, 6.1 by 4.1
```

That agreement's clauses flicker while the water sits at a threshold.
[altwasser-until.rules](examples/altwasser-until.rules) is the same, except that each clause stays until
the water is 20 cm past its threshold, and each band until it's 10 cm below its start. Its gates
still chase every last m³/s while a limit governs, so [altwasser-tolerance.rules](examples/altwasser-tolerance.rules)
adds `tolerance 100` to each of the four limits. Over 300 floods, that saves 48% of the notches moved and
93% of the reversals. A *reversal* is a gate moving against the way that it moved in the step just before.

| | altwasser.rules | altwasser-until.rules | altwasser-tolerance.rules |
|-|-:|-:|-:|
| Notches moved in `study 300` | 70,216 | 54,958 | 28,599 |
| Reversals | 18,855 | 10,330 | 672 |
| Floods that top the dikes | 17 | 16 | 16 |
| Changes of governing clause in flood 207 | 102 | 10 | 10 |
| Jumps of over 500 m³/s in flood 271's release | 95 | 11 | 15 |

The last two rows count every step, where the trace prints one in 12 hours. A trace ends a line with any
clauses that only an `until` or a `hold` keeps in force or in their band. Here's a line from
`out/simulator examples/altwasser-until.rules trace 207`:

```text
  96   5177 151.97   4500    -1  4.2     3   5   5   5   3   2  6.2 by 4.2 (held: 4.2)
```

## Call it from C

This program compiles an agreement for two gates, one of which is broken, and decides one step.

```c
#include "floodgate.h"
#include <stdio.h>

static const uint8_t source[] =
    "barrier Mill Weir\n"
    "step 5 minutes\n"
    "season year from Jan 1\n"
    "capacity flap by upstream\n"
    "  at 0.00 flows 0 0 0\n"
    "  at 2.00 flows 20 40 60\n"
    "gate A capacity flap opens 1 closes 1\n"
    "gate B capacity flap opens 1 closes 1\n"
    "clause 1 Pass the inflow\n"
    "  priority 1\n"
    "  release inflow\n";

int main(void) {
  floodgate_AgreementOrMistake compiled =
      floodgate_Agreement_compile((floodgate_Bytes){source, sizeof source - 1});
  if (compiled.kind != floodgate_AgreementOrMistake_ok) return 1;  // .failed has a line and a message.

  floodgate_Memory memory = floodgate_Agreement_fresh_memory(&compiled.ok);
  floodgate_GateState gates[] = {{.opening = 1, .is_broken = true}, {.opening = 1}};
  floodgate_Reading reading = {
      .date = {.month = 1, .day = 8}, .upstream = 1000, .downstream = 0, .inflow = 50, .gates = {gates, 2}};
  floodgate_DecisionOrBadReading answer = floodgate_Agreement_decide_with(&compiled.ok, &reading, &memory);
  if (answer.kind == floodgate_DecisionOrBadReading_ok) {
    printf("target %d, gate B to notch %d, gap %d\n", (int)answer.ok.target,
           (int)answer.ok.openings.data[1], (int)answer.ok.gap);
    floodgate_drop_Decision(&answer.ok);
  }
  floodgate_drop_Memory(&memory);
  floodgate_drop_Agreement(&compiled.ok);
}
```

Save it as out/mill.c, beside the library that you built above. It prints `target 50, gate B to notch 2, gap -20`.

```sh
cc -O2 -iquote out out/mill.c out/libfloodgate.a -pthread -lm -o out/mill
out/mill
```

In C, levels are whole **millimeters** and flows are whole m³/s. Call `decide_with` **once for each of
the agreement's steps**, since the library has no clock, and counts speeds and holds in calls.
`floodgate_Agreement_outline` gives the step's length, and the gates and clauses that a decision refers to by
position. Threads may share an agreement, but not a memory. out/floodgate.h describes each field.

**Keep a memory for each run.** It records which clauses were in force, for the `until` and `hold` lines below.
Start with a fresh one, and each step brings it up to date. A refusal leaves it as it was, and one that the
agreement's lines don't allow for is refused as `impossible_memory`. To branch in mid-flood, copy it with
`floodgate_Memory_clone`, since C's `=` would share its list. An agreement with no `until` or `hold` can also use
`floodgate_Agreement_decide(&agreement, &reading)`. That refuses any other as `needs_memory`, even if its only
`hold` is of one step or less, which changes no answer.

## Write an agreement

Levels are in **meters**, with up to 3 decimals, and flows are whole m³/s. `#` starts a comment.
Declare a name above where it's used.

| At the margin | Meaning |
|-|-|
| `barrier Altwasser Weir` | The barrier's name. |
| `step 15 minutes` | The time between decisions. |
| `season melt from Mar 10` | A season, which lasts until the next one starts. |
| `capacity radial by head` | A capacity table, by `head` (upstream minus downstream) or by `upstream`. Each indented row, such as `at 2.00 flows 113 223 329`, has a flow for each notch from 1 up. Levels between rows are interpolated. |
| `gate G1 capacity radial opens 1 closes 2` | A gate, and the most notches that it may move in a step. List gates from one bank to the other. |
| `clause 4.1 Protect Unterau` | A clause's name and title. The title is the whole rest of the line, so a `when` there is no condition. The clause's own lines are indented below it. |

| In a clause | Meaning |
|-|-|
| `priority 30` | Each clause needs its own. 1 is the highest. |
| `in winter summer` | It applies only in these seasons. |
| `when downstream >= 143.50` | It applies only while all such lines hold. Compare `upstream`, `downstream`, `head` or `inflow` by `<`, `<=`, `>` or `>=`. |
| `when upstream >= 152.50 until 152.30` | If the clause was in force in the last step, the line compares with the `until` value, which has to widen its range. |
| `hold 120 minutes` | Once in force, it stays at least this long, rounded up to whole steps and counting the first. The count doesn't restart while it stays. A clause may have one, if it has a `when`. |
| `release at most 6500` | A limit. There's also `at least`. |
| `release 80% of inflow` | The aim of the lowest level band. |
| `from 150.40 release inflow + 400` | The aim from this upstream level up to the next band. |
| `from 151.20 release inflow + 300 until 151.10` | If this band or a higher one was in use in the last step, it starts at the `until` level. That has to be below its `from`, and above that of the band beneath. |
| `tolerance 100` | With level bands, a release this near the aim keeps them. With none, any gap breaks them, and the gates move for every m³/s. |
| `tolerance 100` | With a limit, it gives a *range* on the safe side: 6400 to 6500 for `at most 6500`, and 400 to 500 for `at least 400`. While that limit governs, a release in its range is close enough to the target. |
| `neighbors G1 G2 G3 differ by at most 2` | Each is within 2 notches of the next. |
| `neighbors G3 G2 G1 open in order` | Each is at least as open as the next. Under either rule a broken gate holds its neighbors back, unless the line ends with `unless broken`. |

A clause has either level bands, one limit or neighbor rules. An amount is a flow, or else `inflow` or
`N% of inflow` with an optional `+ N` or `- N`. Each season needs level bands that have no `when`.

Whole numbers go up to 1,000,000, and levels to 10,000 m either side of the datum. A barrier is refused
if one decision could need over 1 GiB, which takes flows, notches or clauses far beyond a real one's.

### Warnings

**Keep notches coarse,** since a decision's time grows with the square of the notches that a gate can
reach in a step. With 14 gates of 1,100 m³/s each, a decision took 1 ms at 5 notches a step, 50 ms at 45,
and 10 s at 450. A barrier of two gates with 8,000 notches is accepted, and took 5 minutes. A step of a
crossing can be slow in the same way, since it searches the step that would end the crossing.

**Write one neighbor clause for a row,** since a clause for each pair is far slower. With 109 gates of
20 notches that move 5 a step, a step took 25 s with a clause for each pair, against 0.8 s.

**The governing limit's tolerance can cost a lower limit water.** Under `at most 500` with `tolerance 100`,
a lower `at least 500` gets 500, but `at least 501` may get 400, since the target breaks it and the whole
range is then close enough. A tolerance as large as its limit can leave the river dry.

**It can even cost a clause that the target keeps.** Say that gate A has the flows 200 300 and B has 200, and
that they're at notches (2, 1). From the highest down, the clauses are `at most 500`, `release 800`,
`neighbors A B differ by at most 0` and `at least 450`. The gates stay, and release 500. With `tolerance 100` on
the first clause, 400 is close enough, so they go to (1, 1) for the neighbor rule, and miss the last clause by 50.

## How it decides

The reading and the memory say which clauses are in force, and in which band. Outside its seasons a clause
is out at once, even during a hold. One that's overridden or replaced is still in force, so its time runs
and its band follows the water. A decision lists the *held* clauses, which are those in force that a fresh
memory would have out of force, or in another band. They count like any others in what follows.

1. **The target** is the aim of the highest band in force, moved as little as it takes to keep the
   limits. Where they conflict, the higher clause wins. The highest level bands in force replace any
   lower ones, which have no say in the target or the openings.
2. **The openings** are chosen from all the patterns that the gates can reach in this step. From the
   highest priority down, each clause keeps only the patterns that miss it least. Of those that are
   left, the *best pattern* is the one that moves the fewest notches, and then the one nearest the target.
   The gates take it, unless they're making a crossing.
3. **If a limit with a tolerance governs,** each lower clause that the target breaks counts every release in
   the range as the best one there, both in this step and at the end of a crossing. So the gates don't move,
   and no neighbor clause gives way, just to come nearer the target.
4. **Each clause that the target or the openings break is named,** with the full size of the miss and the
   higher clause that overrode it, or with `gates` if they couldn't do better anyway.

### Crossings

Sometimes a gate has to move for several steps before its flow changes, as a flap does while its crest is above
the water. Say that A has one notch, which passes 50, and that B has the flows 0 0 0 80 160. Both start shut, and
move a notch in a step. The higher clause, *pool*, is `release 130`, and the lower one, *scour*, is
`neighbors A B differ by at most 1`.

| Step | Notches of A and B | Release | What's overridden |
|-:|-|-:|-|
| 1 | (1, 1) | 50 | pool by the gates |
| 2 | (1, 2) | 50 | pool by the gates |
| 3 | (1, 3) | 50 | pool by the gates, and scour by pool |
| 4 | (1, 4) | 130 | scour by pool |

Step 3 breaks scour and gains no water, so a library that looked only at the present step would stop at (1, 2)
for good. This one sees that pool gains in the end, and has scour give way.

A *run* is a stretch of a gate's notches that pass the same flow at the reading's levels. A *crossing* takes working
gates along their runs, all one way, and then one step further. It's *worthwhile* for a limit or for level bands
if it ends with that clause missed by less than this step can manage, and neither that clause nor a higher one is
worse off on the way or at the end. That clause is then *served*. The rules are these:

- **Gates cross wherever that costs no clause,** as in step 2, if a clause still wants more or less water.
- **A lower neighbor clause gives way to a worthwhile crossing,** as in step 3. The gates that need to cross go as
  fast as they may, and the clause is named as overridden by the highest clause that needs it to give way. It
  doesn't give way if a crossing that keeps it would end as well, however much later, even one that starts from
  the step's best pattern. If either of two clauses would do, the lower gives way.
- **A lower limit or neighbor clause waits for a worthwhile crossing** from the present openings, if the
  step's best pattern is no better than they are for the clause that's served, or for any above it. Its
  miss is put down to the clause that's served. The gates take the best pattern after all if a crossing
  from there ends better, or ends as well while keeping that lower clause and those above it.

**Any gain makes a crossing worthwhile,** whatever it costs a lower clause. If A has the flows 1000 1000 1000 1000
1000 1001 and B has 1000, then under `release 3000` they go from (1, 1) to (6, 1). That misses a lower
`differ by at most 1` by 4 notches, for 1 m³/s.

**A crossing looks only one step past its runs.** Say that A has the flows 200 200 200 200 200 400 and B has
100 200 200 200, under `release 200` and a lower `neighbors A B open in order`. From (3, 4) they go by (2, 3) and
(1, 2) to (0, 2), and rest there with the neighbor clause missed by 2. A crossing that kept it would end at (1, 1)
with 300. The step after that would get to (1, 0) and keep both clauses, but it isn't looked at. From (3, 3) the
gates do go by (2, 2) and (1, 1) to (1, 0).

[NOTES.md](NOTES.md) has the finer points, such as how ties are broken.

## What's proved, and what's tested

In short, it's proved that no gate moves too fast or while it's broken, that the openings follow priority apart
from three stated exceptions, that each clause which a decision breaks is named, and that no text or reading makes
a call panic. It's only tested that an agreement is compiled to what its text says, that ties are broken as
described, and that crossings start and finish when they should.
`stet prove --thorough` checks the proofs, and `stet test --thorough --scripts` runs the tests.

### Proved

The proofs start from the compiled agreement. The claims are on `Agreement.decide_with` and `Agreement.decide`
in [floodgate.stet](floodgate.stet), with those about several calls or a tolerance in [floodgate_proof.stet](floodgate_proof.stet).
[src/meaning.stet](src/meaning.stet) says what the clauses and tables mean for a reading and a memory.

These are proved of one step, for every compiled agreement, reading and memory, and for both calls:
- A reading is answered unless its date, a level, the inflow, the number of gates or an opening is
  impossible, or the water is off a gate's table. Then it's refused, and a gate that's named is at fault.
  The only other refusals are of a memory that's impossible, as NOTES.md defines it, and of an `until` or
  a `hold` by the call that takes no memory.
- Each opening is a notch that the gate has, within its speed of where it was. A broken gate doesn't move.
- The release is the sum of what each gate's own table gives for its opening at the reading's levels,
  interpolated and rounded. The gap is the release minus the target.
- The target breaks a clause only if moving toward it would cost a higher clause. It leaves the aim of
  the highest band in force only if coming nearer would cost some clause.
- **The openings follow priority.** They serve every clause as well as a best pattern, which is one in
  reach that can't be made better for a clause without making it worse for a higher one. For neighbor rules,
  better means on the worst pair, and then on each pair in turn.
- A clause is named as overridden exactly when the target or the openings break it, with the size of
  the openings' miss, and it's never put down to a lower clause. It's put down to the gates only if no
  openings in reach would miss it by less.
- The governing clause is in force, and the target keeps it.

Those have three exceptions, whose extent is proved too:
- **Level bands below the highest in force** count as asking for nothing in what's said above of the
  target, priority and the governing clause. They're never blamed. They're named like any other clause,
  but always as overridden by the highest bands.
- **A clause may give way to a crossing,** but only if one is open from the new openings, and would end
  better than the best pattern for a higher limit or higher bands. The clause that's served, and those above
  it, are no worse off now, just before the crossing's last step or after it. The clause that gives way is
  put down to one that's served in this way, unless the target breaks it too. Meanwhile the release is the best
  pattern's, or stays as it is. That the highest clause which needs it is the one named, and that no clause
  waits for ever or for nothing, is only tested.
- **The governing limit's range is close enough** for the lower clauses that the target breaks. When patterns
  and crossings are compared, those clauses count every release in the range alike, though their misses are
  reported in full. Any other miss counts as usual, and a tolerance of 0 gives no range. So the limit and the
  clauses above it keep their full priority, and nothing on its wrong side is excused. The target and the
  governing clause don't depend on the tolerance. But any lower clause can end up worse off for it, even one
  that the target keeps, as the last of the warnings shows.

The proofs cover which season it is, which clauses are in force and in which band, and what each asks for.

These are proved of the memory:
- Through a run of any length, a clause that comes into force stays for its whole `hold`, and while its
  `until` values allow, unless its seasons end. It stays no longer. A refused reading doesn't count as a step.
- Memory never brings a clause into force, and never delays a clause, or a band that the water has reached.
- A decision lists exactly the held clauses, by priority.
- A refusal leaves the memory as it was. A fresh memory is accepted, and so is any that a step leaves.
- A decision depends only on the agreement, the reading and the memory. With no `until` or `hold`, every
  memory that's accepted gives the same decision as the call that takes none.

These are proved for every text and every reading:
- No index, sum or other check fails, and no `panic` is reached, in any of the calls. Compiling and
  deciding always come to an end, though there's no limit on how long they take.
- An agreement that's accepted has no two clauses with the same priority, no two seasons that start on
  the same day, and level bands with no `when` for each season.
- The search for the pattern that moves least needs no more than 1 GiB for its tables.

### Only tested

None of what follows is proved. Most of it is tested on [generated agreements](tests/generated/draw.tests), which
have every kind of line.
- It's tested that the compiled agreement says what its text does, including the order of a clause's pairs, and
  that a good agreement is accepted. The library is compared with [a model of a step](tests/generated/step_model.tests),
  which tries every pattern of a small barrier, and with [a model of the memory](tests/generated/memory.tests) over
  whole runs. Examples test the other mistakes that are refused, their messages, and the outline.
- The model of a step also checks which of the patterns that the clauses rank equal is chosen, which clause is
  credited with the target, and which higher clause is blamed for a miss.
- In steady water the gates come to rest, and never where a worthwhile crossing is open to them.
  [A test](tests/generated/rest.tests) follows every crossing from where they rest, without a memory. With one, a
  test checks only that the memory and the gates both come to rest.
- A clause gives way or waits when it should, and not if a crossing that keeps it would end as well. It's put
  down to the highest clause that needs it to, and the gates then rest with that clause or a higher one better
  off. [Tests](tests/generated/giving_way.tests) check these from every start of barriers of three gates, by
  following each crossing a step at a time. Another checks that a crossing's middle steps can spare the higher
  clauses too.
- [Examples](tests/crossings.tests) and [a model of the plan](tests/generated/plan_model.tests) check which clause
  gives way and by how much, and how fast the gates cross. That model lists every crossing, but it plans as the
  library does, so it would share a mistake in the plan.
- Gates in a limit's range stay there, unless they break a clause that the target keeps. The whole decision is the
  same as with no tolerance if that's 0, if another clause governs, or if no openings at all are in the range.
  [Generated cases](tests/generated/tolerance.tests) test each of these, and there are [examples](tests/tolerance.tests).
- A test checks that changing what lower level bands ask for doesn't even change how a tie is broken.
- Examples check which reason is given for a refusal. Only the two reasons that name a gate are proved.
- The limit of 1 GiB also allows for what's kept after each clause, which a test checks. It leaves out memory that
  grows no faster than the agreement's text. The largest barriers that are accepted measured 1,016 to 1,027 MiB
  for the whole process.
- [A script](test/hosts.sh) tests the C interface, copying a memory, threads, a barrier of 24 gates, the simulator
  and the C program above.

No proof covers a bad pointer from C, or a machine that has less memory than a call needs. A lack of
memory ends the process, unless the call is inside the header's `floodgate_TRY`.
