# Reviews

## 2027-01-08, of 89a7765: no bug found

All of this went through the released C library.

- **Small barriers:** about 640,000, each followed to rest in steady water, with broken gates, ties, runs of
  equal flows and tolerances. A new model, written from README.md and NOTES.md, tried every pattern to check
  priority, ties and blame, and every crossing from where the gates rested. In 5,390 steps in which a neighbor
  clause that could be kept gave way, I looked for a crossing that kept it and ended as well. There was none.
- **Barriers of 3 to 8 gates:** about 810,000, and the gates always came to rest. Taking the limits' tolerances
  away never changed the target, or did better for the governing limit or a higher clause.
- **Text and readings:** odd numbers, levels and spaces, a text given twice, one cut at every byte, and readings
  at the ends of 64 bits. Each was refused or read as written.
- **From C:** six threads on one agreement, with memories that were kept, cloned, or saved and restored, all
  agreed. Valgrind found no leak or race.
- **Time:** 109 gates took at most 0.3 s a step, crossings included, and 20,000 clauses compiled in 1.2 s.
  `study 1000` took 18 s here, where README.md has about 7.

### For the owner to decide
Each of these follows README.md and NOTES.md, but could hurt a study.

1. **With a limit's tolerance, a lower clause can get less water by asking for more.** One gate opens 8 and
   closes 8, with flows 300 350 400 450 500 550, and is at notch 3. The clauses are `at most 500` with
   `tolerance 100`, then an `at least`, then `release 800`. `at least 500` gets 500, but `at least 501` gets 400,
   since the target now breaks it. If the tolerance is as large as the limit, the river can stay dry: under
   `at most 300` with `tolerance 300`, a shut gate stays shut, though a lower clause asks for `at least 400`.
   The miss is reported. Should a lower limit still draw the gates to the target?
2. **The gates can rest in the range while they break a limit that the target keeps.** NOTES.md's open question
   says that they may not, but a neighbor clause above that limit can hold them there. A has flows 200 300, B has
   200, and they're at notches 2 and 1. The clauses are `at most 500`, `release 800`, `neighbors A B differ by at
   most 0` and `at least 450`. With no tolerance they stay, and release 500. With `tolerance 100` on the first,
   they go to 1 and 1 and rest at 400, with the last clause named by the third (50).
3. **Any gain makes a crossing worthwhile.** A has flows 1000 1000 1000 1000 1000 1001, B has 1000, and both are
   at notch 1. Under `release 3000`, a lower `differ by at most 1` ends up missed by 4 notches, for 1 m³/s.
4. **A memory from another agreement is accepted if it fits.** One left by a dike clause with `hold 40 minutes`
   was given to an agreement whose first clause is `when inflow >= 9000`, `hold 600 minutes`, `release at most 0`.
   At an inflow of 300, that clause was held and shut the gates.
5. **A clause that can never apply is accepted in silence,** such as one with `when inflow < 0`. And a `when` on
   the `clause` line becomes part of the title, so that clause always applies.
6. **A gate that's broken and shut still has the reading refused** if the water is off its table, though it
   passes nothing. The sample simulator then ends the whole study.

NOTES.md says that a downstream level "can only be a condition on a release limit". Level bands and neighbor
clauses accept `when downstream` too, as README.md says, so that line could be plainer.

## 2027-01-08, of b909f06: one bug found

This looked where the review above didn't, again through the released C library.

- **Whether giving way pays off:** I followed every start of about 2.3 million barriers of 2 to 5 gates to rest,
  changing each barrier a little at a time toward odd behavior. The gates always came to rest, and never short of a
  worthwhile crossing. But a clause can give way for nothing, which is the bug below.
- **Changing water:** 18,420 runs of 80 steps, with `until`, `hold`, seasons that cross New Year and February 29,
  gates that break and are mended, and refused readings. Targets, held clauses and releases matched a new model.
  With no tolerance on a limit, or one of 0, each decision matched the library of 4fc72fd, from before the ticket.
- **The simulator and README.md:** each example ran 10,000 floods with no refusal. The C sample and the figures for
  floods 207 and 271 are right. `study 1000` took 5 s, so the 18 s above was probably the machine.

### Bug: a limit is broken step after step for a crossing that's then given up
```text
barrier Weir
step 15 minutes
season year from Jan 1
capacity a by upstream
  at 2.00 flows 200
capacity b by upstream
  at 2.00 flows 100 100 100 100 100 100 100 100
capacity c by upstream
  at 2.00 flows 200 400
gate A capacity a opens 1 closes 1
gate B capacity b opens 1 closes 1
gate C capacity c opens 1 closes 1
clause pool
  priority 1
  release inflow
clause scour
  priority 2
  neighbors B C differ by at most 0
clause town
  priority 3
  release at most 650
```
Upstream stays at 2.00 m and the inflow at 600, so the target is 600. The gates start at (1, 8, 2), none is broken,
and each step's openings go into the next reading.

**What it did.** For six steps it closes B alone, from (1, 7, 2) to (1, 2, 2), and releases 700. Each time, town is
named as overridden by pool (50), for a crossing that would shut B and release 600. In step 7, two notches short of
that, it shuts A instead, and rests at (0, 2, 2) with 500. Pool is missed by 100 from first to last.

**The right answer** for step 1 is (0, 7, 2), which releases 500. That misses pool and scour by just as much as
(1, 7, 2) does, and keeps town. The same goes for steps 2 to 6. NOTES.md lets a lower limit wait "only in one tie",
in which "the neighbor clause that's giving way would take the gates there". Here scour isn't giving way, and doesn't
care whether A is open. And if town is to wait all the same, rule 3 needs the crossing to end, at (1, 0, 2) with 600.
The library does one or the other at an inflow of 599 or 601.

**A neighbor clause can give way for nothing too.** Give C the flows 100 400 600, and the openings are the same.
Scour is then named by pool in steps 1 to 5, and missed by a notch more than it need be, as (0, 7, 3) shows for step 1.

It's rare. In each case that I checked, releases on both sides of the bands' aim missed them by exactly as much.

### For the owner to decide
1. **In such a tie, the lowest clause can cost the highest its aim for good.** Take scour out of the agreement above.
   The gates go to (1, 8, 1) for town, and rest at 500. With town gone too, they cross to 600, which keeps both.
2. **A clause for each pair of neighbors is far slower than one for the row.** With 109 gates of 20 notches and
   700 m³/s, which move 5 notches a step, the slowest step took 6 to 34 s with 108 such clauses. With two clauses
   for the whole row, it took under 1 s. README.md's advice on time mentions only notches.
