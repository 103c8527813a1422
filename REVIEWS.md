# Reviews

## 2027-01-08, of 89a7765: no bug found

All of this went through the released C library.

- **Small barriers:** about 640,000, each followed to rest in steady water, with broken gates, ties, runs of
  equal flows and tolerances. A new model, written from README.md and NOTES.md, tried every pattern to check
  priority, ties and blame, and every crossing from where the gates rested. In 5,390 steps in which a neighbor
  clause that could be kept gave way, I looked for a crossing that kept it and ended as well. There was none.
- **Barriers of 3 to 8 gates:** about 810,000, and the gates always came to rest. Taking the limits' tolerances
  away never changed the target, or did better for the governing limit or a higher clause.
- **Text and readings:** odd numbers, levels and spaces, a text given twice, one cut at every byte, and readings
  at the ends of 64 bits. Each was refused or read as written.
- **From C:** six threads on one agreement, with memories that were kept, cloned, or saved and restored, all
  agreed. Valgrind found no leak or race.
- **Time:** 109 gates took at most 0.3 s a step, crossings included, and 20,000 clauses compiled in 1.2 s.
  `study 1000` took 18 s here, where README.md has about 7.

### For the owner to decide
Each of these follows README.md and NOTES.md, but could hurt a study.

1. **With a limit's tolerance, a lower clause can get less water by asking for more.** One gate opens 8 and
   closes 8, with flows 300 350 400 450 500 550, and is at notch 3. The clauses are `at most 500` with
   `tolerance 100`, then an `at least`, then `release 800`. `at least 500` gets 500, but `at least 501` gets 400,
   since the target now breaks it. If the tolerance is as large as the limit, the river can stay dry: under
   `at most 300` with `tolerance 300`, a shut gate stays shut, though a lower clause asks for `at least 400`.
   The miss is reported. Should a lower limit still draw the gates to the target?
2. **The gates can rest in the range while they break a limit that the target keeps.** NOTES.md's open question
   says that they may not, but a neighbor clause above that limit can hold them there. A has flows 200 300, B has
   200, and they're at notches 2 and 1. The clauses are `at most 500`, `release 800`, `neighbors A B differ by at
   most 0` and `at least 450`. With no tolerance they stay, and release 500. With `tolerance 100` on the first,
   they go to 1 and 1 and rest at 400, with the last clause named by the third (50).
3. **Any gain makes a crossing worthwhile.** A has flows 1000 1000 1000 1000 1000 1001, B has 1000, and both are
   at notch 1. Under `release 3000`, a lower `differ by at most 1` ends up missed by 4 notches, for 1 m³/s.
4. **A memory from another agreement is accepted if it fits.** One left by a dike clause with `hold 40 minutes`
   was given to an agreement whose first clause is `when inflow >= 9000`, `hold 600 minutes`, `release at most 0`.
   At an inflow of 300, that clause was held and shut the gates.
5. **A clause that can never apply is accepted in silence,** such as one with `when inflow < 0`. And a `when` on
   the `clause` line becomes part of the title, so that clause always applies.
6. **A gate that's broken and shut still has the reading refused** if the water is off its table, though it
   passes nothing. The sample simulator then ends the whole study.

NOTES.md says that a downstream level "can only be a condition on a release limit". Level bands and neighbor
clauses accept `when downstream` too, as README.md says, so that line could be plainer.
