# The agreement of altwasser-until.rules, with `tolerance 100` on each of its four limits.
# Levels are in meters, and flows are in cubic meters a second.
barrier Altwasser Weir
step 15 minutes

season winter from Nov 15
season melt from Mar 10
season summer from Jun 20

capacity radial by head
  at  0.00 flows   0   0   0    0    0    0    0    0    0    0
  at  1.00 flows  80 158 233  306  376  444  510  573  634  692
  at  2.00 flows 113 223 329  432  532  628  721  810  896  979
  at  4.00 flows 160 315 466  611  752  888 1019 1146 1267 1384
  at  8.00 flows 226 446 658  864 1063 1256 1441 1620 1792 1957
  at 14.00 flows 299 590 871 1143 1407 1661 1907 2143 2371 2589

capacity sluice by head
  at  0.00 flows   0   0   0   0   0    0    0    0    0    0
  at  1.00 flows  50  98 146 191 235  278  318  358  396  432
  at  2.00 flows  71 139 206 270 332  392  450  506  560  612
  at  4.00 flows 100 197 291 382 470  555  637  716  792  865
  at  8.00 flows 141 279 412 540 665  785  901 1013 1120 1223
  at 14.00 flows 187 369 544 715 879 1038 1192 1340 1482 1618

# From the left bank to the right.
gate G1 capacity sluice opens 1 closes 2
gate G2 capacity radial opens 1 closes 1
gate G3 capacity radial opens 1 closes 1
gate G4 capacity radial opens 1 closes 1
gate G5 capacity radial opens 1 closes 1
gate G6 capacity sluice opens 1 closes 2

clause 2.1 Keep the dikes from overtopping
  priority 10
  when upstream >= 152.50 until 152.30
  release at least inflow + 200
  tolerance 100

clause 3.1 Keep the river alive
  priority 20
  release at least 400
  tolerance 100

clause 4.1 Protect Unterau
  priority 30
  release at most 6500
  tolerance 100

clause 5.1 Keep the riverbed from scouring
  priority 40
  neighbors G1 G2 G3 G4 G5 G6 differ by at most 2

clause 4.2 Spare the summer meadows
  priority 50
  in summer
  when downstream >= 143.50 until 143.30
  when upstream < 151.80 until 152.00
  release at most 4500
  tolerance 100

clause 5.2 Keep the current off the banks
  priority 60
  neighbors G3 G2 G1 open in order unless broken
  neighbors G4 G5 G6 open in order unless broken

clause 6.1 Make room for the snowmelt
  priority 70
  in melt
  release 80% of inflow
  from 150.00 release inflow until 149.90
  from 150.40 release inflow + 400 until 150.30
  tolerance 100

clause 6.2 Hold the shipping level
  priority 80
  in winter summer
  release 80% of inflow
  from 150.80 release inflow until 150.70
  from 151.20 release inflow + 300 until 151.10
  tolerance 100
