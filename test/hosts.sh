#!/bin/sh
set -eu
# Builds the library for C, and runs the C tests and the simulator. It runs in the package's folder.

stet build floodgate.stet --lib c -o dist/c
for program in test simulator; do
  cc -O2 -Wall -Wextra -iquote dist/c hosts/c/$program.c dist/c/libfloodgate.a -pthread -lm -o dist/$program
done

dist/test

# This is README.md's C program, as it's shown there.
sed -n '/^```c$/,/^```$/p' README.md | grep -v '^```' > dist/mill.c
cc -O2 -Wall -Wextra -iquote dist/c dist/mill.c dist/c/libfloodgate.a -pthread -lm -o dist/mill
test "$(dist/mill)" = 'target 50, gate B to notch 2, gap -20'

# In this flood G4 jams, and the dikes come to outrank both the town and the riverbed.
dist/simulator examples/altwasser.rules trace 684 > dist/trace.txt
grep -F '2.1    10  10  10   2* 10  10  2.1 by gates, 4.1 by 2.1, 5.1 by 2.1' dist/trace.txt

dist/simulator examples/altwasser.rules study 1000 > dist/study.txt
grep -F 'The worst was flood 684, at 154.92 m.' dist/study.txt

dist/simulator examples/altwasser.rules study 300 > dist/study.txt
grep -F ': 17 of 300 floods topped the dikes.' dist/study.txt
test "$(tail -n 1 dist/study.txt)" = 'The gates moved 70216 notches, with 18855 reversals.'

dist/simulator examples/altwasser-until.rules study 300 > dist/study.txt
grep -F ': 16 of 300 floods topped the dikes.' dist/study.txt
test "$(tail -n 1 dist/study.txt)" = 'The gates moved 54958 notches, with 10330 reversals.'

dist/simulator examples/altwasser-tolerance.rules study 300 > dist/study.txt
grep -F ': 16 of 300 floods topped the dikes.' dist/study.txt
test "$(tail -n 1 dist/study.txt)" = 'The gates moved 28599 notches, with 672 reversals.'

# At 151.97 m, only its `until` keeps the meadows' clause in force.
dist/simulator examples/altwasser-until.rules trace 207 > dist/trace.txt
grep -Fx '  96   5177 151.97   4500    -1  4.2     3   5   5   5   3   2  6.2 by 4.2 (held: 4.2)' dist/trace.txt

sed 's/priority 40/priority 30/' examples/altwasser.rules > dist/tie.rules
status=0
dist/simulator dist/tie.rules study 1 2> dist/error.txt || status=$?
test $status = 1
grep -F 'clause 4.1 already has priority 30' dist/error.txt

# A study needs at least one flood.
status=0
dist/simulator examples/altwasser.rules study 0 > dist/study.txt 2> dist/error.txt || status=$?
test $status = 2
test ! -s dist/study.txt
test "$(cat dist/error.txt)" = 'usage: simulator AGREEMENT study COUNT
       simulator AGREEMENT trace FLOOD'
