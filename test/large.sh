#!/bin/sh
# Runs the built program on floors and solutions that are far larger than a person would play.
set -eu
. "$(dirname "$0")/helpers.sh"

# After a million rolls, the piece is exactly a million tiles along, and the right way up.
corridor_level '#' 0 > corridor
"$PROGRAM" dead-ends corridor > out
expect_text out '1,000,001 positions, with no dead end'
"$PROGRAM" solve corridor > out
echo "solution $(tail -n 1 out)" >> corridor
"$PROGRAM" replay corridor > out
expect_text out '1000000 east: at 1000000,0; top faces up, north side north, mark down'
"$PROGRAM" solutions corridor > out
expect_text out 'has 1 shortest solution of 1,000,000 moves'
"$PROGRAM" enforce corridor > out
expect_text out 'Removed 0 tiles. The only shortest solution has 1,000,000 moves.'

# However long a rival is, the message ends with all of it.
sed 's/^solution /solution EW/' corridor > detour
expect_exit 1 "$PROGRAM" enforce detour
[ "$(sed 's/.*: //' err)" = "$(sed -n 's/^solution //p' corridor)" ]

# Starting near the goal leaves the rest of the corridor as one very deep dead end.
corridor_level '#' 999996 > behind
"$PROGRAM" dead-ends behind > out
expect_text out 'with 999,996 in 1 dead end.'
grep -qx '   999996  999996  W' out

open_level U 300 299 299 > plain
"$PROGRAM" solve plain > out
expect_text out 'has 598 moves'
"$PROGRAM" dead-ends plain > out
expect_text out '540,000 positions, with no dead end'
"$PROGRAM" solutions plain > out
grep -q '^The level has 5,638,895,742,746,[0-9,]* shortest solutions of 598 moves:$' out

open_level "$tower_piece" 30 29 29 > wide
"$PROGRAM" generate wide --rounds 2 > harder
"$PROGRAM" replay harder > out
"$PROGRAM" generate wide --rounds 2 --unique > harder
"$PROGRAM" solutions harder > out
expect_text out 'has 1 shortest solution of'

"$PROGRAM" enforce wide "$("$PROGRAM" solve wide | tail -n 1)" > enforced
"$PROGRAM" solutions enforced > out
expect_text out 'has 1 shortest solution of 24 moves'
