#!/bin/sh
# Runs the built program on floors and solutions that are far larger than a person would play.
set -eu

tiles() { head -c "$1" /dev/zero | tr '\0' '#'; }

# Prints a level with an open, square floor, and the goal in its far corner.
open_level() {
  printf 'piece\n%b\nfloor\n' "$1"
  yes "$(tiles "$2")" | head -n $(($2 - 1))
  printf '%sG\nstart 0 0\n' "$(tiles $(($2 - 1)))"
}

# After a million rolls, the piece is exactly a million tiles along, and the right way up.
printf 'piece\nD\nfloor\n%sG\nstart 0 0\n' "$(tiles 1000000)" > corridor
"$PROGRAM" dead-ends corridor > out
grep -qF '1,000,001 positions, with no dead end' out
"$PROGRAM" solve corridor > out
echo "solution $(tail -n 1 out)" >> corridor
"$PROGRAM" replay corridor > out
grep -qF '1000000 east: at 1000000,0; top faces up, north side north, mark down' out
"$PROGRAM" solutions corridor > out
grep -qF 'has 1 shortest solution of 1,000,000 moves' out
"$PROGRAM" enforce corridor > out
grep -qF 'Removed 0 tiles. The only shortest solution has 1,000,000 moves.' out

# However long a rival is, the message ends with all of it.
sed 's/^solution /solution EW/' corridor > detour
code=0
"$PROGRAM" enforce detour 2> err || code=$?
[ "$code" = 1 ]
[ "$(sed 's/.*: //' err)" = "$(sed -n 's/^solution //p' corridor)" ]

# Starting near the goal leaves the rest of the corridor as one very deep dead end.
printf 'piece\nD\nfloor\n%sG\nstart 999996 0\n' "$(tiles 1000000)" > behind
"$PROGRAM" dead-ends behind > out
grep -qF 'with 999,996 in 1 dead end.' out
grep -qx '   999996  999996  W' out

open_level U 300 > plain
"$PROGRAM" solve plain > out
grep -qF 'has 598 moves' out
"$PROGRAM" dead-ends plain > out
grep -qF '540,000 positions, with no dead end' out
"$PROGRAM" solutions plain > out
grep -q '^The level has 5,638,895,742,746,[0-9,]* shortest solutions of 598 moves:$' out

open_level '### .U.\n.#. ...' 30 > wide
"$PROGRAM" generate wide --rounds 2 > harder
"$PROGRAM" replay harder > out
"$PROGRAM" generate wide --rounds 2 --unique > harder
"$PROGRAM" solutions harder > out
grep -qF 'has 1 shortest solution of' out

"$PROGRAM" enforce wide "$("$PROGRAM" solve wide | tail -n 1)" > enforced
"$PROGRAM" solutions enforced > out
grep -qF 'has 1 shortest solution of 24 moves' out
