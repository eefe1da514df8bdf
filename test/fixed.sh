#!/bin/sh
# Runs the built program on large floors that have fixed tiles.
set -eu

# A million fixed tiles bear the piece, and all come back.
printf 'piece\nD\nfloor\n%sG\nstart 0 0\n' "$(head -c 1000000 /dev/zero | tr '\0' +)" > corridor
"$PROGRAM" solve corridor > out
echo "solution $(tail -n 1 out)" >> corridor
"$PROGRAM" enforce corridor > out
[ "$(tr -cd + < out | wc -c)" -eq 1000000 ]

code=0
"$PROGRAM" generate corridor 2> err || code=$?
[ "$code" = 1 ]
grep -qF 'found no harder level; this one takes 1,000,000 moves' err

# On a floor of 30 by 30 with every seventh column fixed, only # tiles become gaps.
row='######+######+######+######+#'
printf 'piece\n### .U.\n.#. ...\nfloor\n%s\n%sG\nstart 0 0\n' \
  "$(yes "$row#" | head -n 29)" "$row" > posts

filled_floor() { sed -n '/^floor$/,/^start/p' "$1" | grep . | tr . '#'; }

for option in '' --unique; do
  "$PROGRAM" generate posts --rounds 2 $option > harder
  "$PROGRAM" replay harder > out
  [ "$(filled_floor harder)" = "$(filled_floor posts)" ]
done
