#!/bin/sh
# Runs the built program on large floors that have fixed tiles.
set -eu
. "$(dirname "$0")/helpers.sh"

# A million fixed tiles bear the piece, and all come back.
corridor_level + 0 > corridor
"$PROGRAM" solve corridor > out
echo "solution $(tail -n 1 out)" >> corridor
"$PROGRAM" enforce corridor > out
[ "$(tr -cd + < out | wc -c)" -eq 1000000 ]

expect_exit 1 "$PROGRAM" generate corridor
expect_text err 'found no harder level; this one takes 1,000,000 moves'

# On a floor of 30 by 30 with every seventh column fixed, only # tiles become gaps.
row='######+######+######+######+#'
printf 'piece\n%b\nfloor\n%s\n%sG\nstart 0 0\n' \
  "$tower_piece" "$(yes "$row#" | head -n 29)" "$row" > posts

filled_floor() { sed -n '/^floor$/,/^start/p' "$1" | grep . | tr . '#'; }

for option in '' --unique; do
  "$PROGRAM" generate posts --rounds 2 $option > harder
  "$PROGRAM" replay harder > out
  [ "$(filled_floor harder)" = "$(filled_floor posts)" ]
done
