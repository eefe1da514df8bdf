#!/bin/sh
# Runs generate on short levels whose floors are large. Each should take a few seconds at most.
set -eu

tiles() { head -c "$1" /dev/zero | tr '\0' '#'; }

# Prints a level with this piece, on a full floor of this width, with the goal at 9,7.
short_level() {
  printf 'piece\n%b\nfloor\n' "$1"
  yes "$(tiles "$2")" | head -n 7
  printf '%sG%s\n' "$(tiles 9)" "$(tiles $(($2 - 10)))"
  yes "$(tiles "$2")" | head -n $(($2 - 8))
  printf 'start 0 0\n'
}

short_level '### .U.\n.#. ...' 200 > tower
timeout 30 "$PROGRAM" generate tower --max-moves 20 > harder || { echo "too slow: $?"; exit 1; }
grep -qF 'has 20 moves, up from 8.' harder
