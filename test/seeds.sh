#!/bin/sh
# Checks how hard the sample tower level gets on the whole, over seeds 1 to 100.
set -eu
. "$(dirname "$0")/helpers.sh"

expect_average() {
  least=$1
  shift
  total=0
  for seed in $(seq 100); do
    moves=$("$PROGRAM" generate "$levels/tower.txt" --seed "$seed" "$@" | sed -n 's/^solution //p')
    total=$((total + ${#moves}))
  done
  [ "$total" -ge $((100 * least)) ] || { echo "generate $*: only $total moves in all"; exit 1; }
}

expect_average 84
expect_average 81 --unique
