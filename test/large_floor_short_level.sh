#!/bin/sh
# Runs generate on short levels whose floors are large. Each should take a few seconds at most.
set -eu
. "$(dirname "$0")/helpers.sh"

# If this takes too long, its exit code is 124.
generate_quickly() { timeout 30 "$PROGRAM" generate level "$@"; }

# Whatever the piece, it's quick with or without --unique, and whether it reaches the limit, stops
# short of it or finds nothing.
for piece in U '#E\n#.' "$tower_piece"; do
  open_level "$piece" 200 9 7 > level
  moves=$("$PROGRAM" solve level | tail -n 1)
  for more in 2 3; do
    expect_exit 0 generate_quickly --max-moves $((${#moves} + more))
    expect_exit 0 generate_quickly --max-moves $((${#moves} + more)) --unique
  done
  expect_exit 1 generate_quickly --max-moves $((${#moves} + 1))
  expect_exit 0 generate_quickly --max-moves $((${#moves} + 1)) --unique
done

open_level "$tower_piece" 200 9 7 > level
expect_exit 0 generate_quickly --max-moves 20
expect_text out 'has 20 moves, up from 8.'
