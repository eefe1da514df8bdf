#!/bin/sh
# Runs generate on short levels whose floors are large. Each should take a few seconds at most.
set -eu

tiles() { head -c "$1" /dev/zero | tr '\0' '#'; }

# Prints a level with this piece, on a full floor of this width, with the goal at 9,7.
short_level() {
  printf 'piece\n%b\nfloor\n' "$1"
  yes "$(tiles "$2")" | head -n 7
  printf '%sG%s\n' "$(tiles 9)" "$(tiles $(($2 - 10)))"
  yes "$(tiles "$2")" | head -n $(($2 - 8))
  printf 'start 0 0\n'
}

# Runs generate on the file level, and checks its exit code, which is 124 if it took too long.
expect_quick() {
  expected_code=$1
  shift
  code=0
  timeout 30 "$PROGRAM" generate level "$@" > out 2> err || code=$?
  if [ "$code" != "$expected_code" ]; then
    echo "generate $*: expected exit code $expected_code, but got $code: $(cat err)"
    exit 1
  fi
}

# Whatever the piece, it's quick with or without --unique, and whether it reaches the limit, stops
# short of it or finds nothing.
for piece in U '#E\n#.' '### .U.\n.#. ...'; do
  short_level "$piece" 200 > level
  moves=$("$PROGRAM" solve level | tail -n 1)
  for more in 2 3; do
    expect_quick 0 --max-moves $((${#moves} + more))
    expect_quick 0 --max-moves $((${#moves} + more)) --unique
  done
  expect_quick 1 --max-moves $((${#moves} + 1))
  expect_quick 0 --max-moves $((${#moves} + 1)) --unique
done

short_level '### .U.\n.#. ...' 200 > level
expect_quick 0 --max-moves 20
grep -qF 'has 20 moves, up from 8.' out
