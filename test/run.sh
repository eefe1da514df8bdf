#!/bin/sh
# Tests the output and exit codes of the built program, $PROGRAM. It runs in an empty folder.
set -eu
. "$(dirname "$0")/helpers.sh"

printf 'piece\n#E\n#.\nfloor\n##G#\n####\nstart 0 0\n' > ell
expect_exit 0 "$PROGRAM" replay ell E
expect_text out 'on the goal after 1 move'
expect_exit 1 "$PROGRAM" replay ell W
expect_text out 'falls on move 1'

expect_exit 0 "$PROGRAM" solve "$levels/corner.txt"
expect_text out SENESWNE
expect_exit 0 "$PROGRAM" dead-ends "$levels/corner.txt"
expect_text out '132 positions, with 41 in 21 dead ends'

# Each generated level replays, and solve finds nothing shorter.
for seed in 1 2 3; do
  "$PROGRAM" generate "$levels/tower.txt" --seed "$seed" > harder
  moves=$(sed -n 's/^solution //p' harder)
  expect_exit 0 "$PROGRAM" replay harder
  expect_exit 0 "$PROGRAM" solve harder
  expect_text out "has ${#moves} moves"
done

# Output that couldn't be saved mustn't look like a success, or like a bug.
if [ -w /dev/full ]; then
  for command in solve solutions replay dead-ends generate --help; do
    expect_exit 3 sh -c '"$0" "$1" "$2" > /dev/full' "$PROGRAM" "$command" "$levels/tower.txt"
    expect_text err 'the output is incomplete'
  done
  expect_exit 3 sh -c '"$0" enforce ell E > /dev/full' "$PROGRAM"
fi

expect_exit 2 "$PROGRAM" replay missing
expect_text err 'no such file or folder'

printf '\377\n' > binary
expect_exit 2 "$PROGRAM" solve binary
expect_text err "isn't UTF-8"

expect_exit 0 "$PROGRAM" --help
expect_text out usage
