# What the scripts share. They read it with `.`, and it has no #! so that it isn't run as a test.

levels=$(dirname "$0")/../levels
tower_piece='### .U.\n.#. ...'

# tiles COUNT [LETTER] prints a row of tiles, which are # unless another letter is given.
tiles() { head -c "$1" /dev/zero | tr '\0' "${2:-#}"; }

# open_level PIECE WIDTH X Y prints a level on a square floor with no gaps, whose goal is at X,Y.
open_level() {
  printf 'piece\n%b\nfloor\n' "$1"
  yes "$(tiles "$2")" | head -n "$4"
  printf '%sG%s\n' "$(tiles "$3")" "$(tiles $(($2 - $3 - 1)))"
  yes "$(tiles "$2")" | head -n $(($2 - $4 - 1))
  printf 'start 0 0\n'
}

# corridor_level LETTER X prints a level with a die at X, on a million such tiles and then the goal.
corridor_level() { printf 'piece\nD\nfloor\n%sG\nstart %s 0\n' "$(tiles 1000000 "$1")" "$2"; }

# Runs a command, saves what it prints in the files out and err, and checks its exit code.
expect_exit() {
  expected_code=$1
  shift
  code=0
  "$@" > out 2> err || code=$?
  if [ "$code" != "$expected_code" ]; then
    echo "$*: expected exit code $expected_code, but got $code: $(cat err)"
    exit 1
  fi
}

expect_text() {
  grep -qF -- "$2" "$1" || { echo "expected '$2' in $1, but got: $(head -c 1000 "$1")"; exit 1; }
}
