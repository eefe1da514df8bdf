# oddblock

oddblock is a command for people who design rolling-block puzzles. In these puzzles, a lopsided piece
of joined cubes tips across a tiled floor, and must land its marked face on the goal. You draw the
piece and the floor in a text file. oddblock then finds the shortest solutions, shows the dead ends,
and removes tiles to make the level harder.

A move (`N`, `S`, `E` or `W`) tips the piece over that bottom edge of its bounding box. The tiles
under its lowest cubes then bear it. It may overhang or bridge a gap, but it falls unless its center
of mass is strictly inside the hull of those tiles.

## Making a harder level

Build the program with `stet release -o out/oddblock`, and run these commands from the project's top
folder. The sample level levels/tower.txt has a T with a cube on top of it, on an open floor.

```console
$ cat levels/tower.txt
// A T with a cube on top of it, on an open floor. Give it to generate.
piece
### .U.
.#. ...

floor
##########
##########
##########
##########
##########
##########
##########
#########G

start 0 0
```

First, solve it.

```console
$ out/oddblock solve levels/tower.txt
The shortest solution has 8 moves:
SEEESWSE
```

Next, generate a harder level of at most 12 moves, and save it. The new file has gaps in its floor,
and ends with a shortest solution. A level that `generate` or `enforce` prints loses your comments, so
keep your original.

```console
$ out/oddblock generate levels/tower.txt --max-moves 12 > harder.txt
$ cat harder.txt
// Seed 1 removed 5 tiles. The shortest solution has 12 moves, up from 8.
piece
### .U.
.#. ...

floor
#########.
##########
#.########
###.######
##########
#######..#
##########
#########G

start 0 0
solution EESSSWNWSEEE
```

Finally, replay that solution. Each line gives the piece's position, its orientation and the tiles
that bear it.

```console
$ out/oddblock replay harder.txt
start: at 0,0; top faces up, north side north, mark up; on 0,0 1,0 2,0 1,1
1 east: at 3,0; top faces east, north side north, mark east; on 3,0
2 east: at 5,0; top faces down, north side north, mark down; on 6,0
3 south: at 5,2; top faces north, north side up, mark north; on 6,3
4 south: at 5,4; top faces up, north side south, mark up; on 6,4 5,5 6,5
5 south: at 5,6; top faces south, north side down, mark south; on 5,6 6,6 7,6 6,7
6 west: at 3,6; top faces south, north side east, mark south; on 4,6
7 north: at 3,3; top faces up, north side east, mark up; on 4,3 3,4 4,4 4,5
8 west: at 1,3; top faces west, north side up, mark west; on 2,4
9 south: at 1,6; top faces west, north side south, mark west; on 2,7
10 east: at 3,6; top faces up, north side south, mark up; on 4,6 3,7 4,7 5,7
11 east: at 6,6; top faces east, north side south, mark east; on 6,7
12 east: at 8,6; top faces down, north side south, mark down; on 9,7
The marked face is on the goal after 12 moves.
```

## Drawing a level

A level has a piece, a floor and a start, and it may have a solution. A line that begins with `//` is
a comment.

```console
$ cat levels/corner.txt
// Three cubes in an L, marked on the end of one arm.
piece
#E
#.

floor
##.##
####G
#####

start 0 0
```

- The **piece** is drawn from above, with north at the top. `#` is a cube and `.` is empty. One cube is
  a letter that says which of its faces is marked: `N`, `S`, `E`, `W`, `U` (up) or `D` (down). Layers
  go side by side, lowest first, as in the tower. Where there are several, every layer of every row
  must be as wide as the first, with exactly one space between layers, so draw an empty square as `.`
  and never as a space. A piece of one layer may have short rows.
- The **floor** has `#` for a tile, `.` for a gap and one `G` for the goal. `+` is a fixed tile, which
  `generate` and `enforce` never remove. There may be any number, anywhere. In play it's an ordinary
  tile, and maps, pictures and printed levels show it as `+` wherever they would show `#`.
- The **start** is the column and row, from 0, of the north-west corner of the piece's bounding box.
- The **solution** is a line such as `solution SENESWNE`.

## Commands and options

Every command takes a level's file, or `-` for standard input.

### solve

`solve` prints a shortest solution. An odd shape can often put its mark on only a few tiles. If the
goal isn't one of them, `solve` maps those that are.

### solutions

`solutions` counts the shortest solutions exactly, and lists the first 10 in alphabetical order, or as
many as `--list` says. Two solutions differ if their letters do.

```console
$ out/oddblock solutions levels/tower.txt --list 1
The level has 2 shortest solutions of 8 moves:
ESWSEEES
and 1 more
```

### replay

`replay` plays the moves that you give it, or else the level's own solution. `--draw` adds the view
from above, where `o` is the piece, `m` is its marked cube, and capitals bear weight.

```console
$ out/oddblock replay levels/corner.txt S --draw
start: at 0,0; top faces up, north side north, mark east; on 0,0 1,0 0,1
  O M . # #
  O # # # G
  # # # # #

1 south: at 0,2; top faces south, north side up, mark east; on 0,2
  # # . # #
  # # # # G
  O m # # #

The marked face isn't on the goal after 1 move.
```

### dead-ends

`dead-ends` lists the cul-de-sacs, which the player can only leave by the position that led in. A
position is in one if every route through it, from the start to the goal, has to pass some position
twice. Positions that look alike, mark included, count as one, and play stops at the goal. The depth
is the number of moves that it takes to back out from the far end. A map of the tiles that lead
nowhere follows the list.

```console
$ out/oddblock dead-ends levels/corner.txt | head -n 5
The piece can reach 132 positions, with 41 in 21 dead ends.

positions  depth  way in (the last move is the wrong turn)
        7      6  SENESWNWSEENWSW
        6      4  SENESWWWNENE
```

### generate

`generate` removes `#` tiles to lengthen the shortest solution, and prints the new level with that
solution. Putting back any one removed tile would shorten it. The level may have other solutions that
are as short.

- `--seed` picks another level. It's 1 by default.
- `--max-moves` limits the length of the shortest solution. By default there's no limit.
- `--rounds` sets how long it tries, and is 10 by default. More rounds never give an easier level.
- `--unique` asks for a level with just one shortest solution.

```console
$ out/oddblock generate levels/tower.txt | out/oddblock replay - | tail -n 1
The marked face is on the goal after 90 moves.
$ out/oddblock generate levels/tower.txt --unique --max-moves 20 | head -n 1
// Seed 1 removed 11 tiles. The only shortest solution has 20 moves.
```

A *rival* of a solution is any other that wins in as few moves, or fewer. With `--unique`, the new
solution has no rival, and putting back any one removed tile would let one in. It may be as long as
before if the original had several shortest solutions, so `--max-moves` at the level's own length only
closes the rivals. With a higher limit or none, `--unique` falls back on that if it finds nothing else.

`generate` doesn't promise the hardest level. With or without `--unique`, it can also miss a harder
one that needs several tiles removed, so try another seed, more rounds or a lower `--max-moves`. When
it finds nothing, it suggests another seed or more rounds, unless `--max-moves` leaves no room for a
harder level.

### enforce

`enforce` removes tiles so that your moves become the only shortest solution, even if there are
shorter ones now. Without moves, it takes the level's own solution. It keeps the fixed tiles and those
that bear the piece on your way, even one that the piece could do without. It then keeps each other
tile that it can, in reading order, and prints the level as `generate` does. If the fixed tiles and
your moves' own allow a rival, it refuses, and names that rival.

```console
$ out/oddblock enforce levels/tower.txt SEEESWSE | head -n 1
// Removed 2 tiles. The only shortest solution has 8 moves.
```

### Exit codes

The exit code is 0 for success. It's 1 if there's no solution, the moves don't win or can't be
enforced, or nothing harder was found. It's 2 for bad input, and 3 if the output couldn't be written.
If its reader goes away, as `head` does, the program stops quietly with 141.

## How long it takes

These times are rough, and are for floors with no gaps.

Solving a floor of 1,000 by 1,000 tiles takes about 5 s and 1 GB. Counting its solutions takes 7 s,
and under a second for 300 by 300. Enforcing a route from corner to corner takes about 2 s for 50 by
50, and up to 20 s for 100 by 100.

Generating solves the level again for most tiles, so its time grows with the square of the area. It
takes under a second for 14 by 10, about 10 s for 30 by 30, and over a minute for 50 by 50. A low
`--max-moves` makes it much quicker: with 20, it takes about 4 s for 200 by 200, and 12 s for 1,000 by
1,000. `--unique` takes about as long, and giving up can take several times longer.

A high limit on a large floor is slow, with or without `--unique`. The tower's piece on 200 by 200,
with the goal at 9,7, has taken 73 s with `--unique --max-moves 40`, against 5 s with 20.

## What you can rely on

Each rule below is backed in one of three ways.

- What's **proved** holds for every level, in any run that finishes. A number that overflowed would
  stop the program.
- What's **checked on every run** is confirmed before the answer is printed. It's proved that the
  check isn't skipped, and that passing it means what's said here. That it passes is only tested. A
  failed check would be a bug, and the program would print no answer and exit with 101.
- What's **only tested** has been tried on examples or on random levels. Some tests compare the
  program with *the model*, which is a separate, slow version of the game that moves each cube.

The proofs begin after the level and the command line have been read, and end before the answer is
put into words and pictures. They do cover a printed level, as this program would read it back. They
take as given which way each direction points, and which letter stands for it.

### Reading your level

**Proved.** The piece has the cubes and the mark that were read from its drawing, each cube once, all
shifted alike. It starts as drawn, standing, and the goal is a tile.

**Only tested.** Reading the piece's drawing, and which pieces are refused, are compared with the
model. So it's only tested that a space typed for a `.` never gives another piece. The rest of reading
and writing level files is only tested too, as are the command line, the messages and the exit codes.

### Rolling and replaying

**Proved.** A roll turns every cube, and the marked face, exactly a quarter turn about an edge of the
bounding box, and the opposite roll undoes it. The piece is never bent or mirrored.

After a move, the piece stays up exactly when its center of mass is strictly inside the hull of the
tiles under its lowest cubes. A fixed tile bears it exactly as any other does, and laying more tiles
never makes it fall. A replay succeeds exactly when no move falls and the marked face ends up on the
goal. If a move falls, the replay names the first that does.

**Only tested.** Each line and picture of a replay is compared with the model. Tests also show that
`solve`, `solutions`, `replay` and `dead-ends` print the same for `+` as for `#`, apart from that
letter, and that their maps and pictures show it in the right places.

### Solutions

**Proved.** The solution from `solve` replays, none is shorter, and its letters read back as the same
moves. When `solve`, `solutions`, `dead-ends` or `generate` says that there's no solution, there is
none. The count of shortest solutions is exact. Each one listed is a shortest solution, and they come
in alphabetical order, with none skipped or repeated. The solver, the count and the list are compared
with the model as well.

**Only tested.** The tiles where the mark can land are compared with the model. Examples test how many
solutions are listed, and how many more there are said to be.

### Dead ends

**Proved.** `dead-ends` considers every position that play can reach, every move that doesn't fall,
and no others. Positions that look alike play alike. On the map, a tile gets `x` exactly when it bears
the piece only in dead ends, and `-` exactly when it never bears it in play.

**Checked on every run.** No position in a dead end is on a route to the goal that passes no position
twice, and every other position is on one.

**Only tested.** How the dead positions are grouped into dead ends is compared with the model. So is
what's printed of them: each one's size, depth and way in, the totals and the map.

### Any level from `generate` or `enforce`

**Proved.** The level is your own with only tiles removed. It keeps its goal and every fixed tile, and
no other tile becomes fixed. Its solution replays and is a shortest one. With `enforce` or `--unique`,
that solution has no rival, and each removed tile had to go, since there's a rival on that tile and
some of those that were kept. `generate` and `enforce` are compared with the model as well.

**Checked on every run.** The piece still stands at the start, and the solution still wins once the
spare tiles have been removed or put back. The printed text reads back as that very level and solution.

**Only tested.** The comment on the level's first line, with its numbers, is only tested.

### How hard a generated level is

**Proved.** The solution is within `--max-moves`. With `--unique`, it's longer than the original's, or
as long where the original had several. When `generate` says that it found no harder level, with or
without `--unique`, removing any one `#` tile won't make one that's within `--max-moves`. Removing
several still might.

For the same level, seed and other options, more rounds of `--unique` never give a shorter solution,
nor find nothing where fewer found a level. If `--unique` finds a level with `--max-moves` at the
original's own length, it finds one with any higher limit or none, for the same seed and rounds.

**Checked on every run.** Without `--unique`, the level is as hard as the search took it to be, and so
is harder than the original. The proof that more rounds never give a shorter solution or lose a level
covers plain `generate` too, but there it rests on this check.

**Only tested.** The generator finds harder levels that need several tiles removed, and without
`--unique`, each tile that it removes closes a shortcut. On sample levels, most seeds find a harder one
if any does, and a short level on a large floor is quick. Over seeds 1 to 100, the tower averages 84
moves, or 81 with `--unique`. On an open floor of 10 by 8 with `--max-moves 20`, `--unique` succeeds
about as often as plain `generate`, with solutions about as long. With no limit, its solutions tend to
be shorter.

### Enforcing your moves

**Proved.** The level has your moves as its solution, and keeps every tile that bears the piece on
their way. `enforce` refuses only moves that don't win, or that have a rival on the tiles that it must
keep, which are the moves' own and the fixed ones. It names the shortest such rival, and of those the
first in alphabetical order.

**Only tested.** That `enforce` decides the tiles in reading order is only tested.
