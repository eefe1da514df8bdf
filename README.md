# oddblock

Solves and generates puzzles in which a lopsided block of joined cubes tips across a tiled floor,
and must land its marked face on the goal.

A move (`N`, `S`, `E` or `W`) tips the piece over that bottom edge of its bounding box. The tiles
under its lowest cubes then bear it. It may overhang or bridge a gap, but it falls unless its center
of mass is strictly inside the hull of those tiles.

Build it with `stet release -o out/oddblock`.

## A level

```text
// Three cubes in an L, marked on the end of one arm.
piece
#E
#.

floor
##.##
####G
#####

start 0 0
```

- **piece** is drawn from above, with north at the top. `#` is a cube and `.` is empty. One cube is
  a letter that says which of its faces is marked: `N`, `S`, `E`, `W`, `U` (up) or `D` (down). Layers
  go side by side, lowest first, as in levels/tower.txt. Where there are several, every layer of every
  row must be as wide as the first, with exactly one space between layers, so draw an empty square
  as `.` and never as a space. A piece of one layer may have short rows.
- **floor** has `#` for a tile, `.` for a gap and one `G` for the goal. `+` is a fixed tile, which
  `generate` and `enforce` never remove. There may be any number, anywhere. In play it's an ordinary
  tile, and maps, pictures and printed levels show it as `+` wherever they would show `#`.
- **start** is the column and row, from 0, of the north-west corner of the piece's bounding box.
- **solution**, such as `solution SENESWNE`, is optional.

## Commands

```console
$ out/oddblock solve levels/corner.txt
The shortest solution has 8 moves:
SENESWNE
```

An odd shape can often put its mark on only a few tiles. If the goal isn't one of them, `solve` maps
those that are.

`solutions` counts the shortest solutions exactly, and lists the first 10 in alphabetical order, or as
many as `--list` says. Two differ if their letters do.

```console
$ out/oddblock solutions levels/tower.txt --list 1
The level has 2 shortest solutions of 8 moves:
ESWSEEES
and 1 more
```

`replay` shows the position, the orientation and the tiles that bear the piece after each move.
Without moves, it plays the level's own solution. `--draw` adds the view from above, where `o` is the
piece, `m` is its marked cube, and capitals bear weight.

```console
$ out/oddblock replay levels/corner.txt S --draw
start: at 0,0; top faces up, north side north, mark east; on 0,0 1,0 0,1
  O M . # #
  O # # # G
  # # # # #

1 south: at 0,2; top faces south, north side up, mark east; on 0,2
  # # . # #
  # # # # G
  O m # # #

The marked face isn't on the goal after 1 move.
```

`dead-ends` lists the cul-de-sacs, which the player can only leave by the position that led in. The
depth is the moves that it takes to back out from the far end. A map of the tiles that lead nowhere
follows the list.

```console
$ out/oddblock dead-ends levels/corner.txt | head -n 5
The piece can reach 132 positions, with 41 in 21 dead ends.

positions  depth  way in (the last move is the wrong turn)
        7      6  SENESWNWSEENWSW
        6      4  SENESWWWNENE
```

`generate` removes `#` tiles to lengthen the shortest solution, and prints the new level with that
solution. `--seed` picks another level, `--max-moves` caps the difficulty, and `--rounds` (10 by
default) sets how long it tries. More rounds never give an easier level. If it finds none, it suggests
another seed or more rounds, unless `--max-moves` leaves no room for one.

```console
$ out/oddblock generate levels/tower.txt --max-moves 20
// Seed 1 removed 10 tiles. The shortest solution has 20 moves, up from 8.
piece
### .U.
.#. ...

floor
##########
#.########
####.#####
###.##.###
##########
####.###..
##########
...######G

start 0 0
solution EEESSWWWNEESSENWNESS
$ out/oddblock generate levels/tower.txt | out/oddblock replay - | tail -n 1
The marked face is on the goal after 90 moves.
```

With `--unique`, the new level has just one shortest solution. That may be as long as before if the
original had several, so `--max-moves` at the level's own length only closes the rivals. With a higher
limit or none, it falls back on that if it finds nothing else. Putting back any one removed tile would
shorten the solution or add a second.

```console
$ out/oddblock generate levels/tower.txt --unique --max-moves 20 | head -n 1
// Seed 1 removed 11 tiles. The only shortest solution has 20 moves.
```

`enforce` removes tiles so that your moves become the only shortest solution, even if there are
shorter ones now. Without moves, it takes the level's own solution. It keeps the fixed tiles and those
that bear the piece on your way, and then in reading order each other tile that it can, and prints
the level as `generate` does. If the fixed tiles and your moves' own allow a rival that's no longer,
it names that instead.

```console
$ out/oddblock enforce levels/tower.txt SEEESWSE | head -n 1
// Removed 2 tiles. The only shortest solution has 8 moves.
```

The exit code is 0 for success, and 1 if there's no solution, the moves don't win or can't be
enforced, or nothing harder was found. It's 2 for bad input, and 3 if the output couldn't be written.
If its reader goes away, as `head` does, the program stops quietly with 141.

Solving an open floor of 1,000 by 1,000 tiles takes about 5 s and 1 GB. Generating solves the level
again for most tiles, so its time grows with the square of the area: under a second for 14 by 10,
7 s for 30 by 30, and a minute for 50 by 50. A low `--max-moves` makes it much quicker: with 20, it
takes about 4 s for 200 by 200, and 12 s for 1,000 by 1,000. `--unique` takes about as long, and
giving up can take several times longer. Counting solutions takes under a second for 300 by 300, and
7 s for 1,000 by 1,000. Enforcing a route from corner to corner takes about 2 s for 50 by 50, and up
to 20 s for 100 by 100.

## What's proved

These hold for every level, in any run that finishes. A number that overflowed would stop the program,
and so would a failure of one of the checks in the next section.

- The piece has the cubes and the mark that were read from its drawing, each cube once, all shifted
  alike. It starts as drawn, standing, and the goal is a tile.
- After a move, the piece stays up exactly when its center of mass is strictly inside the hull of the
  tiles under its lowest cubes. A fixed tile bears it exactly as any other does, and laying more
  tiles never makes it fall.
- A roll turns every cube, and the marked face, exactly a quarter turn about an edge of the bounding
  box, and the opposite roll undoes it. The piece is never bent or mirrored.
- A replay succeeds exactly when no move falls and the marked face ends up on the goal. If one
  falls, it names the first that does.
- The solver's solution replays, none is shorter, and its letters read back as the same moves.
- When `solve`, `solutions`, `dead-ends` or `generate` says that there's no solution, there is none.
- The count of shortest solutions is exact. Each one listed is a shortest solution, and they come in
  alphabetical order, with none skipped or repeated.
- `dead-ends` considers every position that play can reach, every move that doesn't fall, and no
  others. Play stops once the mark is on the goal. Positions that look alike count as one, and they
  play alike.
- On the map of dead ends, a tile gets `x` exactly when it bears the piece only in dead ends, and `-`
  exactly when it never bears it in play.
- A level from `generate`, `generate --unique` or `enforce` is the original with only tiles removed.
  It keeps its goal and every fixed tile, and no other tile becomes fixed. Its solution replays and
  is a shortest one. A generated level's solution is within `--max-moves`.
- With `enforce` or `--unique`, there's no *rival*: no other moves win in as few. Each removed tile
  had to go, since there's a rival on that tile and some of those that were kept.
- A level from `generate --unique` has a longer solution than the original, or one as long where the
  original had several.
- When `generate` says that it found no harder level, removing any one `#` tile won't make one that's
  within `--max-moves`. The same goes for `--unique`. Removing several still might, and such a level
  can be missed. Try another seed, more rounds or a lower `--max-moves`.
- For the same level, seed and other options, more rounds never give a shorter solution, nor find
  nothing where fewer found a level. Without `--unique`, this rests on the first check below.
- If `--unique` finds a level with `--max-moves` at the original's own length, it finds one with any
  higher limit or none, for the same seed and rounds.
- A level from `enforce` has your moves as its solution, and keeps every tile that bears the piece on
  their way, even one that the piece could do without.
- `enforce` refuses only moves that don't win, or that have a rival on the tiles that it must keep:
  the moves' own and the fixed ones. It names the shortest such rival, and of those the first in
  alphabetical order.

The proofs begin after the level and the command line have been read, and end before the answer is
put into words and pictures. They do cover a printed level, as this program would read it back, but
not the numbers in the comment on its first line. They take as given which way each direction points,
and which letter stands for it.

## What's checked on every run

It's proved that these checks aren't skipped, and that passing them means what's said here. That they
pass is only tested.

- A level that's generated without `--unique` is as hard as its round took it to be, and so is harder
  than the original.
- In a generated or enforced level, the piece still stands at the start, and the solution
  still wins once its spare tiles have been removed or put back.
- A generated or enforced level's text reads back as that very level and solution.
- No position in a dead end is on a route to the goal that passes no position twice, and every other
  position is on one.

If one of them failed, that would be a bug, and the program would print no answer and exit with 101.

## What's only tested

The first three are compared, on random levels, with a separate model that moves each cube. The solver,
the count, the list, `enforce` and `generate --unique` are compared with it too.

- How the dead positions are grouped into dead ends, and what's printed of them: each one's size,
  depth and way in, the totals and the map.
- The tiles where the mark can land, and each line and picture of a replay.
- Reading a piece's drawing, and which pieces are refused. So it's only tested that a space typed for
  a `.` never gives another piece.
- That the generator finds harder levels that need several tiles removed, and that without `--unique`
  each tile it removes closes a shortcut. It doesn't promise the hardest.
- That on sample levels most seeds find a harder one if any does, and that a short level on a large
  floor is quick. Over seeds 1 to 100, levels/tower.txt averages 84 moves, or 81 with `--unique`.
- That on an open floor of 10 by 8 with `--max-moves 20`, `--unique` succeeds about as often as plain
  `generate`, with solutions about as long. With no limit, they tend to be shorter.
- That `enforce` decides the tiles in reading order.
- That `solve`, `solutions`, `replay` and `dead-ends` print the same for `+` as for `#`, apart from
  that letter, and where their maps and pictures show it.
- How many solutions `solutions` lists, and how many more it says there are.
- The rest of reading and writing level files, the comment on a printed level, the command line, the
  messages and the exit codes.
