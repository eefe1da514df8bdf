# oddblock

Solves and generates puzzles in which a lopsided block of joined cubes tips across a tiled floor,
and must land its marked face on the goal.

A move (`N`, `S`, `E` or `W`) tips the piece over that bottom edge of its bounding box. The tiles
under its lowest cubes then bear it. It may overhang or bridge a gap, but it falls unless its center
of mass is strictly inside the hull of those tiles.

Build it with `stet release -o out/oddblock`.

## A level

```text
// Three cubes in an L, marked on the end of one arm.
piece
#E
#.

floor
##.##
####G
#####

start 0 0
```

- **piece** is drawn from above, with north at the top. `#` is a cube and `.` is empty. Layers go
  side by side, lowest first, with a space between them, as in levels/tower.txt. One cube is a letter
  that says which of its faces is marked: `N`, `S`, `E`, `W`, `U` (up) or `D` (down).
- **floor** has `#` for a tile, `.` for a gap and one `G` for the goal.
- **start** is the column and row, from 0, of the north-west corner of the piece's bounding box.
- **solution**, such as `solution SENESWNE`, is optional.

## Commands

```console
$ out/oddblock solve levels/corner.txt
The shortest solution has 8 moves:
SENESWNE
```

An odd shape can often put its mark on only a few tiles. If the goal isn't one of them, `solve` maps
those that are.

`replay` shows the position, the orientation and the tiles that bear the piece after each move.
Without moves, it plays the level's own solution. `--draw` adds the view from above, where `o` is the
piece, `m` is its marked cube, and capitals bear weight.

```console
$ out/oddblock replay levels/corner.txt S --draw
start: at 0,0; top faces up, north side north, mark east; on 0,0 1,0 0,1
  O M . # #
  O # # # G
  # # # # #

1 south: at 0,2; top faces south, north side up, mark east; on 0,2
  # # . # #
  # # # # G
  O m # # #

The marked face isn't on the goal after 1 move.
```

`dead-ends` lists the cul-de-sacs, which the player can only leave by the position that led in. The
depth is the moves that it takes to back out from the far end. A map of the tiles that lead nowhere
follows the list.

```console
$ out/oddblock dead-ends levels/corner.txt | head -n 5
The piece can reach 132 positions, with 41 in 21 dead ends.

positions  depth  way in (the last move is the wrong turn)
        7      6  SENESWNWSEENWSW
        6      4  SENESWWWNENE
```

`generate` removes tiles to lengthen the shortest solution, and prints the new level with that
solution. `--seed` picks another level, `--max-moves` caps the difficulty, and `--rounds` (10 by
default) sets how long it tries.

```console
$ out/oddblock generate levels/tower.txt --max-moves 20
// Seed 1 removed 10 tiles. The shortest solution has 20 moves, up from 8.
piece
### .U.
.#. ...

floor
##########
#.########
####.#####
###.##.###
##########
####.###..
##########
...######G

start 0 0
solution EEESSWWWNEESSENWNESS
$ out/oddblock generate levels/tower.txt | out/oddblock replay - | tail -n 1
The marked face is on the goal after 90 moves.
```

The exit code is 0 for success, and 1 if there's no solution, the moves don't win or nothing harder
was found. It's 2 for bad input, and 3 if the output couldn't be written.

Solving an open floor of 1,000 by 1,000 tiles takes about 5 s and 1 GB. Generating solves the level
again for most tiles, so its time grows with the square of the area: under a second for 14 by 10,
7 s for 30 by 30, and a minute for 50 by 50.

## What's proved

These hold for every level, in any run that finishes. A number that overflowed would stop the program.

- After a move, the piece stays up exactly when its center of mass is strictly inside the hull of the
  tiles under its lowest cubes.
- A roll turns every cube exactly a quarter turn about an edge of the bounding box, and the opposite
  roll undoes it. The piece is never mirrored.
- A replay succeeds exactly when no move falls and the marked face ends up on the goal.
- The solver's solution replays, and none is shorter. If it finds none, there is none.
- A generated level is the original with only tiles removed. It keeps its goal, its piece stands at
  the start, and its solution replays, is a shortest one and is within `--max-moves`.

That a generated level is harder is checked on every run, and if it isn't, no level is printed.

## What's only tested

- Finding the dead ends and the tiles where the mark can land. These, and the solver too, are
  compared on random levels with a separate model that moves each cube.
- That the generator does find harder levels, and that each tile it removes closes a shortcut. It
  doesn't promise the hardest.
- The few lines that the proofs take as definitions: where a cube is in a given position, whether a
  square has a tile, and that home means the marked face on the goal. The model has its own.
- Reading and writing level files, the exit codes and all that's printed. So only tests show that a
  generated level still replays once it has been printed and read back.
