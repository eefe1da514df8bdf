# Notes

## Open questions about the spec

- **Which center?** We take the center of mass, with all cubes weighing the same. The center of
  the bounding box would ignore the lopsidedness that the puzzle is about.
- **Which hull?** The supporting tiles are those directly under the piece's lowest cubes, and each
  counts as its whole square, even at a corner. Balance is judged where a roll ends, not on the way.
- **What is arriving?** The mark is on one face of one cube, and that face must lie on the one goal
  tile. It isn't enough for the mark to face down while some other cube covers the goal.
- **What is a dead end?** Every roll can be rolled back, so a level that can be won can never be
  spoiled short of falling. We take a dead end to be a cul-de-sac: a position that's on no route
  from the start to the goal, unless the route passes through some position twice.
- **What is harder?** The shortest solution has more moves.
- **May `generate` miss a harder level?** We let it, if that level needs several tiles removed. On
  small random levels, about 1 in 200 of its "found no harder level" answers is such a miss. A search
  that misses none could take exponential time.
- **How long may a report be?** Each way in is spelled out from the start, and a map is a full
  rectangle. So a long, thin level of 200 KB can print gigabytes. We could cap the list, and end each
  row of a map where the floor's row ends.

## Rules that must always hold

1. The piece never stays up unless its center is strictly inside the hull of the tiles that bear
   it, and never falls when it is.
2. A roll is an exact quarter turn over a bottom edge of the bounding box. However long I play,
   the piece never drifts, bends or turns into its mirror image.
3. A solution that I'm given replays without a fall, and ends with the marked face on the goal.
4. There's no shorter solution than the one I'm given, and "no solution" means there's none.
5. A generated level is my level with only tiles removed. It's harder than mine, and it comes with
   a shortest solution that replays. I'm never told that none was found if removing one tile would
   make one, within my limit on moves.
6. Nothing that's called a dead end is on a real route to the goal, and no dead end is missed.

## Other rules

- A piece's cubes must be joined face to face. Empty rows, columns and layers around them are
  dropped, so `start` places the cubes' own bounding box.
- A mark that could never touch the floor is refused, and so is a start where the piece falls.
- A start may be negative, and the piece may hang over the floor's edge. Floor rows may differ in
  length, and all that's outside them is a gap.
- A blank line ends a drawing, and only a comment may be indented. Comments take a whole line.
- Moves may be in either case, with spaces between them.
- A replay is judged by where its last move ends, even if it crossed the goal earlier. With no moves
  and no `solution` line, it shows the start.
- Only `replay` plays a file's `solution`. The other commands work one out afresh.
- When positions are counted, orientations that look alike, mark included, are one position, and
  play stops at the goal.
- Dead positions that moves join are one dead end, so two side passages off one position are two.
  The largest is listed first, and each way in is a shortest one.
- `dead-ends` answers as `solve` does for a level with no solution.
- The same level, seed and options always generate the same level. Putting back any one removed tile
  would shorten its solution. It may have more than one shortest solution.
