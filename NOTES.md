# Notes

## Open questions about the spec

None.

## Rules that must always hold

1. The piece never stays up unless its center is strictly inside the hull of the tiles that bear
   it, and never falls when it is.
2. A roll is an exact quarter turn over a bottom edge of the bounding box. However long I play,
   the piece never drifts, bends or turns into its mirror image.
3. A solution that I'm given replays without a fall, and ends with the marked face on the goal.
4. There's no shorter solution than the one I'm given, and "no solution" means there's none.
5. A generated level is my level with only tiles removed. It's harder than mine, and it comes with
   a shortest solution that replays. I'm never told that none was found if removing one `#` tile
   would make one, within my limit on moves.
6. Nothing that's called a dead end is on a real route to the goal, and no dead end is missed.
7. The count is exactly the number of shortest solutions, and each one listed is a different one of
   them. Two solutions differ if their letters differ.
8. When I'm told that a level's solution is the only shortest one, it replays, and no other moves win
   in as few.
9. A level from `enforce` or `generate --unique` is my level with only tiles removed.
10. Every fixed tile of mine is in the level that I get back, in the same place and still fixed, and
    no other tile has become fixed.
11. A fixed tile bears the piece exactly as any other tile does.
12. A space typed in place of `.` never gives me a different piece without an error.
13. For the same level, seed and other options, more rounds never give me an easier level, or none
    where I had one.
14. If `--unique` finds a level with the limit at my level's own length, it finds one with any higher
    limit or none, for the same seed and rounds.

## Other rules

- The center is the center of mass, with all cubes weighing the same.
- The supporting tiles are those directly under the piece's lowest cubes, and each counts as its whole
  square, even at a corner. Balance is judged where a roll ends, not on the way.
- To arrive, the marked face itself must lie on the goal. It isn't enough for the mark to face down
  while some other cube covers the goal.
- A dead end is a cul-de-sac: a position that's on no route from the start to the goal, unless the
  route passes through some position twice.
- A level is harder if its shortest solution has more moves. With `--unique` it must have just one
  shortest solution, which may be as long as before if the original had several.
- `generate` may miss a harder level that needs several tiles removed, with or without `--unique`.
- When it finds nothing, it suggests another try unless `--max-moves` is below the fewest moves that
  would count as harder. It does so even for a level that no seed could change, such as a corridor.
- Reports aren't capped, so a long, thin level of 200 KB can print gigabytes.
- A piece's cubes must be joined face to face. Empty rows, columns and layers around them are
  dropped, so `start` places the cubes' own bounding box.
- A piece's first row says how many layers it has, and how wide they are. The line that's named is
  the first that doesn't fit that. Spaces at the end of a line are dropped before it's measured.
- A mark that could never touch the floor is refused, and so is a start where the piece falls.
- A start may be negative, and the piece may hang over the floor's edge. Floor rows may differ in
  length, and all that's outside them is a gap.
- A blank line ends a drawing, and only a comment may be indented. Comments take a whole line.
- Moves may be in either case, with spaces between them.
- A replay is judged by where its last move ends, even if it crossed the goal earlier. With no moves
  and no `solution` line, it shows the start.
- Only `replay` and `enforce` play a file's `solution`. The other commands work one out afresh.
- When positions are counted, orientations that look alike, mark included, are one position, and
  play stops at the goal.
- Dead positions that moves join are one dead end, so two side passages off one position are two.
  The largest is listed first, and each way in is a shortest one.
- `dead-ends` and `solutions` answer as `solve` does for a level with no solution, and `solutions` also
  does for a start on the goal.
- `enforce` refuses moves that cross the goal and come back, since stopping there is a shorter rival.
  If the start is on the goal, that rival has no letters, so the message says so in words. Empty moves
  count as moves, and are that level's only shortest solution.
- `enforce` refuses moves that have a rival on their own tiles and the fixed ones together. If the
  level has any fixed tile, the message names both kinds, whichever of them the rival uses.
- The same level, seed and options always generate the same level. Putting back any one removed tile
  would shorten its solution, or with `--unique` shorten it or add a second shortest one. Without
  `--unique`, it may have more than one shortest solution.
