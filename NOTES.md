# Notes

## Open questions about the spec

None.

## Rules that must always hold

1. The piece never stays up unless its center is strictly inside the hull of the tiles that bear
   it, and never falls when it is. A fixed tile bears it exactly as any other tile does.
2. A roll is an exact quarter turn over a bottom edge of the bounding box. However long I play,
   the piece never drifts, bends or turns into its mirror image.
3. A space typed in place of `.` never gives me a different piece without an error.
4. A solution that I'm given replays without a fall, and ends with the marked face on the goal.
   There's no shorter one, and if I'm told that it's the only shortest one, no other moves win in as
   few. "No solution" means there's none.
5. The count is exactly the number of shortest solutions, and each one listed is a different one of
   them.
6. Nothing that's called a dead end is on a real route to the goal, and no dead end is missed.
7. A level from `generate` or `enforce` is my level with only `#` tiles removed, and it comes with a
   solution. Every fixed tile of mine is in the same place and still fixed, and no other tile has
   become fixed.
8. A generated level is harder than mine. I'm never told that none was found if removing one `#`
   tile would make one, within my limit on moves.
9. For the same level, seed and other options, more rounds never give me an easier level, or none
   where I had one.
10. If `--unique` finds a level with the limit at my level's own length, it finds one with any higher
    limit or none, for the same seed and rounds.

## Other rules

### Level files

- A piece's cubes must be joined face to face. Empty rows, columns and layers around them are
  dropped, so `start` places the cubes' own bounding box.
- A piece's first row says how many layers it has, and how wide they are. The line that's named is
  the first that doesn't fit that. Spaces at the end of a line are dropped before it's measured, and
  a tab between layers is refused.
- A mark that could never touch the floor is refused, and so is a start where the piece falls.
- A start may be negative, and the piece may hang over the floor's edge. Floor rows may differ in
  length, and all that's outside them is a gap.
- A blank line ends a drawing, and only a comment may be indented. Comments take a whole line.
- Moves may be in either case, with spaces between them.
- Only `replay` and `enforce` play a file's `solution`. The other commands work one out afresh.

### Play

- All cubes weigh the same. Each supporting tile counts as its whole square, even at a corner.
  Balance is judged where a roll ends, not on the way.
- To arrive, the marked face itself must lie on the goal. It isn't enough for the mark to face down
  while some other cube covers the goal.
- A replay is judged by where its last move ends, even if it crossed the goal earlier. With no moves
  and no `solution` line, it shows the start.

### Reports

- Dead positions that moves join are one dead end, so two side passages off one position are two.
  The largest is listed first, and each way in is a shortest one.
- `dead-ends` and `solutions` answer as `solve` does for a level with no solution, and `solutions` also
  does for a start on the goal.
- Reports aren't capped, so a long, thin level of 200 KB can print gigabytes.

### Making levels

- The same level, seed and options always generate the same level.
- When `generate` finds nothing, it suggests another try even for a level that no seed could change,
  such as a corridor.
- `enforce` refuses moves that cross the goal and come back, since stopping there is a shorter rival.
  If the start is on the goal, that rival has no letters, so the message says so in words. Empty moves
  count as moves, and are that level's only shortest solution.
- When `enforce` names a rival and the level has any fixed tile, the message names both the fixed
  tiles and the moves' own, whichever of them the rival uses.
