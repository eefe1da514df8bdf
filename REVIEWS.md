# Reviews

## 2027-01-09, at cf46bec

**No bug found.**

### What was tried

- About 5,500 random levels, against a separate model in Python: pieces of up to 11 cubes, ragged
  floors, negative starts, and up to 90% of the tiles fixed. It checked all six commands, with their
  maps and pictures, the grouping of dead ends, the reading order of `enforce`, and that each tile
  that `generate` removes is needed. Nothing differed.
- CRLF, a byte-order mark, the same level twice, a level cut at every byte, a link, a folder, extreme
  starts and options, a full disk, and `generate` piped through `--unique`, `enforce` and `replay`.
- Floors of up to 1,000 by 1,000, a piece of 8,000 cubes, limits at and just above a level's length,
  and enforcing a route of 5,048 moves that winds over 100 by 100 (54 s).

### For the owner to decide

README.md or NOTES.md allows each of these, so none is counted as a bug.

1. **With many fixed tiles, `generate --unique` can miss an easy answer whatever the seed.** On this
   level it says "found no harder level with one shortest solution" for all of seeds 1 to 100, and
   with `--rounds 2000`. Yet it succeeds under the *stricter* `--max-moves 5`, by removing two tiles,
   and so does `enforce` with `NWSEE`. A designer wouldn't think to tighten the limit. Should it fall
   back on only closing the rivals?

   ```text
   piece
   U

   floor
   #+++##
   #+++##
   ++G#+
   ##+++#
   ##++##
   ++##+#+
   #++####

   start 1 2
   ```

2. **A large fixed platform makes plain `generate` give up for most seeds.** Take the piece `U` at
   0 0 on a full floor of 10 by 8, with the goal at 5,4 in the middle of a 7 by 7 block of `+`. Of
   seeds 1 to 100, 68 say "found no harder level" (seed 2 is one), though seed 5 goes from 9 moves to
   15. With `--rounds 100`, 9 do. Should the message suggest another seed or more rounds?

3. **`enforce` refuses some moves that could be enforced,** since it keeps every tile that bears the
   piece, even one that the piece can do without. Here it refuses `EENWSWNESSWN` and names a rival.
   Remove the tile at 2,0, and `solutions` lists those moves as the only shortest solution.

   ```text
   piece
   ..#
   .S#

   floor
   G###
   ##
   ####

   start 0 1
   ```

4. **Plain `generate` is slow on a large floor even with a small limit.** With the tower's piece at
   0 0, the goal at 9,7 and `--max-moves 20`, it takes 25 s on 100 by 100 and 78 s on 200 by 200.
   With `--unique`, both take under 4 s.

5. **Reports aren't capped.** A 40 KB corridor with 10,000 side passages makes `dead-ends` print
   100 MB, in under a second.

## 2027-01-09, second review, at a13a509

**No bug found.** This one looked where the first didn't.

### What was tried

- About 700 levels with pieces of 12 to 40 cubes, solid boxes and hollow frames, against a new model
  in Python: the count of solutions, of positions and of dead ones, and the levels from `generate`,
  `--unique` and `enforce`. Nothing differed.
- 760 levels with no `+`, against builds from before each of the last two tickets. The output and the
  exit codes were the same, as both tickets ask.
- The target for `--unique` on an open 10 by 8 floor with `--max-moves 20`. It succeeded on 1,135 of
  the 1,136 levels where plain `generate` did, with solutions as long.
- About 1,700 small cases where `generate` gave up, against a search over sets of removed tiles, and
  800 levels fed back into it ten times over.
- Every example in README.md, each command's help, odd forms of options and file names, a FIFO,
  closed and non-blocking streams, Unicode spaces, tabs and bare CRs, a list of a million solutions,
  and `dead-ends` on 12 million positions (29 s, 2 GB).

### For the owner to decide

SPEC.md, README.md and NOTES.md rule out none of these, so none is counted as a bug.

1. **More rounds can give an easier level,** though the help says "more rounds find longer
   solutions". Here `generate --rounds 1` gives 19 moves, `--rounds 2` gives 9, and 10, 100 and
   10,000 rounds give 11. Among 1, 3, 10 and 100 rounds, some larger number did worse on 54 of 833
   small levels. Should more rounds never do worse, or should the help say "usually"?

   ```text
   piece
   N

   floor
   ####
   ####
   ####
   ##G#

   start 2 2
   ```

2. **A space in place of `.` in an upper layer silently changes the piece.** In levels/tower.txt,
   write the row `### .U.` as `###  U`. The `U` is still in its column, but it's read as on the end
   of the bar, and `solve` says "There's no solution" where it found 8 moves. The same slip in the
   lowest layer is refused, with "draw an empty square as .". Should layers have to line up?

3. **`generate` can give up for most seeds even with no fixed tile.** Here it says "found no harder
   level" for 84 of seeds 1 to 100, the default among them, and for 83 with `--unique`. Yet removing
   2,1 and 3,1 takes it from 3 moves to 17, with one solution. With `--rounds 100`, 5 seeds fail.
   It's rare: the search found 15 such misses in about 5,000 runs on small floors. This adds to the
   first review's point 2.

   ```text
   piece
   W## .##

   floor
   ####
   ####
   ####
   G###

   start 2 0
   ```

4. **A printed level loses the designer's comments,** such as a title or what a `+` stands for. The
   first line of levels/tower.txt is gone after `generate`. Neither README.md nor NOTES.md says so.
