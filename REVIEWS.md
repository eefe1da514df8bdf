# Reviews

## 2027-01-09, at cf46bec

**No bug found.**

### What was tried

- About 5,500 random levels, against a separate model in Python: pieces of up to 11 cubes, ragged
  floors, negative starts, and up to 90% of the tiles fixed. It checked all six commands, with their
  maps and pictures, the grouping of dead ends, the reading order of `enforce`, and that each tile
  that `generate` removes is needed. Nothing differed.
- CRLF, a byte-order mark, the same level twice, a level cut at every byte, a link, a folder, extreme
  starts and options, a full disk, and `generate` piped through `--unique`, `enforce` and `replay`.
- Floors of up to 1,000 by 1,000, a piece of 8,000 cubes, limits at and just above a level's length,
  and enforcing a route of 5,048 moves that winds over 100 by 100 (54 s).

### For the owner to decide

README.md or NOTES.md allows each of these, so none is counted as a bug.

1. **With many fixed tiles, `generate --unique` can miss an easy answer whatever the seed.** On this
   level it says "found no harder level with one shortest solution" for all of seeds 1 to 100, and
   with `--rounds 2000`. Yet it succeeds under the *stricter* `--max-moves 5`, by removing two tiles,
   and so does `enforce` with `NWSEE`. A designer wouldn't think to tighten the limit. Should it fall
   back on only closing the rivals?

   ```text
   piece
   U

   floor
   #+++##
   #+++##
   ++G#+
   ##+++#
   ##++##
   ++##+#+
   #++####

   start 1 2
   ```

2. **A large fixed platform makes plain `generate` give up for most seeds.** Take the piece `U` at
   0 0 on a full floor of 10 by 8, with the goal at 5,4 in the middle of a 7 by 7 block of `+`. Of
   seeds 1 to 100, 68 say "found no harder level" (seed 2 is one), though seed 5 goes from 9 moves to
   15. With `--rounds 100`, 9 do. Should the message suggest another seed or more rounds?

3. **`enforce` refuses some moves that could be enforced,** since it keeps every tile that bears the
   piece, even one that the piece can do without. Here it refuses `EENWSWNESSWN` and names a rival.
   Remove the tile at 2,0, and `solutions` lists those moves as the only shortest solution.

   ```text
   piece
   ..#
   .S#

   floor
   G###
   ##
   ####

   start 0 1
   ```

4. **Plain `generate` is slow on a large floor even with a small limit.** With the tower's piece at
   0 0, the goal at 9,7 and `--max-moves 20`, it takes 25 s on 100 by 100 and 78 s on 200 by 200.
   With `--unique`, both take under 4 s.

5. **Reports aren't capped.** A 40 KB corridor with 10,000 side passages makes `dead-ends` print
   100 MB, in under a second.
