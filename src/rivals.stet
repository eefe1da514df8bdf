// Makes some moves a level's only shortest solution. A rival is any other solution that's no
// longer.
//
// Laying a tile never spoils a solution. So the moves can be enforced just if they have no rival on
// their own tiles, and a tile that lets one in still does once more have been laid.
import ./level { Level }
import ./solutions
import ./solver
import ./space { Move, Tile }

pub spec fn is_rival(level: Level, moves: [Move], other: [Move]) -> Bool {
  level.is_solved_by(other) and other != moves and other.size <= moves.size
}

pub spec fn is_only_shortest(level: Level, moves: [Move]) -> Bool {
  level.is_solved_by(moves) and every other: List<Move> { not is_rival(level, moves, other) }
}

// Each tile that the original has and the level lacks would let in a rival.
pub spec fn needs_every_gap(level: Level, moves: [Move], original: Level) -> Bool {
  every tile: Tile {
    if original.floor.has(tile) and not level.floor.has(tile) { lets_in_rival(level, moves, tile) }
  }
}

// There's a rival on this tile and some of the level's.
pub spec fn lets_in_rival(level: Level, moves: [Move], tile: Tile) -> Bool {
  any part: Level {
    part == Level { ..level, floor: part.floor }
      and (every other: Tile {
        if part.floor.has(other) { other == tile or level.floor.has(other) }
      })
      and any rival: List<Move> { is_rival(part, moves, rival) }
  }
}

// Returns the shortest rival, and of those the first in alphabetical order.
pub fn first_rival(level: Level, moves: [Move]) -> List<Move>? {
  require level.replay(moves) is :home
  claim (result is none) == is_only_shortest(level, moves)
  claim if result is some(rival) {
    is_rival(level, moves, rival) and solver.is_shortest(level, rival)
  }

  found = solutions.find(level) else panic("the moves are a solution")
  first = try found.nth(level, 0)
  if first != moves { first } else { found.nth(level, 1) }
}

// Why some moves can't be enforced.
pub type Refusal = no_win | rival(List<Move>)

// Keeps the tiles that the moves use, and then in reading order each other tile that it can.
pub fn enforce(level: Level, moves: [Move]) -> Level {
  claim (fails :no_win) == not level.is_solved_by(moves)
  claim if succeeds { is_only_shortest(result, moves) and result.is_within(level) }

  if level.replay(moves) is not :home { fail Refusal.no_win }
  used = used_tiles(level, moves)
  spare = level.floor.tiles().filter(tile => not used.has(tile))
  var bare = level
  for tile in spare { bare.floor.set(tile, false) }
  if first_rival(bare, moves) is some(rival) { fail Refusal.rival(rival) }
  refilled(bare, moves, spare)
}

// Returns the tiles that bear the piece at the start, or after any of the moves.
fn used_tiles(level: Level, moves: [Move]) -> Set<Tile> {
  var pose = level.start, used = Set.of(level.support(level.start))
  for move in moves {
    pose = level.piece.roll(pose, move)
    used.extend(level.support(pose))
  }

  used
}

// Lays each of the tiles in turn, unless it would let in a rival.
pub fn refilled(bare: Level, moves: [Move], tiles: [Tile]) -> Level {
  proved require is_only_shortest(bare, moves)
  claim is_only_shortest(result, moves)

  // Most tiles can be laid, so they're tried in batches, which grow for as long as they succeed.
  var level = bare, done = 0, batch_size = 1
  while done < tiles.size {
    batch = tiles[done..].first_items(batch_size)
    var tried = level
    for tile in batch { tried.floor.set(tile, true) }
    if first_rival(tried, moves) is none {
      level = tried
      done += batch.size
      batch_size = 2 * batch.size
    } else if batch.size > 1 {
      batch_size = batch.size / 2
    } else {
      done += 1
    }
  }

  level
}
