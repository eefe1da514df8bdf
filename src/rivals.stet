// Makes some moves a level's only shortest solution. A rival is any other solution that's no
// longer.
//
// Laying a tile never spoils a solution. So the moves can be enforced just if they have no rival on
// their own tiles and the fixed ones, and a tile that lets one in still does once more have been
// laid. The generator puts its tiles back with `refilled` too.
import ./level { Level }
import ./solutions
import ./solver
import ./space { Move, Tile }

pub spec fn is_rival(level: Level, moves: [Move], other: [Move]) -> Bool {
  level.is_solved_by(other) and other != moves and other.size <= moves.size
}

pub spec fn is_only_shortest(level: Level, moves: [Move]) -> Bool {
  level.is_solved_by(moves) and every other: List<Move> { not is_rival(level, moves, other) }
}

// Each tile that the original has and the level lacks would let in a rival.
pub spec fn needs_every_gap(level: Level, moves: [Move], original: Level) -> Bool {
  every tile: Tile {
    if original.floor.has(tile) and not level.floor.has(tile) { lets_in_rival(level, moves, tile) }
  }
}

// There's a rival on this tile and some of the level's.
pub spec fn lets_in_rival(level: Level, moves: [Move], tile: Tile) -> Bool {
  any part: Level {
    part == Level { ..level, floor: part.floor }
      and (every other: Tile {
        if part.floor.has(other) { other == tile or level.floor.has(other) }
      })
      and any rival: List<Move> { is_rival(part, moves, rival) }
  }
}

// It's a shortest rival, and of those the first in alphabetical order.
pub spec fn is_first_rival(level: Level, moves: [Move], rival: [Move]) -> Bool {
  is_rival(level, moves, rival) and solver.is_shortest(level, rival) and every other: List<Move> {
    if solver.is_shortest(level, other) and other != moves and other != rival {
      solutions.is_before(rival, other)
    }
  }
}

pub fn first_rival(level: Level, moves: [Move]) -> List<Move>? {
  require level.replay(moves) is :home
  claim (result is none) == is_only_shortest(level, moves)
  claim if result is some(rival) { is_first_rival(level, moves, rival) }

  found = solutions.find(level) else panic("the moves are a solution")
  proof solutions.are_the_shortest(level, found)
  first = try found.nth(level, 0)
  if first != moves { first } else { found.nth(level, 1) }
}

// Why some moves can't be enforced.
pub type Refusal = no_win | rival(List<Move>)

// Keeps the fixed tiles and those that the moves use, and then in reading order each other tile
// that it can.
pub fn enforce(level: Level, moves: [Move]) -> Level {
  claim (fails :no_win) == not level.is_solved_by(moves)
  claim if fails :rival(rival) {
    any bare: Level {
      bare.is_within(level)
        and (every tile: Tile {
          bare.floor.has(tile)
            == (level.floor.is_fixed(tile) or is_used(level, moves, tile, moves.size))
        })
        and is_first_rival(bare, moves, rival)
    }
  }

  claim if succeeds { is_enforced(result, moves, level) }

  if level.replay(moves) is not :home { fail Refusal.no_win }
  used = used_tiles(level, moves)
  spare = level.floor.tiles().filter(tile => not used.has(tile) and not level.floor.is_fixed(tile))
  var bare = level
  for at, tile in spare {
    invariant bare.is_within(level) and bare.floor.has_same_fixed(level.floor)
    invariant every other: Tile {
      bare.floor.has(other) == (level.floor.has(other) and not spare[..at].has(other))
    }

    bare.floor.set(tile, false)
  }

  prove every tile: Tile {
    bare.floor.has(tile) == (level.floor.is_fixed(tile) or used.has(tile))
  }

  if first_rival(bare, moves) is some(rival) { fail Refusal.rival(rival) }
  refilled(bare, moves, spare, :rival)
}

pub spec fn is_enforced(level: Level, moves: [Move], original: Level) -> Bool {
  level.is_within(original)
    and level.floor.has_same_fixed(original.floor)
    and is_only_shortest(level, moves)
    and needs_every_gap(level, moves, original)
    and every tile: Tile {
      if is_used(original, moves, tile, moves.size) { level.floor.has(tile) }
    }
}

// The tile bears the piece at the start, or after one of the first `count` moves.
pub spec fn is_used(level: Level, moves: [Move], tile: Tile, count: Int) -> Bool {
  any played in 0..=min(count, moves.size) {
    level.pose_after(moves[..played]) is some(pose)
      and level.support(pose) returns _
      and level.support(pose).has(tile)
  }
}

pub fn used_tiles(level: Level, moves: [Move]) -> Set<Tile> {
  claim every tile: Tile { result.has(tile) == is_used(level, moves, tile, moves.size) }
  claim every tile in result { level.floor.has(tile) }

  var pose = level.start, used = Set.of(level.support(level.start))
  for at, move in moves {
    invariant level.pose_after(moves[..at]) == pose
    invariant every tile: Tile { used.has(tile) == is_used(level, moves, tile, at) }

    pose = level.step(pose, move) else panic("the moves win")
    prove level.pose_after(moves[..at + 1]) == pose
    used.extend(level.support(pose))
  }

  used
}

// What a tile that's laid mustn't let in: a shorter solution than the moves, or any rival at all.
pub type Threat = shortcut | rival

fn has_threat(level: Level, moves: [Move], threat: Threat) -> Bool {
  match threat {
    :shortcut => solver.shortest_within(level, moves.size - 1) is not none
    :rival => first_rival(level, moves) is not none
  }
}

// Lays each of the tiles in turn, unless it would let in the threat.
pub fn refilled(bare: Level, moves: [Move], tiles: [Tile], threat: Threat) -> Level {
  proved require if threat is :rival { is_only_shortest(bare, moves) }
  claim bare.is_within(result) and result.floor.has_same_fixed(bare.floor)
  claim every tile: Tile {
    if result.floor.has(tile) { bare.floor.has(tile) or tiles.has(tile) }
  }

  claim if threat is :rival {
    is_only_shortest(result, moves)
      and every tile in tiles { result.floor.has(tile) or lets_in_rival(result, moves, tile) }
  }

  gaps = tiles.filter(tile => not bare.floor.has(tile))
  var level = bare, done = 0, laid_in_a_row = 0, suspects = 0
  while done < gaps.size {
    // A tile that was left out stays needed, however many are laid after it.
    invariant if threat is :rival {
      every tile in gaps[..done] { level.floor.has(tile) or lets_in_rival(level, moves, tile) }
    }

    batch = gaps[done..].first_items(batch_size(laid_in_a_row, suspects))
    tried = level.with_tiles(batch)
    if not has_threat(tried, moves, threat) {
      level = tried
      done += batch.size
      laid_in_a_row += batch.size
      suspects = max(suspects - batch.size, 0)
    } else if batch.size > 1 {
      suspects = batch.size
    } else {
      done += 1
      laid_in_a_row = 0
      suspects = 0
    }
  }

  level
}

// How many tiles to try at once, which changes only the speed. `suspects` is how many remain of a
// batch that failed, and those are halved until the tile at fault is found.
//
// On a large floor most tiles can be laid, so the batches double. In a maze a batch would most
// often fail, so they only start to once four tiles in a row have been laid.
fn batch_size(laid_in_a_row: Int, suspects: Int) -> Int {
  if suspects > 0 { return suspects.ceil_div(2) }
  if laid_in_a_row < 4 { 1 } else { laid_in_a_row }
}
