// The rules of play: what bears the piece, when it falls and when it has arrived.
import ./balance
import ./floor { Floor }
import ./piece { Piece }
import ./space { Cube, Move, Pose, Tile }

pub data Level { piece: Piece, floor: Floor, start: Pose, goal: Tile }

// Returns the level with one of its tiles removed.
pub fn Level.without(self, tile: Tile) -> Level {
  claim result == Level { ..self, floor: result.floor }
  claim every other: Tile {
    result.floor.has(other) == (@floor.has(other) and other != tile)
  }

  var level = self
  level.floor.set(tile, false)
  level
}

// Returns the level with these tiles laid, on squares that are in its rows.
pub fn Level.with_tiles(self, tiles: [Tile]) -> Level {
  claim @is_within(result)
  claim every tile: Tile {
    result.floor.has(tile) == (@floor.has(tile) or tiles.has(tile))
  }

  claim every tile: Tile {
    result.floor.is_fixed(tile) == (@floor.is_fixed(tile) and not tiles.has(tile))
  }

  var level = self
  for tile in tiles { level.floor.set(tile, true) }

  level
}

// It's the other level, with some tiles or none removed.
pub spec fn Level.is_within(self, other: Level) -> Bool {
  self == Level { ..other, floor: @floor } and every tile: Tile {
    if @floor.has(tile) { other.floor.has(tile) }
  }
}

// Returns the tiles that bear the piece's weight.
pub fn Level.support(self, pose: Pose) -> List<Tile> {
  claim every tile in result {
    @floor.has(tile) and any cube in @piece.cubes {
      @piece.place(cube, pose) == Cube { x: tile.x, y: tile.y, z: 0 }
    }
  }

  claim every cube in @piece.cubes {
    placed = @piece.place(cube, pose)
    tile = Tile { x: placed.x, y: placed.y }
    if placed.z == 0 and @floor.has(tile) { result.has(tile) }
  }

  var tiles = List<Tile>()
  for cube in @piece.cubes {
    placed = @piece.place(cube, pose)
    tile = Tile { x: placed.x, y: placed.y }
    if placed.z == 0 and @floor.has(tile) { tiles.push(tile) }
  }

  tiles
}

pub fn Level.stands(self, pose: Pose) -> Bool {
  claim result == balance.is_inside_hull(@piece.center(pose), @support(pose))

  balance.is_balanced(@piece.center(pose), @support(pose))
}

// Makes one move, and returns none if the piece falls. All play goes through here.
pub fn Level.step(self, pose: Pose, move: Move) -> Pose? {
  spec rolled = @piece.roll(pose, move)
  claim (result is not none) == balance.is_inside_hull(@piece.center(rolled), @support(rolled))
  claim if result is some(next) { next == rolled }

  next = @piece.roll(pose, move)
  if @stands(next) { next } else { none }
}

// Laying tiles never makes the piece fall.
pub proof fn still_stands(fewer: Level, more: Level, pose: Pose) {
  require fewer.is_within(more), fewer.stands(pose) returns _, fewer.stands(pose)
  claim more.stands(pose)

  prove every tile in fewer.support(pose) { more.support(pose).has(tile) }
}

// Which of its tiles are fixed makes no difference to how a floor bears the piece.
pub proof fn fixed_tiles_bear_alike(level: Level, other: Level, pose: Pose) {
  require level.is_within(other), other.is_within(level)
  claim every tile: Tile {
    level.support(pose).has(tile) == other.support(pose).has(tile)
  }

  claim level.stands(pose) == other.stands(pose)
}

pub fn Level.is_home(self, pose: Pose) -> Bool {
  // The marked cube is on the goal, with its marked face down.
  claim result
    == (pose.orientation.facing(@piece.mark.side) == :down
      and @piece.place(@piece.mark.cube, pose) == Cube { x: @goal.x, y: @goal.y, z: 0 })

  @piece.marked_square(pose) == @goal
}

// Whether these moves take the piece from a pose to the goal, without a fall. `returns` tells
// the prover that a move whose coordinates overflow isn't a way home.
pub spec fn Level.leads_home(self, pose: Pose, moves: [Move]) -> Bool {
  first = moves.first() else return @is_home(pose) returns _ and @is_home(pose)
  @step(pose, first) returns _
    and @step(pose, first) is some(next)
    and @leads_home(next, moves[1..])
}

pub spec fn Level.is_solved_by(self, moves: [Move]) -> Bool { @leads_home(@start, moves) }

pub spec fn Level.has_no_solution(self) -> Bool {
  every moves: List<Move> { not @is_solved_by(moves) }
}

// Where these moves leave the piece, or none if it falls.
pub spec fn Level.pose_after(self, moves: [Move]) -> Pose? {
  last = moves.last() else return @start
  pose = try @pose_after(moves[..moves.size - 1])
  if @step(pose, last) returns _ { @step(pose, last) } else { none }
}

// How a replay ends. `fell` holds the number of the move, from 1.
pub type Ending = home | fell(Int) | elsewhere

pub fn Level.replay(self, moves: [Move]) -> Ending {
  claim (result is :home) == @is_solved_by(moves)
  claim match result {
    :fell(number) => 1 <= number <= moves.size
      and @pose_after(moves[..number - 1]) is some(before)
      and @step(before, moves[number - 1]) is none
    else => @pose_after(moves) is not none
  }

  var pose = @start
  for at, move in moves {
    invariant @is_solved_by(moves) == @leads_home(pose, moves[at..])
    invariant @pose_after(moves[..at]) == pose

    pose = @step(pose, move) else return :fell(at + 1)
  }

  if @is_home(pose) { :home } else { :elsewhere }
}
