// Works out which tiles lead nowhere, for the map of dead ends.
import ./dead_ends { DeadEnd }
import ./level { Level }
import ./maze { Maze }
import ./space { Tile }

// Gives x to each tile that bears the piece only in dead ends, and - to each that never bears it.
pub fn find(level: Level, maze: Maze, found: [DeadEnd]) -> Map<Tile, u8> {
  claim every tile: Tile {
    result.get(tile) == idle_letter(level, maze, found, tile, maze.positions.size)
  }

  dead = Set.of(found.flat_map(dead_end => dead_end.positions))
  prove every index: Int { dead.has(index) == dead_ends.lists(found, index) }
  var letters = Map.of(level.floor.tiles(), tile => (tile, u8('-')))
  for index, position in maze.positions {
    invariant every tile: Tile {
      letters.get(tile) == idle_letter(level, maze, found, tile, index)
    }

    support = level.support(position.pose)
    for at, tile in support {
      invariant every other: Tile {
        letters.get(other) == idle_letter(
          level,
          maze,
          found,
          other,
          if support[..at].has(other) { index + 1 } else { index },
        )
      }

      if not dead.has(index) {
        _ = letters.swap_remove(tile)
      } else if letters.has(tile) {
        letters[tile] = 'x'
      }
    }
  }

  letters
}

// How the map marks a square, going by the first `count` positions.
spec fn idle_letter(level: Level, maze: Maze, found: [DeadEnd], tile: Tile, count: Int) -> u8? {
  if not level.floor.has(tile) { return none }
  if every index in 0..count { not bears(level, maze, tile, index) } { return '-' }
  if every index in 0..count {
    not bears(level, maze, tile, index) or dead_ends.lists(found, index)
  } {
    return 'x'
  }

  none
}

spec fn bears(level: Level, maze: Maze, tile: Tile, index: Int) -> Bool {
  maze.positions.get(index) is some(position)
    and level.support(position.pose) returns _
    and level.support(position.pose).has(tile)
}
