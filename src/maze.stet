// Every position that the piece can reach, and the moves between them.
import ./level { Level }
import ./look
import ./space { Move, Pose, Tile }

// The last move of a shortest route to a position. `from` is an index in Maze.positions.
pub data Arrival { from: Int, move: Move }

pub data Position {
  pose: Pose,
  distance: Int,
  arrival: Arrival?,          // none for the start
  neighbors: List<Int> = [],  // empty at the goal, where play stops
}

// The start comes first, and the rest are in order of their distance from it.
pub type Maze { pub readonly positions: List<Position> }

pub fn explore(level: Level) -> Maze {
  twins = look.twins(level.piece)
  start = Pose { ..level.start, orientation: twins[level.start.orientation] }
  var positions: List<Position> = [Position { pose: start, distance: 0, arrival: none }]
  var indexes = Map.of_pairs([(start, 0)]), from = 0
  while from < positions.size {
    if not level.is_home(positions[from].pose) {
      for move in Move.all {
        rolled = level.step(positions[from].pose, move) else continue
        pose = Pose { ..rolled, orientation: twins[rolled.orientation] }
        to = indexes.get_or_insert(pose, positions.size)
        if to == positions.size {
          distance = positions[from].distance + 1
          positions.push(Position { pose, distance, arrival: Arrival { from, move } })
        }

        positions[from].neighbors.push(to)
      }
    }

    from += 1
  }

  Maze { positions }
}

pub fn Maze.has_home(self, level: Level) -> Bool {
  @positions.any(position => level.is_home(position.pose))
}

// Returns the moves of a shortest route from the start to a position.
pub fn Maze.route_to(self, index: Int) -> List<Move> {
  var backward = List<Move>(), at = index
  while @positions[at].arrival is some(arrival) {
    backward.push(arrival.move)
    at = arrival.from
  }

  backward.reversed()
}

// Returns the tiles that the marked face can land on.
pub fn Maze.landings(self, level: Level) -> Set<Tile> {
  squares = @positions.filter_map(position => level.piece.marked_square(position.pose))
  Set.of(squares.filter(square => level.floor.has(square)))
}
