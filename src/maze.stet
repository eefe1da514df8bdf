// Every position that the piece can reach, and the moves between them.
import graph
import ./level { Level }
import ./piece { Piece }
import ./space { Cube, Move, Orientation, Pose, Side, Tile }

// The last move of a shortest route to a position. `from` is an index in Maze.positions.
pub data Arrival { from: Int, move: Move }

pub data Position {
  pose: Pose,
  distance: Int,
  arrival: Arrival?,          // none for the start
  neighbors: List<Int> = [],  // empty at the goal, where play stops
}

// The start comes first, and the rest are in order of their distance from it.
pub type Maze { pub readonly positions: List<Position> }

pub fn explore(level: Level) -> Maze {
  twins = look_alikes(level.piece)
  start = Pose { ..level.start, orientation: twins[level.start.orientation] }
  var positions: List<Position> = [Position { pose: start, distance: 0, arrival: none }]
  var indexes = Map.of_pairs([(start, 0)]), from = 0
  while from < positions.size {
    if not level.is_home(positions[from].pose) {
      for move in Move.all {
        rolled = level.step(positions[from].pose, move) else continue
        pose = Pose { ..rolled, orientation: twins[rolled.orientation] }
        to = indexes.get_or_insert(pose, positions.size)
        if to == positions.size {
          distance = positions[from].distance + 1
          positions.push(Position { pose, distance, arrival: Arrival { from, move } })
        }

        positions[from].neighbors.push(to)
      }
    }

    from += 1
  }

  Maze { positions }
}

// A symmetrical piece looks the same in several orientations, which are one position to a player.
// This maps each orientation to the first of those that look like it.
fn look_alikes(piece: Piece) -> Map<Orientation, Orientation> {
  var first_with_look = Map<(List<(Int, Int, Int)>, Cube, Side), Orientation>()
  var twins = Map<Orientation, Orientation>()
  for orientation in graph.reachable(
    [Orientation.as_drawn()],
    o => Move.all.map(m => o.tipped(m)),
  ) {
    pose = Pose { x: 0, y: 0, orientation }
    cubes = piece.cubes.map(cube => piece.place(cube, pose)).map(cube => (cube.x, cube.y, cube.z))
    look = (cubes.sorted(), piece.place(piece.mark.cube, pose), orientation.facing(piece.mark.side))
    twins[orientation] = first_with_look.get_or_insert(look, orientation)
  }

  twins
}

pub fn Maze.has_home(self, level: Level) -> Bool {
  @positions.any(position => level.is_home(position.pose))
}

// Returns the moves of a shortest route from the start to a position.
pub fn Maze.route_to(self, index: Int) -> List<Move> {
  var backward = List<Move>(), at = index
  while @positions[at].arrival is some(arrival) {
    backward.push(arrival.move)
    at = arrival.from
  }

  backward.reversed()
}

// Returns the tiles that the marked face can land on.
pub fn Maze.landings(self, level: Level) -> Set<Tile> {
  squares = @positions.filter_map(position => level.piece.marked_square(position.pose))
  Set.of(squares.filter(square => level.floor.has(square)))
}
