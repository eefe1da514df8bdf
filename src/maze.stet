// Every position that the piece can reach, and the moves between them.
part proofs/maze

import ./level { Level }
import ./look
import ./piece { Piece }
import ./space { Move, Orientation, Pose, Tile }

// The last move of a shortest route to a position. `from` is an index in Maze.positions.
pub data Arrival { from: Int, move: Move }

pub data Position {
  pose: Pose,
  distance: Int,
  arrival: Arrival?,          // none for the start
  neighbors: List<Int> = [],  // empty at the goal, where play stops
}

// The start comes first, and the rest are in order of their distance from it.
pub type Maze { pub readonly positions: List<Position> }

// The positions are just those that play can reach, each once, and the neighbors are just the
// moves.
pub spec fn Maze.is_of(self, level: Level) -> Bool {
  @positions.size > 0
    and look.are_alike(level.piece, level.start, @positions[0].pose)
    and are_different(level, @positions)
    and are_reached(level, @positions)
    and every position in @positions { is_linked(level, @positions, position) }
}

pub spec fn are_different(level: Level, positions: [Position]) -> Bool {
  every i in 0..positions.size {
    every j in 0..positions.size {
      i == j or not look.are_alike(level.piece, positions[i].pose, positions[j].pose)
    }
  }
}

pub spec fn are_reached(level: Level, positions: [Position]) -> Bool {
  every index in 1..positions.size {
    positions[index].arrival is some(arrival)
      and 0 <= arrival.from < index
      and is_played(level, positions[arrival.from].pose, arrival.move, positions[index].pose)
  }
}

pub spec fn is_linked(level: Level, positions: [Position], position: Position) -> Bool {
  level.is_home(position.pose) returns _
    and (every to in position.neighbors {
      0 <= to < positions.size and is_next(level, position.pose, positions[to].pose)
    })
    and (level.is_home(position.pose) or every move: Move {
      is_followed(level, positions, position.pose, move, position.neighbors)
    })
}

// The move either falls, or leads to one of the neighbors.
pub spec fn is_followed(
  level: Level,
  positions: [Position],
  from: Pose,
  move: Move,
  neighbors: [Int],
) -> Bool {
  level.step(from, move) returns _
    and (level.step(from, move) is none or any to in neighbors {
      0 <= to < positions.size and is_played(level, from, move, positions[to].pose)
    })
}

// Play goes on from one pose, and the move takes it to what looks like the other.
pub spec fn is_played(level: Level, from: Pose, move: Move, to: Pose) -> Bool {
  opaque

  level.is_home(from) returns _
    and not level.is_home(from)
    and level.step(from, move) returns _
    and level.step(from, move) is some(next)
    and look.are_alike(level.piece, next, to)
}

pub spec fn is_next(level: Level, from: Pose, to: Pose) -> Bool {
  any move: Move { is_played(level, from, move, to) }
}

pub spec fn Maze.looks_like(self, level: Level, pose: Pose, index: Int) -> Bool {
  @positions.get(index) is some(position) and look.are_alike(level.piece, pose, position.pose)
}

pub fn explore(level: Level) -> Maze {
  claim result.is_of(level)

  twins = look.twins(level.piece)
  start = Pose { ..level.start, orientation: twins[level.start.orientation] }
  var positions: List<Position> = [Position { pose: start, distance: 0, arrival: none }]
  var indexes = Map<Pose, Int>(), from = 0
  indexes[start] = 0
  while from < positions.size {
    // The positions before `from` have their neighbors, and the rest are waiting for theirs.
    invariant is_indexed(twins, positions, indexes) and are_reached(level, positions)
    invariant every done in 0..from { is_linked(level, positions, positions[done]) }

    neighbors = expand(level, twins, edit positions, edit indexes, from)
    positions[from].neighbors = neighbors
    from += 1
  }

  proof one_of_each_look(level, twins, positions, indexes)
  Maze { positions }
}

// Returns the neighbors of a position, and adds those that are new to the list.
fn expand(
  level: Level,
  twins: Map<Orientation, Orientation>,
  edit positions: List<Position>,
  edit indexes: Map<Pose, Int>,
  from: Int,
) -> List<Int> {
  proved require 0 <= from < positions.size and look.sorts_by_look(level.piece, twins)
  proved require is_indexed(twins, positions, indexes) and are_reached(level, positions)
  claim is_indexed(twins, positions, indexes) and are_reached(level, positions)
  claim (old positions).is_prefix_of(positions)
  claim is_linked(level, positions, Position { ..positions[from], neighbors: result })

  here = positions[from].pose
  var neighbors = List<Int>()
  if level.is_home(here) { return neighbors }
  for tried, move in Move.all {
    invariant is_indexed(twins, positions, indexes) and are_reached(level, positions)
    invariant every to in neighbors {
      0 <= to < positions.size and is_next(level, here, positions[to].pose)
    }

    invariant every done in Move.all[..tried] {
      is_followed(level, positions, here, done, neighbors)
    }

    rolled = level.step(here, move) else continue
    pose = Pose { ..rolled, orientation: twins[rolled.orientation] }
    prove is_played(level, here, move, pose)
    to = indexes.get_or_insert(pose, positions.size)
    if to == positions.size {
      distance = positions[from].distance + 1
      positions.push(Position { pose, distance, arrival: Arrival { from, move } })
    }

    prove positions[to].pose == pose
    neighbors.push(to)
  }

  neighbors
}

pub fn Maze.has_home(self, level: Level) -> Bool {
  claim result == any position in @positions { level.is_home(position.pose) }
  claim if @is_of(level) and not result { level.has_no_solution() } by { no_way_home(level, self) }

  @positions.any(position => level.is_home(position.pose))
}

// Returns the moves of a shortest route from the start to a position.
pub fn Maze.route_to(self, index: Int) -> List<Move> {
  var backward = List<Move>(), at = index
  while @positions[at].arrival is some(arrival) {
    backward.push(arrival.move)
    at = arrival.from
  }

  backward.reversed()
}

// Returns the tiles that the marked face can land on.
pub fn Maze.landings(self, level: Level) -> Set<Tile> {
  squares = @positions.filter_map(position => level.piece.marked_square(position.pose))
  Set.of(squares.filter(square => level.floor.has(square)))
}
