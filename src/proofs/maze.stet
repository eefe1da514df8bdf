part of maze

// The index leads to each position, whose orientation is the first of its look.
spec fn is_indexed(
  twins: Map<Orientation, Orientation>,
  positions: [Position],
  indexes: Map<Pose, Int>,
) -> Bool {
  (every index, position in positions { indexes.get(position.pose) == index })
    and every pose, index in indexes {
      0 <= index < positions.size
        and positions[index].pose == pose
        and is_first(twins, pose.orientation)
    }
}

spec fn is_first(twins: Map<Orientation, Orientation>, orientation: Orientation) -> Bool {
  any _, first in twins { first == orientation }
}

proof fn firsts_differ(
  piece: Piece,
  twins: Map<Orientation, Orientation>,
  a: Orientation,
  b: Orientation,
) {
  require look.sorts_by_look(piece, twins),
    is_first(twins, a),
    is_first(twins, b),
    look.are_twins(piece, a, b)
  claim a == b

  if twins.entry_list().first_where(entry => entry.value == a) is some(like_a)
      and twins.entry_list().first_where(entry => entry.value == b) is some(like_b) {
    look.is_an_equivalence(piece, like_a.key, a, b)
    look.is_an_equivalence(piece, like_b.key, b, a)
    look.is_an_equivalence(piece, like_a.key, b, like_b.key)
  }
}

proof fn one_of_each_look(
  level: Level,
  twins: Map<Orientation, Orientation>,
  positions: [Position],
  indexes: Map<Pose, Int>,
) {
  require look.sorts_by_look(level.piece, twins), is_indexed(twins, positions, indexes)
  claim are_different(level, positions)

  prove every i in 0..positions.size {
    every j in 0..positions.size {
      if look.are_alike(level.piece, positions[i].pose, positions[j].pose) { i == j }
    }
  } by {
    firsts_differ(level.piece, twins, positions[i].pose.orientation, positions[j].pose.orientation)
  }
}

// Wherever some moves take the piece, it looks like a position of the maze.
proof fn stays_in_maze(level: Level, maze: Maze, index: Int, pose: Pose, moves: [Move]) {
  require maze.is_of(level), maze.looks_like(level, pose, index), level.leads_home(pose, moves)
  claim any position in maze.positions { level.is_home(position.pose) }
  decreases moves.size

  here = maze.positions[index]
  prove is_linked(level, maze.positions, here)
  if level.is_home(here.pose) { return }
  move = moves.first() else {
    look.arrive_alike(level, pose, here.pose)
    return
  }

  if level.step(pose, move) is some(next) {
    look.is_an_equivalence(level.piece, next.orientation, next.orientation, next.orientation)
    follows_move(level, maze, index, pose, move, next)
    if here.neighbors.first_where(to => maze.looks_like(level, next, to)) is some(to) {
      stays_in_maze(level, maze, to, next, moves[1..])
    }
  }
}

proof fn no_way_home(level: Level, maze: Maze) {
  require maze.is_of(level)
  claim every moves: List<Move> {
    if level.is_solved_by(moves) {
      any position in maze.positions { level.is_home(position.pose) }
    }
  } by {
    stays_in_maze(level, maze, 0, level.start, moves)
  }
}

// The maze has each move of real play, though it may hold the piece in a look-alike orientation.
pub proof fn has_every_move(level: Level, maze: Maze, index: Int, from: Pose, to: Pose) {
  require maze.is_of(level), maze.looks_like(level, from, index), is_next(level, from, to)
  claim any next in maze.positions[index].neighbors { maze.looks_like(level, to, next) }

  prove is_linked(level, maze.positions, maze.positions[index])

  if Move.all.first_where(move => is_played(level, from, move, to)) is some(move) {
    look.arrive_alike(level, from, maze.positions[index].pose)
    if level.step(from, move) is some(next) {
      look.is_an_equivalence(level.piece, next.orientation, to.orientation, to.orientation)
      follows_move(level, maze, index, from, move, to)
    }
  }
}

proof fn follows_move(level: Level, maze: Maze, index: Int, from: Pose, move: Move, to: Pose) {
  require maze.is_of(level), maze.looks_like(level, from, index)
  require level.is_home(maze.positions[index].pose) returns _,
    not level.is_home(maze.positions[index].pose)
  require level.step(from, move) returns _
  require level.step(from, move) is some(next) and look.are_alike(level.piece, to, next)
  claim any next in maze.positions[index].neighbors { maze.looks_like(level, to, next) }

  here = maze.positions[index]
  prove is_linked(level, maze.positions, here)
  prove is_followed(level, maze.positions, here.pose, move, here.neighbors)
  look.step_alike(level, from, here.pose, move)
  if level.step(from, move) is some(next)
      and level.step(here.pose, move) is some(like_next)
      and here.neighbors.first_where(other => maze.looks_like(level, like_next, other))
        is some(other) {
    there = maze.positions[other].pose.orientation
    look.is_an_equivalence(level.piece, next.orientation, like_next.orientation, there)
    look.is_an_equivalence(level.piece, to.orientation, next.orientation, there)
  }
}
