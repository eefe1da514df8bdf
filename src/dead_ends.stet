// Finds the cul-de-sacs of a level.
//
// Every roll can be rolled back, so no position is lost for good. A position is in a dead end if
// every route from the start through it to the goal has to pass some position twice.
import graph { Graph }
import ./level { Level }
import ./maze { Maze }

pub data DeadEnd {
  // Indexes in the maze, nearest first. So the route to the first ends with the wrong turn.
  positions: List<Int>,
  // How many moves it takes to back out from the farthest of them.
  depth: Int,
}

// Returns the largest first. The level must have a solution.
pub fn find(level: Level, maze: Maze) -> List<DeadEnd> {
  require maze.has_home(level)

  is_dead = mark_dead(level, maze)
  within = Graph.filled_by(maze.positions.size, (edit links, from) => {
    if is_dead[from] {
      links.add_all(maze.positions[from].neighbors.filter(to => is_dead[to]))
    }
  })

  groups = within.connected_components().to_lists().filter(group => is_dead[group[0]])
  groups
    .map(group => dead_end(maze, group.sorted()))
    .sorted_by(found => (-found.positions.size, found.positions[0]))
}

fn dead_end(maze: Maze, take positions: List<Int>) -> DeadEnd {
  nearest = maze.positions[positions[0]]
  farthest = maze.positions[positions[positions.size - 1]]
  DeadEnd { positions, depth: farthest.distance - nearest.distance + 1 }
}

// A position is on a real route if it has a way to the start and a way to the goal that share no
// position. By Menger's theorem, that's when no single position cuts it off from both. So give the
// start and the goal a common root, and see which positions nothing but the root dominates.
fn mark_dead(level: Level, maze: Maze) -> List<Bool> {
  is_home = maze.positions.map(position => level.is_home(position.pose))

  // The piece may be home in several poses, but a route ends at the first, so one node stands for
  // all.
  goal = maze.positions.size
  root = goal + 1
  var links = Graph.of(maze.positions, (edit out, position) => out.add_all(position.neighbors))
  for index, position in maze.positions {
    if position.neighbors.any(to => is_home[to]) { links.add(index) }
  }

  links.end_node()
  links.add_all([0, goal])
  links.end_node()

  dominators = links.dominators(root)
  List.filled_by(
    goal,
    index => not is_home[index] and dominators.immediate_dominator(index) != root,
  )
}
