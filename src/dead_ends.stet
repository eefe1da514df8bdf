// Finds the cul-de-sacs of a level.
//
// Every roll can be rolled back, so no position is lost for good. A position is in a dead end if
// every route from the start through it to the goal has to pass some position twice.
import graph { Graph }
import ./level { Level }
import ./maze { Maze }
import ./ranking

pub data DeadEnd {
  // Indexes in the maze, nearest first. So the route to the first ends with the wrong turn.
  positions: List<Int>,
  // How many moves it takes to back out from the farthest of them.
  depth: Int,
}

// Returns the largest first. The level must have a solution.
pub fn find(level: Level, maze: Maze) -> List<DeadEnd> {
  require maze.has_home(level)

  is_dead = ranking.rank(level, maze).map(rank => rank is none)
  within = Graph.filled_by(maze.positions.size, (edit links, from) => {
    if is_dead[from] {
      links.add_all(maze.positions[from].neighbors.filter(to => is_dead[to]))
    }
  })

  groups = within.connected_components().to_lists().filter(group => is_dead[group[0]])
  groups
    .map(group => dead_end(maze, group.sorted()))
    .sorted_by(found => (-found.positions.size, found.positions[0]))
}

fn dead_end(maze: Maze, take positions: List<Int>) -> DeadEnd {
  nearest = maze.positions[positions[0]]
  farthest = maze.positions[positions[positions.size - 1]]
  DeadEnd { positions, depth: farthest.distance - nearest.distance + 1 }
}
