// Finds the cul-de-sacs of a level.
//
// Every roll can be rolled back, so no position is lost for good. A position is in a dead end if
// every route from the start through it to the goal has to pass some position twice.
import graph { Graph }
import ./level { Level }
import ./maze { Maze }
import ./ranking
import ./routes { Reason }

pub data DeadEnd {
  // Indexes in the maze, nearest first. So the route to the first ends with the wrong turn.
  positions: List<Int>,
  // How many moves it takes to back out from the farthest of them.
  depth: Int,
}

// They list just the positions that are on no real route.
pub spec fn are_all_of(found: [DeadEnd], level: Level, maze: Maze) -> Bool {
  every index, position in maze.positions {
    lists(found, index) == not routes.is_on_real_route(level, position.pose)
  }
}

pub spec fn lists(found: [DeadEnd], index: Int) -> Bool {
  any dead_end in found { dead_end.positions.has(index) }
}

// Returns the largest first. The level must have a solution.
pub fn find(level: Level, maze: Maze) -> List<DeadEnd> {
  require maze.has_home(level)
  proved require maze.is_of(level)
  claim are_all_of(result, level, maze)

  // Nothing is proved of the search itself. This check is what guarantees its answer.
  ranks = ranking.rank(level, maze)
  found = grouped(maze, ranks.map(rank => rank is none))
  if not routes.are_right(level, maze, reasons_for(maze, found, ranks)) {
    panic("the ranks and the doors show which positions are on a route")
  }

  found
}

fn grouped(maze: Maze, is_dead: [Bool]) -> List<DeadEnd> {
  within = Graph.filled_by(maze.positions.size, (edit links, from) => {
    if is_dead[from] {
      links.add_all(maze.positions[from].neighbors.filter(to => is_dead[to]))
    }
  })

  groups = within.connected_components().to_lists().filter(group => is_dead[group[0]])
  groups
    .map(group => dead_end(maze, group.sorted()))
    .sorted_by(found => (-found.positions.size, found.positions[0]))
}

fn dead_end(maze: Maze, take positions: List<Int>) -> DeadEnd {
  nearest = maze.positions[positions[0]]
  farthest = maze.positions[positions[positions.size - 1]]
  DeadEnd { positions, depth: farthest.distance - nearest.distance + 1 }
}

fn reasons_for(maze: Maze, found: [DeadEnd], ranks: [Int?]) -> List<Reason> {
  claim every index, reason in result { (reason is :behind(_)) == lists(found, index) }

  var doors: List<Int?> = List.filled(ranks.size, none)
  for at, dead_end in found {
    way_in = maze.positions[dead_end.positions[0]].arrival else panic("the start is on every route")
    for done, dead in dead_end.positions {
      invariant every index, door in doors {
        (door is not none) == (lists(found[..at], index) or dead_end.positions[..done].has(index))
      }

      doors[dead] = way_in.from
    }
  }

  List.filled_by(doors.size, index => {
    if doors[index] is some(door) { return :behind(door) }
    :on_route(ranks[index] else panic("what has no rank is in a dead end"))
  })
}
