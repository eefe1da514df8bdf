// Finds the positions that are on a real route, and ranks them in a way that shows it.
//
// Each of them has a neighbor of a lower rank, unless it's the start, and one of a higher rank,
// unless it's home. So some route climbs through it from the start to the goal, and passes nothing
// twice. This is Tarjan's st-numbering.
import ./level { Level }
import ./maze { Maze }

// A position in a depth-first search. Visits are numbered in the order that they begin.
data Visit {
  position: Int,
  parent: Int,
  earliest: Int,  // the first visit that's one move from this one, or from one below it
  size: Int = 1,  // of the subtree
  tried: Int = 0,
}

// The piece may be home in several poses, but a route ends at the first, so one visit stands for
// all. It's the root, and the start is its only child.
const goal = 0
const start = 1

// The ranks that are left for a visit and the rest of its subtree.
data Span { low: Int, high: Int, is_last_child_higher: Bool = false }

// Returns each position's rank, or none if it's in a dead end. The level must have a solution.
pub fn rank(level: Level, maze: Maze) -> List<Int?> {
  is_home = maze.positions.map(position => level.is_home(position.pose))
  top = maze.positions.size
  var ranks: List<Int?> = is_home.map(home => if home { top } else { none })
  if is_home[0] { return ranks }

  visits = search(maze, is_home)
  spans = share_ranks(visits)
  for number in start..visits.size { ranks[visits[number].position] = spans[number]?.low }
  ranks
}

fn search(maze: Maze, is_home: [Bool]) -> List<Visit> {
  var numbers: List<Int?> = is_home.map(home => if home { goal } else { none })
  var visits = List.filled(2, Visit { position: 0, parent: goal, earliest: start }), here = start
  numbers[0] = start
  while here != goal {
    visit = visits[here]
    to = maze.positions[visit.position].neighbors.get(visit.tried) else {
      here = visit.parent
      visits[here].earliest = min(visits[here].earliest, visit.earliest)
      visits[here].size += visit.size
      continue
    }

    visits[here].tried += 1
    if numbers[to] is some(number) {
      visits[here].earliest = min(visit.earliest, number)
    } else {
      numbers[to] = visits.size
      visits.push(Visit { position: to, parent: here, earliest: visits.size })
      here = visits.size - 1
    }
  }

  visits
}

// A subtree is on a route if it has a way out past its parent. It's then ranked between its parent
// and where that way leads.
fn share_ranks(visits: [Visit]) -> List<Span?> {
  var spans: List<Span?> = List.filled(visits.size, none)
  spans[goal] = Span { low: visits[start].size, high: visits[start].size + 1 }
  spans[start] = Span { low: 0, high: visits[start].size }
  for number in start + 1..visits.size {
    visit = visits[number]
    if visit.earliest >= visit.parent { continue }
    way_out = spans[visit.earliest] else continue
    is_higher = not way_out.is_last_child_higher
    edit parent = spans[visit.parent] else continue
    low = if is_higher { parent.high - visit.size } else { parent.low }
    if is_higher { parent.high -= visit.size } else { parent.low += visit.size }
    parent.is_last_child_higher = is_higher
    spans[number] = Span { low, high: low + visit.size }
  }

  spans
}
