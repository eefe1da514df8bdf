// What a real route is, and a check of which positions are on one.
part proofs/routes

import ./level { Level }
import ./look
import ./maze { Maze, has_every_move, is_next }
import ./space { Pose }

pub spec data Route { poses: List<Pose> }

// It's played from the start until the piece is home, and passes no position twice.
pub spec fn is_real(level: Level, poses: [Pose]) -> Bool {
  poses.size > 0
    and look.are_alike(level.piece, level.start, poses[0])
    and (every at in 1..poses.size { is_next(level, poses[at - 1], poses[at]) })
    and level.is_home(poses[poses.size - 1]) returns _
    and level.is_home(poses[poses.size - 1])
    and every later in 0..poses.size {
      every earlier in 0..later {
        not look.are_alike(level.piece, poses[earlier], poses[later])
      }
    }
}

pub spec fn is_on_real_route(level: Level, pose: Pose) -> Bool {
  opaque

  any route: Route {
    is_real(level, route.poses) and passes(level, route.poses, pose)
  }
}

pub spec fn passes(level: Level, poses: [Pose], pose: Pose) -> Bool {
  any passed in poses { look.are_alike(level.piece, passed, pose) }
}

// Why a position is on a real route, or why it isn't. A door is an index in the maze.
pub type Reason = on_route(rank: Int) | behind(door: Int)

// Checks a reason for each position, in linear time.
pub fn are_right(level: Level, maze: Maze, reasons: [Reason]) -> Bool {
  claim if maze.is_of(level) and result {
    reasons.size == maze.positions.size and every index, reason in reasons {
      (reason is :on_route(_)) == is_on_real_route(level, maze.positions[index].pose)
    }
  } by {
    reasons_decide(level, maze, reasons)
  }

  if reasons.size != maze.positions.size { return false }
  for index, position in maze.positions {
    invariant every done in 0..index { holds(level, maze, reasons, done) }

    is_home = level.is_home(position.pose)
    if reasons[index] is :on_route(_) {
      // A route comes up to it from the start, and goes on up to the goal.
      is_entered = index == 0
        or (position.arrival is some(arrival) and climbs(maze, reasons, arrival.from, index))
        or position.neighbors.any(from => climbs(maze, reasons, from, index))
      is_left = is_home or position.neighbors.any(to => climbs(maze, reasons, index, to))
      if not is_entered or not is_left { return false }
    } else if index == 0 or is_home {
      return false
    }

    if not position.neighbors.all(to => keeps_to_doors(reasons, index, to)) { return false }
  }

  true
}

// Whether there's a move between these positions, to a higher rank.
fn climbs(maze: Maze, reasons: [Reason], from: Int, to: Int) -> Bool {
  reasons.get(from) is some(:on_route(lower))
    and reasons.get(to) is some(:on_route(higher))
    and lower < higher
    and maze.positions.get(from) is some(position)
    and position.neighbors.has(to)
}

// The only way into a dead end or out of it is its door, so a route would pass that twice.
fn keeps_to_doors(reasons: [Reason], from: Int, to: Int) -> Bool {
  match (reasons.get(from), reasons.get(to)) {
    (some(:behind(door)), some(:behind(other))) => door == other
    (some(:behind(door)), _) => door == to
    (_, some(:behind(door))) => door == from
    else => true
  }
}
