part of routes

spec fn is_live(reasons: [Reason], index: Int) -> Bool {
  0 <= index < reasons.size and reasons[index] is :on_route(_)
}

spec fn rank_of(reasons: [Reason], index: Int) -> Int {
  claim -(1 << 63) <= result < 1 << 63

  if reasons.get(index) is some(:on_route(rank)) { rank } else { 0 }
}

spec fn is_home_at(level: Level, maze: Maze, index: Int) -> Bool {
  maze.positions.get(index) is some(position)
    and level.is_home(position.pose) returns _
    and level.is_home(position.pose)
}

spec fn is_link(maze: Maze, from: Int, to: Int) -> Bool {
  0 <= from < maze.positions.size
    and 0 <= to < maze.positions.size
    and maze.positions[from].neighbors.has(to)
}

spec fn is_climb(maze: Maze, reasons: [Reason], from: Int, to: Int) -> Bool {
  is_link(maze, from, to)
    and is_live(reasons, from)
    and is_live(reasons, to)
    and rank_of(reasons, from) < rank_of(reasons, to)
}

// The position itself, or else the door that it's behind.
spec fn anchor(reasons: [Reason], index: Int) -> Int {
  if reasons.get(index) is some(:behind(door)) { door } else { index }
}

spec fn respects_doors(reasons: [Reason], from: Int, to: Int) -> Bool {
  (is_live(reasons, from) and is_live(reasons, to)) or anchor(reasons, from) == anchor(reasons, to)
}

// What the check finds of one position.
spec fn holds(level: Level, maze: Maze, reasons: [Reason], index: Int) -> Bool {
  size = maze.positions.size
  (if is_live(reasons, index) {
    (index == 0 or any from in 0..size { is_climb(maze, reasons, from, index) })
      and (is_home_at(level, maze, index)
        or any to in 0..size { is_climb(maze, reasons, index, to) })
  } else {
    index != 0 and not is_home_at(level, maze, index)
  })
    and every to in 0..size {
      if is_link(maze, index, to) { respects_doors(reasons, index, to) }
    }
}

spec fn all_hold(level: Level, maze: Maze, reasons: [Reason]) -> Bool {
  reasons.size == maze.positions.size
    and every index in 0..reasons.size { holds(level, maze, reasons, index) }
}

// ## A ranked position is on a route

spec fn is_climbing(maze: Maze, reasons: [Reason], path: [Int]) -> Bool {
  path.size > 0
    and (every index in path { 0 <= index < maze.positions.size })
    and (every at in 1..path.size { is_link(maze, path[at - 1], path[at]) })
    and every later in 0..path.size {
      every earlier in 0..later {
        rank_of(reasons, path[earlier]) < rank_of(reasons, path[later])
      }
    }
}

// Lengthens a climbing path at its low end until that's the start, and then at its high end until
// that's home.
proof fn extends_to_route(level: Level, maze: Maze, reasons: [Reason], path: [Int], at: Int) {
  require maze.is_of(level), all_hold(level, maze, reasons), is_climbing(maze, reasons, path)
  require 0 <= at < path.size, is_live(reasons, path[0]), is_live(reasons, path[path.size - 1])
  claim is_on_real_route(level, maze.positions[path[at]].pose)
  decreases (1 << 64) + rank_of(reasons, path[0]) - rank_of(reasons, path[path.size - 1])

  first = path[0]
  last = path[path.size - 1]
  indexes = range_list(0, maze.positions.size)
  prove holds(level, maze, reasons, first) and holds(level, maze, reasons, last)
  if indexes.first_where(from => is_climb(maze, reasons, from, first)) is some(from) {
    climbs_from_lower(maze, reasons, path, from)
    extends_to_route(level, maze, reasons, [from] + path, at + 1)
  } else if indexes.first_where(to => is_climb(maze, reasons, last, to)) is some(to) {
    climbs_to_higher(maze, reasons, path, to)
    extends_to_route(level, maze, reasons, path + [to], at)
  } else {
    climb_is_real(level, maze, reasons, path, at)
  }
}

proof fn climbs_from_lower(maze: Maze, reasons: [Reason], path: [Int], from: Int) {
  require is_climbing(maze, reasons, path), is_climb(maze, reasons, from, path[0])
  claim is_climbing(maze, reasons, [from] + path)
}

proof fn climbs_to_higher(maze: Maze, reasons: [Reason], path: [Int], to: Int) {
  require is_climbing(maze, reasons, path), is_climb(maze, reasons, path[path.size - 1], to)
  claim is_climbing(maze, reasons, path + [to])
}

proof fn climb_is_real(level: Level, maze: Maze, reasons: [Reason], path: [Int], at: Int) {
  require maze.is_of(level), is_climbing(maze, reasons, path), 0 <= at < path.size
  require path[0] == 0, is_home_at(level, maze, path[path.size - 1])
  claim is_on_real_route(level, maze.positions[path[at]].pose)

  poses = path.map(index => maze.positions.get(index)?.pose else level.start)
  prove every i in 0..path.size { poses[i] == maze.positions[path[i]].pose }
  prove every i in 1..poses.size { is_next(level, poses[i - 1], poses[i]) }
  prove is_real(level, poses)
  passes_on_route(level, Route { poses }, at)
}

proof fn passes_on_route(level: Level, route: Route, at: Int) {
  require is_real(level, route.poses), 0 <= at < route.poses.size
  claim is_on_real_route(level, route.poses[at])

  turned = route.poses[at].orientation
  look.is_an_equivalence(level.piece, turned, turned, turned)
}

// ## A position behind a door is on none

// The position that a pose looks like, or -1.
spec fn index_of(level: Level, maze: Maze, pose: Pose) -> Int {
  opaque

  claim -1 <= result < maze.positions.size
  claim if result >= 0 {
    look.are_alike(level.piece, pose, maze.positions[result].pose)
  }

  claim if result < 0 {
    every position in maze.positions { not look.are_alike(level.piece, pose, position.pose) }
  }

  maze.positions.find_where(position => look.are_alike(level.piece, pose, position.pose)) else -1
}

proof fn has_one_index(level: Level, maze: Maze, pose: Pose, index: Int) {
  require maze.is_of(level), 0 <= index < maze.positions.size
  require look.are_alike(level.piece, pose, maze.positions[index].pose)
  claim index_of(level, maze, pose) == index

  found = maze.positions[index_of(level, maze, pose)].pose.orientation
  look.is_an_equivalence(
    level.piece,
    found,
    pose.orientation,
    maze.positions[index].pose.orientation,
  )
}

proof fn move_is_link(level: Level, maze: Maze, from: Pose, to: Pose) {
  require maze.is_of(level), index_of(level, maze, from) >= 0, is_next(level, from, to)
  claim is_link(maze, index_of(level, maze, from), index_of(level, maze, to))

  index = index_of(level, maze, from)
  has_every_move(level, maze, index, from, to)
  if maze.positions[index].neighbors.first_where(next => maze.looks_like(level, to, next))
      is some(next) {
    has_one_index(level, maze, to, next)
  }
}

proof fn route_is_path(level: Level, maze: Maze, poses: [Pose], size: Int) {
  require maze.is_of(level), is_real(level, poses), 1 <= size <= poses.size
  claim index_of(level, maze, poses[0]) == 0
  claim every at in 1..size {
    is_link(maze, index_of(level, maze, poses[at - 1]), index_of(level, maze, poses[at]))
  }

  decreases size

  if size == 1 {
    look.is_an_equivalence(
      level.piece,
      poses[0].orientation,
      level.start.orientation,
      maze.positions[0].pose.orientation,
    )

    // So the route begins at what looks like position 0, and like no other.
    has_one_index(level, maze, poses[0], 0)
  } else {
    route_is_path(level, maze, poses, size - 1)
    move_is_link(level, maze, poses[size - 2], poses[size - 1])
  }
}

// A path that starts and ends at ranked positions, and repeats none, never goes behind a door.
proof fn stays_on_route(reasons: [Reason], path: [Int], at: Int) {
  require path.all_distinct(index => index), 0 <= at < path.size
  require is_live(reasons, path[0]), is_live(reasons, path[path.size - 1])
  require every i in 1..path.size { respects_doors(reasons, path[i - 1], path[i]) }
  claim is_live(reasons, path[at])
  decreases at

  if at > 0 {
    stays_on_route(reasons, path, at - 1)

    // The position before would be this one's door, and the path would pass it again.
    if not is_live(reasons, path[at]) { returns_to_door(reasons, path, at) }
  }
}

proof fn returns_to_door(reasons: [Reason], path: [Int], at: Int) {
  require 0 <= at < path.size, is_live(reasons, path[path.size - 1])
  require every i in 1..path.size { respects_doors(reasons, path[i - 1], path[i]) }
  claim any later in at..path.size { path[later] == anchor(reasons, path[at]) }
  decreases path.size - at

  if not is_live(reasons, path[at]) { returns_to_door(reasons, path, at + 1) }
}

proof fn route_is_ranked(level: Level, maze: Maze, reasons: [Reason], poses: [Pose], index: Int) {
  require maze.is_of(level),
    all_hold(level, maze, reasons),
    is_real(level, poses),
    0 <= index < reasons.size
  require passes(level, poses, maze.positions[index].pose)
  claim is_live(reasons, index)

  path = poses.map(pose => index_of(level, maze, pose))
  last = poses.size - 1
  route_is_path(level, maze, poses, poses.size)
  prove every i in 1..path.size { is_link(maze, path[i - 1], path[i]) }
  prove every i in 0..path.size {
    every j in 0..i { path[i] != path[j] }
  } by {
    shared = maze.positions[path[i]].pose.orientation
    look.is_an_equivalence(level.piece, poses[i].orientation, shared, shared)
    look.is_an_equivalence(level.piece, poses[j].orientation, shared, poses[i].orientation)
  }

  look.arrive_alike(level, poses[last], maze.positions[path[last]].pose)

  if poses.find_where(pose => maze.looks_like(level, pose, index)) is some(at) {
    has_one_index(level, maze, poses[at], index)
    stays_on_route(reasons, path, at)
  }
}

proof fn reasons_decide(level: Level, maze: Maze, reasons: [Reason]) {
  require maze.is_of(level), all_hold(level, maze, reasons)
  claim every index in 0..reasons.size {
    is_live(reasons, index) == is_on_real_route(level, maze.positions[index].pose)
  } by {
    if is_live(reasons, index) {
      extends_to_route(level, maze, reasons, [index], 0)
    } else {
      prove every route: Route {
        if is_real(level, route.poses) and passes(level, route.poses, maze.positions[index].pose) {
          is_live(reasons, index)
        }
      } by {
        route_is_ranked(level, maze, reasons, route.poses, index)
      }
    }
  }
}
