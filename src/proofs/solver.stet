part of solver

// Each visit but the start's is one legal move on from a visit that's one shallower.
spec fn is_tree(level: Level, visits: Map<Pose, Visit>) -> Bool {
  visits.has(level.start) and visits[level.start].depth == 0 and every pose, visit in visits {
    pose == level.start
      or (visits.has(visit.from)
        and visits[visit.from].depth + 1 == visit.depth
        and level.step(visit.from, visit.move) returns _
        and level.step(visit.from, visit.move) == pose)
  }
}

spec fn is_layer(visits: Map<Pose, Visit>, layer: [Pose], depth: Int) -> Bool {
  (every pose in layer { visits.has(pose) and visits[pose].depth == depth })
    and every pose, visit in visits {
      if visit.depth == depth { layer.has(pose) }
    }
}

// The only change is new visits, at this depth.
spec fn has_grown(before: Map<Pose, Visit>, after: Map<Pose, Visit>, depth: Int) -> Bool {
  (every pose, visit in before { after.get(pose) == visit })
    and every pose, visit in after { before.has(pose) or visit.depth == depth }
}

spec fn is_tried(
  level: Level,
  visits: Map<Pose, Visit>,
  from: Pose,
  move: Move,
  depth: Int,
) -> Bool {
  if level.step(from, move) returns some(pose) {
    visits.has(pose) and visits[pose].depth <= depth + 1
  }
}

spec fn is_expanded(level: Level, visits: Map<Pose, Visit>, from: Pose, depth: Int) -> Bool {
  is_tried(level, visits, from, :north, depth)
    and is_tried(level, visits, from, :south, depth)
    and is_tried(level, visits, from, :east, depth)
    and is_tried(level, visits, from, :west, depth)
}

// No pose that's shallower than `depth` is home, and every move from one has been tried.
spec fn is_searched(level: Level, visits: Map<Pose, Visit>, depth: Int) -> Bool {
  every pose, visit in visits {
    if visit.depth < depth {
      level.is_home(pose) returns _
        and not level.is_home(pose)
        and is_expanded(level, visits, pose, visit.depth)
    }
  }
}

spec fn has_arrived(level: Level, found: Search) -> Bool {
  is_tree(level, found.visits)
    and found.visits.get(found.home) is some(last)
    and level.is_home(found.home) returns _
    and level.is_home(found.home)
    and is_searched(level, found.visits, last.depth)
    and every _, visit in found.visits { visit.depth <= last.depth }
}

proof fn stays_expanded(
  level: Level,
  before: Map<Pose, Visit>,
  after: Map<Pose, Visit>,
  depth: Int,
) {
  require has_grown(before, after, depth + 1), is_searched(level, before, depth)
  claim is_searched(level, after, depth)
}

proof fn searched_one_deeper(
  level: Level,
  before: Map<Pose, Visit>,
  after: Map<Pose, Visit>,
  layer: [Pose],
  depth: Int,
) {
  require has_grown(before, after, depth + 1), is_layer(before, layer, depth)
  require is_searched(level, after, depth)
  require every pose in layer { level.is_home(pose) returns _ and not level.is_home(pose) }
  require every pose in layer { is_expanded(level, after, pose, depth) }
  claim is_searched(level, after, depth + 1)
}

// A move goes at most one layer deeper, so a way home has to climb through all the searched ones.
proof fn way_home_is_long(
  level: Level,
  visits: Map<Pose, Visit>,
  depth: Int,
  pose: Pose,
  moves: [Move],
) {
  require is_searched(level, visits, depth), visits.has(pose), level.leads_home(pose, moves)
  claim visits[pose].depth + moves.size >= depth
  claim any _, visit in visits { visit.depth >= depth }

  if visits[pose].depth < depth
      and moves.first() is some(move)
      and level.step(pose, move) returns _
      and level.step(pose, move) is some(next) {
    way_home_is_long(level, visits, depth, next, moves[1..])
  }
}

proof fn no_shorter_solution(level: Level, visits: Map<Pose, Visit>, depth: Int) {
  require is_tree(level, visits), is_searched(level, visits, depth)
  claim every moves: List<Move> {
    if level.is_solved_by(moves) { moves.size >= depth }
  } by {
    way_home_is_long(level, visits, depth, level.start, moves)
  }
}

proof fn no_solution(level: Level, visits: Map<Pose, Visit>, depth: Int) {
  require is_tree(level, visits), is_searched(level, visits, depth)
  claim every moves: List<Move> {
    if level.is_solved_by(moves) {
      any _, visit in visits { visit.depth >= depth }
    }
  } by {
    way_home_is_long(level, visits, depth, level.start, moves)
  }
}

proof fn sorted_into_layers(level: Level, found: Search, by_depth: [List<Pose>]) {
  require has_arrived(level, found), by_depth.size == found.visits[found.home].depth + 1
  require by_depth.size > 0
  require every depth, layer in by_depth { is_layer(found.visits, layer, depth) }
  claim are_layers(level, by_depth)

  last = by_depth.size - 1
  no_shorter_solution(level, found.visits, last)
  prove every depth in 1..by_depth.size {
    leads_into(level, by_depth[depth - 1], by_depth[depth], by_depth.size - 1 - depth)
  } by {
    no_layer_is_skipped(level, found.visits, last, by_depth[depth - 1], by_depth[depth], depth)
  }
}

proof fn no_layer_is_skipped(
  level: Level,
  visits: Map<Pose, Visit>,
  last: Int,
  layer: [Pose],
  next: [Pose],
  depth: Int,
) {
  require is_searched(level, visits, last), depth <= last
  require is_layer(visits, layer, depth - 1), is_layer(visits, next, depth)
  claim leads_into(level, layer, next, last - depth)

  prove every from in layer {
    every move: Move { is_tried(level, visits, from, move, depth - 1) }
  }

  prove every pose, visit in visits {
    every rest: List<Move> {
      if level.leads_home(pose, rest) { visit.depth + rest.size >= last }
    }
  } by {
    way_home_is_long(level, visits, last, pose, rest)
  }
}
