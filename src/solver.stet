// Finds a shortest solution by a breadth-first search, one layer of poses at a time.
part proofs/solver

import ./level { Level }
import ./space { Move, Pose }

// How a pose was first reached. For the start, whose depth is 0, the rest means nothing.
data Visit { depth: Int, from: Pose, move: Move }

// The poses that were visited, up to the first layer in which one is home.
data Search { visits: Map<Pose, Visit>, home: Pose }

pub fn shortest_solution(level: Level) -> List<Move>? {
  claim if result is some(moves) { is_shortest(level, moves) }
  claim if result is none { level.has_no_solution() }

  shortest_within(level, none)
}

// Looks no further from the start than the limit, however large the floor is.
pub fn shortest_within(level: Level, max_moves: Int?) -> List<Move>? {
  claim if result is some(moves) {
    is_shortest(level, moves) and is_allowed(moves.size, max_moves)
  }

  claim if result is none { has_none_within(level, max_moves) }

  found = try search(level, max_moves)
  proof no_shorter_solution(level, found.visits, found.visits[found.home].depth)
  route_to(level, found.visits, found.home)
}

// This many moves are within the limit, if there is one.
pub spec fn is_allowed(count: Int, max_moves: Int?) -> Bool {
  if max_moves is some(limit) { count <= limit }
}

pub spec fn has_none_within(level: Level, max_moves: Int?) -> Bool {
  every moves: List<Move> {
    if level.is_solved_by(moves) { not is_allowed(moves.size, max_moves) }
  }
}

// Returns the poses by how many moves it takes to reach them, as far as a shortest solution goes.
pub fn layers(level: Level) -> List<List<Pose>>? {
  claim if result is some(found) { are_layers(level, found) }
  claim if result is none { level.has_no_solution() }

  found = try search(level, none)
  var by_depth = List.filled(found.visits[found.home].depth + 1, List<Pose>())
  for pose, visit in found.visits {
    invariant every depth, layer in by_depth {
      every other: Pose {
        layer.has(other) == (found.visits.get(other)?.depth == depth and not _rest.has(other))
      }
    }

    by_depth[visit.depth].push(pose)
  }

  proof sorted_into_layers(level, found, by_depth)
  by_depth
}

// Every solution has to pass through all the layers, and a shortest one takes a pose from each.
pub spec fn are_layers(level: Level, found: [List<Pose>]) -> Bool {
  found.size > 0
    and needs_moves(level, found.size - 1)
    and found[0].has(level.start)
    and every depth in 1..found.size {
      leads_into(level, found[depth - 1], found[depth], found.size - 1 - depth)
    }
}

pub spec fn needs_moves(level: Level, count: Int) -> Bool {
  every moves: List<Move> {
    if level.is_solved_by(moves) { moves.size >= count }
  }
}

// A move from the layer is into the next, if it leaves the piece `left` moves from home.
pub spec fn leads_into(level: Level, layer: [Pose], next: [Pose], left: Int) -> Bool {
  every from in layer {
    every move: Move {
      if level.step(from, move) returns some(pose) {
        next.has(pose) or every rest: List<Move> {
          if level.leads_home(pose, rest) { rest.size != left }
        }
      }
    }
  }
}

fn search(level: Level, max_moves: Int?) -> Search? {
  claim if result is some(found) {
    has_arrived(level, found) and is_allowed(found.visits[found.home].depth, max_moves)
  }

  claim if result is none { has_none_within(level, max_moves) }

  var visits = Map<Pose, Visit>()
  visits[level.start] = Visit { depth: 0, from: level.start, move: :north }
  var layer: List<Pose> = [level.start], depth = 0
  while not layer.is_empty() {
    invariant depth >= 0 and is_tree(level, visits) and is_layer(visits, layer, depth)
    invariant is_searched(level, visits, depth)
    invariant every _, visit in visits { visit.depth <= depth }

    if max_moves is some(limit) and depth > limit {
      proof no_shorter_solution(level, visits, depth)
      return none
    }

    if layer.first_where(pose => level.is_home(pose)) is some(home) {
      return Search { visits, home }
    }

    spec before = visits
    spec layer_before = layer
    layer = next_layer(level, edit visits, layer, depth)
    proof stays_expanded(level, before, visits, depth)

    // The prover can do without this step, but only by its longest search.
    proof searched_one_deeper(level, before, visits, layer_before, depth)
    depth += 1
  }

  proof no_solution(level, visits, depth)
  none
}

pub spec fn is_shortest(level: Level, moves: [Move]) -> Bool {
  level.is_solved_by(moves) and every other: List<Move> {
    if level.is_solved_by(other) { moves.size <= other.size }
  }
}

fn next_layer(
  level: Level,
  edit visits: Map<Pose, Visit>,
  layer: [Pose],
  depth: Int,
) -> List<Pose> {
  proved require depth >= 0 and is_tree(level, visits) and is_layer(visits, layer, depth)
  proved require every _, visit in visits { visit.depth <= depth }
  claim is_tree(level, visits) and is_layer(visits, result, depth + 1)
  claim has_grown(old visits, visits, depth + 1)
  claim every pose in layer { is_expanded(level, visits, pose, depth) }

  var reached = List<Pose>()
  for at, from in layer {
    invariant has_grown(old visits, visits, depth + 1)
    invariant every pose in layer[..at] { is_expanded(level, visits, pose, depth) }

    for tried, move in Move.all {
      invariant is_tree(level, visits) and is_layer(visits, reached, depth + 1)
      invariant has_grown(old visits, visits, depth + 1)
      invariant every pose in layer[..at] { is_expanded(level, visits, pose, depth) }
      invariant every done in Move.all[..tried] { is_tried(level, visits, from, done, depth) }

      // Looking a pose up is much cheaper than balancing it.
      if visits.has(level.piece.roll(from, move)) { continue }
      pose = level.step(from, move) else continue
      visits[pose] = Visit { depth: depth + 1, from, move }
      reached.push(pose)
    }
  }

  reached
}

fn route_to(level: Level, visits: Map<Pose, Visit>, home: Pose) -> List<Move> {
  proved require is_tree(level, visits) and visits.has(home) and level.is_home(home)
  claim level.is_solved_by(result) and result.size == visits[home].depth

  var backward = List<Move>(), pose = home
  while pose != level.start {
    invariant visits.has(pose) and visits[pose].depth + backward.size == visits[home].depth
    invariant level.leads_home(pose, backward.reversed())

    visit = visits[pose]
    backward.push(visit.move)
    pose = visit.from
  }

  backward.reversed()
}
