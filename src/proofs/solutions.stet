part of solutions

// All the lists of `length` moves that take the piece from a pose to the goal.
spec fn ways_home(level: Level, pose: Pose, length: Int) -> [[Move]] {
  decreases (max(length, 0), 0)

  if length > 0 { return ways_among(level, pose, 4, length - 1) }
  if level.leads_home(pose, []) { [[]] } else { [] }
}

// Those that make one of the alphabet's first moves, and then `left` more.
spec fn ways_among(level: Level, pose: Pose, tried: Int, left: Int) -> [[Move]] {
  decreases (max(left, 0), 1 + max(tried, 0))

  if not (1 <= tried <= 4) { return [] }
  ways_among(level, pose, tried - 1, left) + ways_by(level, pose, alphabet[tried - 1], left)
}

spec fn ways_by(level: Level, pose: Pose, move: Move, left: Int) -> [[Move]] {
  decreases (max(left, 0), 1)

  if level.step(pose, move) returns _ and level.step(pose, move) is some(next) {
    ways_home(level, next, left).map(rest => [move] + rest)
  } else {
    []
  }
}

// It counts the ways from each pose of the layer that has any.
spec fn are_counts(level: Level, counts: Map<Pose, Integer>, layer: [Pose], left: Int) -> Bool {
  (every pose, count in counts {
    layer.has(pose) and count.value() == ways_home(level, pose, left).size > 0
  }) and every pose in layer { counts.has(pose) or ways_home(level, pose, left).size == 0 }
}

// It counts the ways from each pose that's one move on.
spec fn is_ahead(level: Level, counts: Map<Pose, Integer>, from: Pose, left: Int) -> Bool {
  every move: Move {
    if level.step(from, move) returns some(next) {
      ways_home(level, next, left).size
        == if counts.get(next) is some(count) { count.value() } else { 0 }
    }
  }
}

spec fn are_tallied(level: Level, tallies: Tallies) -> Bool {
  every key, tally in tallies {
    tally == min(ways_home(level, key.0, key.1).size, Int.max_value())
      and (key.1 == 0 or goes_on(level, tallies, key.0, key.1 - 1))
  }
}

// Each pose that's one move on has a tally, if it has a way home.
spec fn goes_on(level: Level, tallies: Tallies, from: Pose, left: Int) -> Bool {
  every move: Move {
    if level.step(from, move) returns some(next) {
      tallies.has((next, left)) or ways_home(level, next, left).size == 0
    }
  }
}

proof fn each_leads_home(level: Level, pose: Pose, length: Int) {
  require length >= 0
  claim every way in ways_home(level, pose, length) {
    level.leads_home(pose, way) and way.size == length
  }

  decreases (length, 0)

  if length > 0 { each_among_leads_home(level, pose, 4, length - 1) }
}

proof fn each_among_leads_home(level: Level, pose: Pose, tried: Int, left: Int) {
  require 0 <= tried <= 4, left >= 0
  claim every way in ways_among(level, pose, tried, left) {
    level.leads_home(pose, way) and way.size == left + 1
  }

  decreases (left, 1 + tried)

  if tried == 0 { return }
  each_among_leads_home(level, pose, tried - 1, left)
  move = alphabet[tried - 1]
  if level.step(pose, move) returns _ and level.step(pose, move) is some(next) {
    each_leads_home(level, next, left)
    prove every rest in ways_home(level, next, left) {
      ([move] + rest)[1..] == rest and level.leads_home(pose, [move] + rest)
    }
  }
}

proof fn none_is_missed(level: Level, pose: Pose, moves: [Move]) {
  require level.leads_home(pose, moves)
  claim ways_home(level, pose, moves.size).has(moves)
  decreases moves.size

  move = moves.first() else return
  if level.step(pose, move) returns _ and level.step(pose, move) is some(next) {
    left = moves.size - 1
    none_is_missed(level, next, moves[1..])
    prove ways_by(level, pose, move, left).has(moves)
    four_parts(level, pose, left)
  }
}

proof fn four_parts(level: Level, pose: Pose, left: Int) {
  require left >= 0
  claim ways_home(level, pose, left + 1)
      == ways_by(level, pose, :east, left)
        + ways_by(level, pose, :north, left)
        + ways_by(level, pose, :south, left)
        + ways_by(level, pose, :west, left) by {
    unfold ways_among(level, pose, 4, left) 5
  }
}

proof fn way_at(level: Level, pose: Pose, tried: Int, left: Int, place: Int) {
  require 0 <= tried < 4, left >= 0
  require 0 <= place < ways_by(level, pose, alphabet[tried], left).size

  spec at = ways_among(level, pose, tried, left).size + place
  claim at < ways_home(level, pose, left + 1).size
  claim ways_home(level, pose, left + 1)[at] == ways_by(level, pose, alphabet[tried], left)[place]

  only_grows(level, pose, tried + 1, 4, left)
}

proof fn only_grows(level: Level, pose: Pose, fewer: Int, more: Int, left: Int) {
  require 0 <= fewer <= more <= 4
  claim ways_among(level, pose, fewer, left).is_prefix_of(ways_among(level, pose, more, left))
  decreases more

  if fewer < more { only_grows(level, pose, fewer, more - 1, left) }
}

spec fn are_sorted(ways: [[Move]]) -> Bool {
  every i in 0..ways.size {
    every j in i + 1..ways.size { is_before(ways[i], ways[j]) }
  }
}

proof fn ways_are_sorted(level: Level, pose: Pose, length: Int) {
  require length >= 0
  claim are_sorted(ways_home(level, pose, length))
  decreases (length, 0)

  if length > 0 { ways_among_are_sorted(level, pose, 4, length - 1) }
}

proof fn ways_among_are_sorted(level: Level, pose: Pose, tried: Int, left: Int) {
  require 0 <= tried <= 4, left >= 0
  claim are_sorted(ways_among(level, pose, tried, left))
  claim every way in ways_among(level, pose, tried, left) {
    way.size > 0
      and tried > 0
      and level_file.move_letter(way[0]) <= level_file.move_letter(alphabet[tried - 1])
  }

  decreases (left, 1 + tried)

  if tried == 0 { return }
  ways_among_are_sorted(level, pose, tried - 1, left)
  move = alphabet[tried - 1]
  if level.step(pose, move) returns _ and level.step(pose, move) is some(next) {
    ways_are_sorted(level, next, left)
    stay_sorted(ways_among(level, pose, tried - 1, left), move, ways_home(level, next, left))
  }
}

proof fn stay_sorted(earlier: [[Move]], move: Move, rests: [[Move]]) {
  require are_sorted(earlier), are_sorted(rests)
  require every way in earlier {
    way.size > 0 and level_file.move_letter(way[0]) < level_file.move_letter(move)
  }

  claim are_sorted(earlier + rests.map(rest => [move] + rest))
}

proof fn counts_are_ahead(
  level: Level,
  counts: Map<Pose, Integer>,
  layer: [Pose],
  next: [Pose],
  left: Int,
) {
  require 0 <= left < Size.max_items(),
    are_counts(level, counts, next, left),
    solver.leads_into(level, layer, next, left)
  claim every from in layer { is_ahead(level, counts, from, left) }

  prove every pose: Pose {
    if ways_home(level, pose, left).size > 0 {
      any rest: List<Move> { level.leads_home(pose, rest) and rest.size == left }
    }
  } by {
    each_leads_home(level, pose, left)
  }
}
