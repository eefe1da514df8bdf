// Counts and lists a level's shortest solutions.
//
// The ways home from a pose are those from each pose that it rolls to. So they're added up a layer
// at a time, from the goal back to the start.
part proofs/solutions

import big { Integer }
import ./level { Level }
import ./level_file
import ./solver
import ./space { Move, Pose }

pub type Solutions { pub readonly length: Int, pub readonly count: Integer, tallies: Tallies }

// How many ways home there are from each pose of a shortest solution, with the moves that are left.
// The exact counts would take memory that grows with the square of the length, and `nth` only has
// to compare them with an Int. So these stop at the largest Int.
type Tallies = Map<(Pose, Int), Int>

// The moves in the order of their letters.
const alphabet: [Move; 4] = [:east, :north, :south, :west]

pub spec fn Solutions.are_of(self, level: Level) -> Bool {
  0 <= @length < Size.max_items()
    and solver.needs_moves(level, @length)
    and @count.value() == @all(level).size > 0
    and are_tallied(level, @tallies)
    and @tallies.has((level.start, @length))
}

// The list that's counted, and that `nth` picks from.
pub spec fn Solutions.all(self, level: Level) -> [[Move]] { ways_home(level, level.start, @length) }

// It has just the shortest solutions, each once, in alphabetical order.
pub proof fn are_the_shortest(level: Level, found: Solutions) {
  require found.are_of(level)

  spec all = found.all(level)
  claim every moves in all {
    solver.is_shortest(level, moves) and moves.size == found.length
  }

  claim every moves: List<Move> {
    if solver.is_shortest(level, moves) { all.has(moves) }
  }

  claim every i in 0..all.size {
    every j in i + 1..all.size { all[i] != all[j] and is_before(all[i], all[j]) }
  }

  each_leads_home(level, level.start, found.length)
  prove level.is_solved_by(all[0]) and all[0].size == found.length
  prove every moves: List<Move> {
    if solver.is_shortest(level, moves) { all.has(moves) }
  } by {
    none_is_missed(level, level.start, moves)
  }

  ways_are_sorted(level, level.start, found.length)
}

// Where they first differ, the first has the earlier letter.
pub spec fn is_before(first: [Move], second: [Move]) -> Bool {
  claim if result { first != second }

  if first.size == 0 or second.size == 0 { return false }
  if first[0] == second[0] { return is_before(first[1..], second[1..]) }
  level_file.move_letter(first[0]) < level_file.move_letter(second[0])
}

pub fn find(level: Level) -> Solutions? {
  claim if result is some(found) { found.are_of(level) }
  claim (result is none) == level.has_no_solution()

  layers = try solver.layers(level)
  length = layers.size - 1
  var counts = counts_at_home(level, layers[length]), tallies = Tallies()
  record(level, edit tallies, counts, 0)
  for left in 0..length {
    invariant are_counts(level, counts, layers[length - left], left)
    invariant are_tallied(level, tallies) and every pose, _ in counts { tallies.has((pose, left)) }

    layer = layers[length - left - 1]
    proof counts_are_ahead(level, counts, layer, layers[length - left], left)
    counts = counts_before(level, layer, counts, left)
    record(level, edit tallies, counts, left + 1)
  }

  found = Solutions { length, count: counts[level.start], tallies }
  prove level.is_solved_by(found.all(level)[0])
  found
}

fn counts_at_home(level: Level, layer: [Pose]) -> Map<Pose, Integer> {
  claim are_counts(level, result, layer, 0)

  var counts = Map<Pose, Integer>()
  for at, pose in layer {
    invariant are_counts(level, counts, layer[..at], 0)

    if level.is_home(pose) { counts[pose] = Integer.from_int(1) }
  }

  counts
}

// Given the counts of the next layer, returns this one's. A pose with no way home is left out.
fn counts_before(
  level: Level,
  layer: [Pose],
  ahead: Map<Pose, Integer>,
  left: Int,
) -> Map<Pose, Integer> {
  proved require left >= 0 and every from in layer { is_ahead(level, ahead, from, left) }
  claim are_counts(level, result, layer, left + 1)

  var counts = Map<Pose, Integer>()
  for pose in layer {
    count = count_from(level, pose, ahead, left)
    if not count.is_zero() { counts[pose] = count }
  }

  counts
}

fn count_from(level: Level, pose: Pose, ahead: Map<Pose, Integer>, left: Int) -> Integer {
  proved require left >= 0 and is_ahead(level, ahead, pose, left)
  claim result.value() == ways_home(level, pose, left + 1).size

  var count = Integer.from_int(0)
  for tried, move in alphabet {
    invariant count.value() == ways_among(level, pose, tried, left).size

    // Looking a pose up is much cheaper than balancing it.
    more = ahead.get(level.piece.roll(pose, move)) else continue
    if level.step(pose, move) is not none { count = count.add(more) }
  }

  count
}

fn record(level: Level, edit tallies: Tallies, counts: Map<Pose, Integer>, left: Int) {
  proved require are_tallied(level, tallies)
  proved require every pose, count in counts {
    count.value() == ways_home(level, pose, left).size
      and (left == 0 or goes_on(level, tallies, pose, left - 1))
  }

  claim are_tallied(level, tallies) and every pose, _ in counts { tallies.has((pose, left)) }

  for pose, count in counts {
    invariant are_tallied(level, tallies)
    invariant every from, _ in counts { left == 0 or goes_on(level, tallies, from, left - 1) }
    invariant every done, _ in counts { _rest.has(done) or tallies.has((done, left)) }

    tallies[(pose, left)] = count.to_int() else Int.max_value()
  }
}

// Returns the solution with this place in alphabetical order, from 0, or none if there are too few.
pub fn Solutions.nth(self, level: Level, place: Int) -> List<Move>? {
  require 0 <= place < Int.max_value()
  proved require @are_of(level)
  claim (result is none) == (place >= @count.value())
  claim if result is some(moves) { moves == @all(level)[place] }

  if @count.to_int() is some(count) and place >= count { return none }
  var moves = List<Move>(), pose = level.start, to_skip = place
  for left in reverse 0..@length {
    invariant moves + ways_home(level, pose, left)[to_skip] == @all(level)[place]

    (move, next, rest) = first_move(level, @tallies, pose, left, to_skip)
    moves.push(move)
    pose = next
    to_skip = rest
  }

  moves
}

// Returns how the way home with this place begins: its move, the pose after it, and its place among
// the ways from there, which have `left` moves.
fn first_move(
  level: Level,
  tallies: Tallies,
  pose: Pose,
  left: Int,
  place: Int,
) -> (Move, Pose, Int) {
  proved require left >= 0 and are_tallied(level, tallies) and tallies.has((pose, left + 1))
  proved require 0 <= place < min(ways_home(level, pose, left + 1).size, Int.max_value())
  claim 0 <= result.2 <= place and result.2 < ways_home(level, result.1, left).size
  claim tallies.has((result.1, left))
  claim ways_home(level, pose, left + 1)[place]
    == [result.0] + ways_home(level, result.1, left)[result.2]

  var to_skip = place
  for tried, move in alphabet {
    invariant to_skip >= 0 and to_skip + ways_among(level, pose, tried, left).size == place

    next = level.step(pose, move) else continue
    ways = tallies.get((next, left)) else continue
    if to_skip < ways {
      proof way_at(level, pose, tried, left, to_skip)
      return (move, next, to_skip)
    }

    to_skip -= ways
  }

  panic("a pose's ways home are those of its moves")
}
