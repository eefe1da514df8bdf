// Counts and lists a level's shortest solutions.
//
// The ways home from a pose are those from each pose that it rolls to. So they're added up a layer
// at a time, from the goal back to the start.
import big { Integer }
import ./level { Level }
import ./solver
import ./space { Move, Pose }

pub type Solutions { pub readonly length: Int, pub readonly count: Integer, tallies: Tallies }

// How many ways home there are from each pose of a shortest solution, with the moves that are left.
// The exact counts would take memory that grows with the square of the length, and `nth` only has
// to compare them with an Int. So these stop at the largest Int.
type Tallies = Map<(Pose, Int), Int>

// The moves in the order of their letters.
const alphabet: [Move; 4] = [:east, :north, :south, :west]

// All the lists of `length` moves that take the piece from a pose to the goal, in alphabetical
// order.
pub spec fn ways_home(level: Level, pose: Pose, length: Int) -> [[Move]] {
  decreases (length, 1)

  if length <= 0 {
    return if level.leads_home(pose, []) { [[]] } else { [] }
  }

  ways_by(level, pose, :east, length - 1)
    + ways_by(level, pose, :north, length - 1)
    + ways_by(level, pose, :south, length - 1)
    + ways_by(level, pose, :west, length - 1)
}

// Those that make this move, and then `left` more.
spec fn ways_by(level: Level, pose: Pose, move: Move, left: Int) -> [[Move]] {
  decreases (left, 2)

  if level.step(pose, move) returns _ and level.step(pose, move) is some(next) {
    ways_home(level, next, left).map(rest => [move] + rest)
  } else {
    []
  }
}

pub spec fn Solutions.are_of(self, level: Level) -> Bool {
  (any moves: List<Move> { solver.is_shortest(level, moves) and moves.size == @length })
    and @count.value() == ways_home(level, level.start, @length).size
}

pub fn find(level: Level) -> Solutions? {
  claim if result is some(found) { found.are_of(level) }
  claim if result is none { level.has_no_solution() }

  layers = try solver.layers(level)
  length = layers.size - 1
  var counts = Map<Pose, Integer>()
  for pose in layers[length] {
    if level.is_home(pose) { counts[pose] = Integer.from_int(1) }
  }

  var tallies = Tallies()
  for left in 0..length {
    for pose, count in counts { tallies[(pose, left)] = count.to_int() else Int.max_value() }
    counts = counts_before(level, layers[length - left - 1], counts)
  }

  Solutions { length, count: counts[level.start], tallies }
}

// Given the counts of the next layer, returns this one's. A pose with no way home is left out.
fn counts_before(level: Level, layer: [Pose], ahead: Map<Pose, Integer>) -> Map<Pose, Integer> {
  var counts = Map<Pose, Integer>()
  for pose in layer {
    var count = Integer.from_int(0)
    for move in alphabet {
      // Looking a pose up is much cheaper than balancing it.
      more = ahead.get(level.piece.roll(pose, move)) else continue
      if level.step(pose, move) is not none { count = count.add(more) }
    }

    if not count.is_zero() { counts[pose] = count }
  }

  counts
}

// Returns the solution with this place in alphabetical order, from 0, or none if there are too few.
pub fn Solutions.nth(self, level: Level, place: Int) -> List<Move>? {
  require 0 <= place < Int.max_value()
  proved require @are_of(level)
  claim (result is none) == (place >= @count.value())
  claim if result is some(moves) { moves == ways_home(level, level.start, @length)[place] }

  if @count.to_int() is some(count) and place >= count { return none }
  var moves = List<Move>(), pose = level.start, to_skip = place
  for left in reverse 0..@length {
    for move in alphabet {
      next = level.step(pose, move) else continue
      ways = @tallies.get((next, left)) else continue
      if to_skip < ways {
        moves.push(move)
        pose = next
        break
      }

      to_skip -= ways
    }
  }

  moves
}
