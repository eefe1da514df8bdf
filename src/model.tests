// The game played the slow and obvious way, by moving each cube. It calls none of the real rules.
import ./floor { Floor }
import ./level { Level }
import ./space { Move, Tile }

// In half units, so that the middles of cubes and faces are whole numbers.
pub type Point = (Int, Int, Int)

// The middles of the cubes, sorted, and the middle of the marked face.
pub data Block { cubes: List<Point>, mark: Point }

pub fn start_of(level: Level) -> Block {
  x = 2 * level.start.x + 1
  y = 2 * level.start.y + 1
  marked = level.piece.mark.cube
  out = level.piece.mark.side.step()
  Block {
    cubes: level.piece.cubes.map(cube => (x + 2 * cube.x, y + 2 * cube.y, 1 + 2 * cube.z)).sorted(),
    mark: (x + 2 * marked.x + out.x, y + 2 * marked.y + out.y, 1 + 2 * marked.z + out.z),
  }
}

fn turned(point: Point, block: Block, move: Move) -> Point {
  (x, y, z) = point
  xs = block.cubes.map(cube => cube.0).sorted()
  ys = block.cubes.map(cube => cube.1).sorted()
  match move {
    :east => (xs[xs.size - 1] + 1 + z, y, xs[xs.size - 1] + 1 - x)
    :west => (xs[0] - 1 - z, y, x - (xs[0] - 1))
    :south => (x, ys[ys.size - 1] + 1 + z, ys[ys.size - 1] + 1 - y)
    :north => (x, ys[0] - 1 - z, y - (ys[0] - 1))
  }
}

pub fn tipped(block: Block, move: Move) -> Block {
  cubes = block.cubes.map(cube => turned(cube, block, move)).sorted()
  Block { cubes, mark: turned(block.mark, block, move) }
}

// Returns none if the block falls.
pub fn rolled(level: Level, block: Block, move: Move) -> Block? {
  next = tipped(block, move)
  if stands(level.floor, next) { next } else { none }
}

pub fn support(floor: Floor, block: Block) -> List<Tile> {
  block.cubes
    .filter(cube => cube.2 == 1)
    .map(cube => Tile { x: cube.0.floor_div(2), y: cube.1.floor_div(2) })
    .filter(
      tile => floor.rows.get(tile.y) is some(row) and row.get(tile.x) is some(:plain | :fixed)
    )
}

pub fn stands(floor: Floor, block: Block) -> Bool {
  center = (block.cubes.sum(cube => cube.0), block.cubes.sum(cube => cube.1))
  is_inside_hull(center, 2 * block.cubes.size, support(floor, block))
}

// The hull's edges are the lines between two corners that have no corner on their outer side.
pub fn is_inside_hull(center: (Int, Int), scale: Int, tiles: [Tile]) -> Bool {
  points = tiles.flat_map(tile => {
    [(0, 0), (1, 0), (0, 1), (1, 1)].map(((x, y)) => ((tile.x + x) * scale, (tile.y + y) * scale))
  })

  for a in points {
    for b in points {
      is_edge = a != b and points.all(point => side_of(a, b, point) >= 0)
      if is_edge and side_of(a, b, center) <= 0 { return false }
    }
  }

  not tiles.is_empty()
}

fn side_of(a: (Int, Int), b: (Int, Int), point: (Int, Int)) -> Int {
  (b.0 - a.0) * (point.1 - a.1) - (b.1 - a.1) * (point.0 - a.0)
}

pub fn is_home(level: Level, block: Block) -> Bool {
  block.mark == (2 * level.goal.x + 1, 2 * level.goal.y + 1, 0)
}

pub fn block_after(level: Level, moves: [Move]) -> Block? {
  var block = start_of(level)
  for move in moves { block = try rolled(level, block, move) }
  block
}

pub fn wins(level: Level, moves: [Move]) -> Bool {
  block_after(level, moves) is some(block) and is_home(level, block)
}

// Returns the fewest moves to each block that can be reached. Play stops at the goal.
pub fn distances(level: Level) -> Map<Block, Int> {
  var found = Map.of_pairs([(start_of(level), 0)]), waiting = Deque<Block>()
  waiting.push_back(start_of(level))
  while waiting.pop_front() is some(block) {
    if is_home(level, block) { continue }
    for move in Move.all {
      next = rolled(level, block, move) else continue
      if found.has(next) { continue }
      found[next] = found[block] + 1
      waiting.push_back(next)
    }
  }

  found
}

pub fn fewest_moves(level: Level) -> Int? {
  distances(level)
    .filter_map((block, moves) => if is_home(level, block) { moves } else { none })
    .min()
}

// Returns the letters of every shortest solution, sorted, by playing them all out.
pub fn shortest_solutions(level: Level) -> List<Text> {
  var plays = Map<Block, List<Text>>(), seen = Set<Block>()
  plays[start_of(level)] = [""]
  while not plays.is_empty() {
    won = plays.filter_map((block, played) => if is_home(level, block) { played } else { none })
    if not won.is_empty() { return won.flat_map(played => played).sorted() }

    seen.extend(plays.keys())
    var longer = Map<Block, List<Text>>()
    for block, played in plays {
      for move in Move.all {
        if seen.has(tipped(block, move)) { continue }
        next = rolled(level, block, move) else continue
        longer.get_or_insert(next, []).append(played.map(letters => letters + spelled([move])))
      }
    }

    plays = longer
  }

  []
}

pub fn spelled(moves: [Move]) -> Text {
  moves.map(move => move.name.first_bytes(1).upper_ascii()).join("")
}
