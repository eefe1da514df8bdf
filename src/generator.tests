import ./floor { Floor, Square }
import ./helpers { drawn_level, ell_piece, open_rows }
import ./level_file { LevelFile }
import ./maze
import ./model
import ./samples { each_sample, fixed_sample, sample_level }
import ./space { Orientation, Pose }

fn hardened(level: Level, settings: Settings) -> Puzzle? {
  harden(Puzzle { level, solution: try solver.shortest_solution(level) }, settings)
}

// Returns the length of the generated level's solution, or none if no level was found.
fn length_found(
  level: Level,
  kind: Kind,
  seed: Int,
  rounds: Rounds = 10,
  max_moves: Int? = none,
) -> Int? {
  hardened(level, Settings { kind, seed, rounds, max_moves })?.solution.size
}

// ## What every level must be, going by the model

type Limit = Int where 1 <= it <= 30

// A limit that's near the level's own length is the likeliest to matter.
type Slack = Int where -1 <= it <= 8

// Returns the tiles that are drawn as #.
fn plain_tiles(level: Level) -> List<Tile> {
  level.floor.tiles().filter(at => at != level.goal and level.floor.rows[at.y][at.x] is :plain)
}

test "a generated level, read back from its text, is harder and its solution is a shortest one" (
  sample: Int,
  seed: Int,
  max_moves: Limit?,
) {
  original = each_sample(sample)
  puzzle = hardened(original, Settings { kind: :plain, seed, rounds: 2, max_moves }) else return
  file = level_file.parse(LevelFile { level: puzzle.level, solution: puzzle.solution }.text())
  solution = file.solution else panic("it was written")
  expect model.wins(file.level, solution)
  expect model.fewest_moves(file.level) == solution.size
  expect model.fewest_moves(original) is some(before) and before < solution.size
  if max_moves is some(limit) { expect solution.size <= limit }
  expect file.level.floor.tiles().all(tile => original.floor.has(tile))
}

test "every tile that's removed closes a shortcut" (sample: Int, seed: Int) {
  original = each_sample(sample)
  puzzle = hardened(original, Settings { kind: :plain, seed, rounds: each(1, 2), max_moves: none })
    else return
  for tile in original.floor.tiles().filter(tile => not puzzle.level.floor.has(tile)) {
    var mended = copy puzzle.level
    mended.floor.set(tile, true)
    expect solver.shortest_solution(mended) is some(moves) and moves.size < puzzle.solution.size
  }
}

test "it gives up only if the model finds no one tile that would make the level harder" (
  sample: Int,
  seed: Int,
  max_moves: Limit?,
) {
  original = each_sample(sample)
  before = model.fewest_moves(original) else return
  if hardened(original, Settings { kind: :plain, seed, rounds: 1, max_moves }) is not none {
    return
  }

  for tile in plain_tiles(original) {
    level = original.without(tile)
    if not model.stands(level.floor, model.start_of(level)) { continue }
    after = model.fewest_moves(level) else continue
    expect after == before or (max_moves is some(limit) and after > limit)
  }
}

// Whether `--unique` may answer with a level, given its shortest solutions and the original's.
fn is_unique_answer(after: [Text], before: [Text], max_moves: Int?) -> Bool {
  [only] = after else return false
  if max_moves is some(limit) and only.size > limit { return false }
  only.size > before[0].size or (only.size == before[0].size and before.size > 1)
}

test "a unique level is harder, has one shortest solution in the model, and needs each gap" (
  sample: Int,
  seed: Int,
  slack: Slack?,
) {
  original = each_sample(sample)
  before = model.shortest_solutions(original)
  length = before.first()?.size else return
  max_moves = slack.map(more => length + more)
  puzzle = hardened(original, Settings { kind: :unique, seed, rounds: 2, max_moves }) else return
  after = model.shortest_solutions(puzzle.level)
  expect is_unique_answer(after, before, max_moves) and after[0] == model.spelled(puzzle.solution)
  expect puzzle.level.floor.tiles().all(tile => original.floor.has(tile))
  for tile in original.floor.tiles().filter(tile => not puzzle.level.floor.has(tile)) {
    var mended = copy puzzle.level
    mended.floor.set(tile, true)
    expect model.shortest_solutions(mended) != after
  }
}

// A round most often finds such a level first, so the search for one tile is also tried alone.
test "it finds no unique level only if the model finds no one tile that would make one" (
  sample: Int,
  seed: Int,
  slack: Slack?,
) {
  original = each_sample(sample)
  before = model.shortest_solutions(original)
  length = before.first()?.size else return
  max_moves = slack.map(more => length + more)
  puzzle = Puzzle { level: original, solution: solver.shortest_solution(original) else return }
  settings = Settings { kind: :unique, seed, rounds: 1, max_moves }
  aim = Aim(puzzle, settings)
  found = if each(true, false) and aim.has_room() {
    block_with_one_tile(aim)
  } else {
    harden(puzzle, settings)
  }

  if found is not none { return }
  for tile in plain_tiles(original) {
    level = original.without(tile)
    if not model.stands(level.floor, model.start_of(level)) { continue }
    expect not is_unique_answer(model.shortest_solutions(level), before, max_moves)
  }
}

// ## Seeds, limits and rounds

fn open_floor() -> Level { drawn_level(ell_piece, open_rows(7, 6)) }

test "an open floor gets much harder" {
  before = solver.shortest_solution(open_floor())?.size else panic("it has a solution")
  expect length_found(open_floor(), :plain, each(1..=5)) is some(length) and length >= 3 * before
}

test "a limit is approached, but not passed" {
  expect length_found(open_floor(), :plain, each(1..=5), max_moves: 16) is some(14..=16)
}

test "a seed always gives the same level, and another seed another" {
  settings = Settings { kind: :plain, seed: 1, rounds: 2, max_moves: none }
  expect hardened(open_floor(), settings) == hardened(open_floor(), settings)
  expect hardened(open_floor(), settings)
    != hardened(open_floor(), Settings { ..settings, seed: 2 })
}

// Expects each length that was found to be followed by one that's at least as long.
fn expect_never_worse(lengths: [Int?]) {
  for at in 1..lengths.size {
    earlier = lengths[at - 1] else continue
    expect lengths[at] is some(later) and later >= earlier
  }
}

test "a level that one round blocks on purpose is no easier after more" {
  level = drawn_level("N", ["####", "####", "####", "##G#"], "2 2")
  lengths = [1, 2, 10, 100].map(rounds => length_found(level, :plain, 1, rounds))
  expect lengths[0] is not none
  expect_never_worse(lengths)
}

test "whatever the level and options, more rounds give no easier level, and don't lose one" (
  sample: Int,
  seed: Int,
  slack: Slack?,
) {
  level = each_sample(sample)
  length = solver.shortest_solution(level)?.size else return
  max_moves = slack.map(more => length + more)
  kind = each(Kind.all)
  lengths = [1, 2, 3, 5].map(rounds => length_found(level, kind, seed, rounds, max_moves))
  expect_never_worse(lengths)
}

// ## Long ways around

// A die on a ring of tiles, 5 by 41, whose north side is drawn like this.
fn ring(north_side: Str = "####G") -> Level {
  drawn_level("D", [north_side] + List.filled(39, "#...#") + ["#####"])
}

test "a corridor can't be made harder" {
  expect length_found(drawn_level("D", ["####G"]), :plain, seed: 1) is none
}

test "a long way around is found, if one tile blocks the short way" {
  expect length_found(ring(), :plain, each(1..=5)) == 84
}

test "a long way around is found, if there are two short ways to block" {
  short_ways = ["#########"] + List.filled(3, "#...#...#") + ["#...####G"]
  long_way = List.filled(35, "#.......#") + ["#########"]
  expect length_found(drawn_level("D", short_ways + long_way, "4 0"), :plain, each(1..=5)) == 88
}

test "a short way is blocked even if it only comes into use once another has been" {
  north_way = ["........#####"] + List.filled(3, "........#...#") + ["#########...G####"]
  south_way = List.filled(3, "#...#.......#...#") + ["#...#########...#"]
  long_way = List.filled(31, "#...............#") + ["#################"]
  level = drawn_level("D", north_way + south_way + long_way, "4 4")
  expect length_found(level, :plain, each(1..=5)) == 96
}

test "a unique long way around is found, even if one of two has to be closed" {
  seed = each(1..=5)
  expect length_found(ring(), :unique, seed) == 84

  // The long way forks around an island, and both sides leave the die the same way up.
  north = ["####G", "#...#####"] + List.filled(30, "#.......#")
  island = ["#...#####"] + List.filled(3, "#...#...#") + ["#...#####"]
  south = List.filled(3, "#...#") + ["#####"]
  expect length_found(drawn_level("D", north + island + south), :unique, seed) == 92
}

test "a short way is blocked at its one plain tile, and not at all if it has none" {
  seed = each(1..=5)
  kind = each(Kind.all)
  expect length_found(ring("++#+G"), kind, seed) == 84
  expect length_found(ring("#+++G"), kind, seed) is none
}

// ## How often a level is found

// Expects seed 1, and at least 80 of seeds 1 to 100, to find a level in the default rounds.
fn expect_mostly_found(level: Level, kind: Kind) {
  are_found = List.filled_by(100, at => length_found(level, kind, seed: at + 1) is not none)
  expect are_found.count(is_found => is_found) >= 80 and are_found[0]
}

test "most seeds find the one pair of tiles that makes a small level harder" {
  level = drawn_level("W## .##", ["####", "####", "####", "G###"], "2 0")
  expect_mostly_found(level, each(Kind.all))
}

test "most seeds find a harder way onto a large fixed platform" {
  set_time_limit(120s)

  rows = ["##########"] + List.filled_by(7, y => if y == 3 { "##+++G+++#" } else { "##+++++++#" })
  expect_mostly_found(drawn_level("U", rows, "0 0"), :plain)
}

// A miss is allowed, so this is about fixed samples and seeds, and not about generated ones.
test "if one seed finds a harder level, most do" {
  set_time_limit(120s)

  kind = each(Kind.all)
  for sample in 0..200 {
    level = fixed_sample(sample)
    found = [1, 2, 3, 4, 5].count(seed => length_found(level, kind, seed) is not none)
    expect found == 0 or found >= 4
  }
}

// Returns an open floor of 10 by 8, with a piece of 4 to 6 cubes and a goal that it can reach.
fn open_sample(seed: Int) -> Level? {
  piece = sample_level(seed).piece
  floor = Floor { rows: List.filled(8, List.filled(10, Square.plain)) }
  start = Pose { x: 0, y: 0, orientation: Orientation.as_drawn() }
  level = Level { piece, floor, start, goal: Tile { x: 9, y: 7 } }
  if piece.cubes.size < 4 or not level.stands(start) { return none }
  var rng = random.new(seed)
  Level { ..level, goal: try rng.choice(maze.explore(level).landings(level).keys()) }
}

test "on an open floor, a unique level is found about as often as a plain one, and is as long" {
  set_time_limit(120s)

  var plain_count = 0, unique_count = 0, plain_moves = 0, unique_moves = 0
  for seed in 0..100 {
    level = open_sample(seed) else continue
    plain = length_found(level, :plain, seed, max_moves: 20) else continue
    plain_count += 1
    unique = length_found(level, :unique, seed, max_moves: 20) else continue
    unique_count += 1
    plain_moves += plain
    unique_moves += unique
  }

  expect plain_count >= 20 and 10 * unique_count >= 9 * plain_count
  expect 100 * unique_moves >= 95 * plain_moves
}
