import ./level_file { LevelFile }
import ./model
import ./samples { sample_level }

fn hardened(level: Level, settings: Settings) -> Puzzle? {
  harden(Puzzle { level, solution: try solver.shortest_solution(level) }, settings)
}

fn open_floor() -> Level {
  level_file.parse("piece\n#E\n#.\nfloor\n{"#######\n".repeat(5)}######G\nstart 0 0").level
}

type Limit = Int where 1 <= it <= 30

test "a generated level, read back from its text, is harder and its solution is a shortest one" (
  sample: Int,
  seed: Int,
  max_moves: Limit?,
) {
  original = sample_level(sample)
  puzzle = hardened(original, Settings { seed, rounds: 2, max_moves }) else return
  file = level_file.parse(LevelFile { level: puzzle.level, solution: puzzle.solution }.text())
  solution = file.solution else panic("it was written")
  expect model.wins(file.level, solution)
  expect model.fewest_moves(file.level) == solution.size
  expect model.fewest_moves(original) is some(before) and before < solution.size
  if max_moves is some(limit) { expect solution.size <= limit }
  expect file.level.floor.tiles().all(tile => original.floor.has(tile))
}

test "every tile that's removed closes a shortcut" (sample: Int, seed: Int) {
  original = sample_level(sample)
  puzzle = hardened(original, Settings { seed, rounds: each(1, 2), max_moves: none }) else return
  for tile in original.floor.tiles().filter(tile => not puzzle.level.floor.has(tile)) {
    var mended = copy puzzle.level
    mended.floor.set(tile, true)
    expect solver.shortest_solution(mended) is some(moves) and moves.size < puzzle.solution.size
  }
}

fn length_from(seed: Int, rounds: Int, max_moves: Int? = none) -> Int {
  hardened(open_floor(), Settings { seed, rounds, max_moves })?.solution.size else 0
}

test "an open floor gets much harder, and more rounds never make it easier" {
  before = solver.shortest_solution(open_floor())?.size else panic("it has a solution")
  seed = each(1..=5)
  expect length_from(seed, 10) >= 3 * before
  expect length_from(seed, 10) >= length_from(seed, 3)
}

test "a limit is approached, but not passed" { expect 14 <= length_from(each(1..=5), 10, 16) <= 16 }

test "a seed always gives the same level, and another seed another" {
  settings = Settings { seed: 1, rounds: 2, max_moves: none }
  expect hardened(open_floor(), settings) == hardened(open_floor(), settings)
  expect hardened(open_floor(), settings)
    != hardened(open_floor(), Settings { ..settings, seed: 2 })
}

test "a corridor can't be made harder" {
  level = level_file.parse("piece\nD\nfloor\n####G\nstart 0 0").level
  expect hardened(level, Settings { seed: 1, rounds: 10, max_moves: none }) is none
}

// Draws a floor that's a ring of tiles, 5 wide, with the goal in its north-east corner.
fn ring(height: Int) -> Text { "####G\n{"#...#\n".repeat(height - 2)}#####\n" }

fn length_on(floor: Str, start: Str, seed: Int) -> Int? {
  level = level_file.parse("piece\nD\nfloor\n{floor}start {start}").level
  hardened(level, Settings { seed, rounds: 10, max_moves: none })?.solution.size
}

test "a long way around is found, if one tile blocks the short way" {
  expect length_on(ring(41), "0 0", each(1..=5)) == 84
}

test "a long way around is found, if there are two short ways to block" {
  short_ways = "#########\n{"#...#...#\n".repeat(3)}#...####G\n"
  long_way = "{"#.......#\n".repeat(35)}#########\n"
  expect length_on(short_ways + long_way, "4 0", each(1..=5)) == 88
}

test "it gives up only if the model finds no one tile that would make the level harder" (
  sample: Int,
  seed: Int,
  max_moves: Limit?,
) {
  original = sample_level(sample)
  before = model.fewest_moves(original) else return
  if hardened(original, Settings { seed, rounds: 1, max_moves }) is not none { return }
  for tile in original.floor.tiles().filter(tile => tile != original.goal) {
    level = original.without(tile)
    if not model.stands(level.floor, model.start_of(level)) { continue }
    after = model.fewest_moves(level) else continue
    expect after == before or (max_moves is some(limit) and after > limit)
  }
}

test "a short way is blocked even if it only comes into use once another has been" {
  north_way = "........#####\n{"........#...#\n".repeat(3)}#########...G####\n"
  south_way = "{"#...#.......#...#\n".repeat(3)}#...#########...#\n"
  long_way = "{"#...............#\n".repeat(31)}#################\n"
  expect length_on(north_way + south_way + long_way, "4 4", each(1..=5)) == 96
}
