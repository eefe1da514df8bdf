import random
import ./helpers { Printout }
import ./maze { explore }
import ./model
import ./samples { each_sample, sample_level }
import ./space { Cube, Side, Tile }

// Which way one of the piece's sides faces after some moves, going by two points that it carries.
fn facing_after(level: Level, side: Side, moves: [Move]) -> Side {
  cubes = model.start_of(level).cubes
  (x, y, z) = cubes[0]
  var from = model.Block { cubes, mark: (x, y, z) }
  var to = model.Block { cubes, mark: (x + side.step().x, y + side.step().y, z + side.step().z) }
  for move in moves {
    from = model.tipped(from, move)
    to = model.tipped(to, move)
  }

  step = Cube { x: to.mark.0 - from.mark.0, y: to.mark.1 - from.mark.1, z: to.mark.2 - from.mark.2 }
  Side.all.first_where(other => other.step() == step) else panic("it's one step")
}

// The line that a replay shows for the block that some moves lead to.
fn expect_shown(line: Str, level: Level, moves: [Move], block: model.Block) {
  label = if moves.last() is some(last) { "{moves.size} {last.name}" } else { "start" }
  west = block.cubes.map(cube => cube.0).sorted()[0].floor_div(2)
  north = block.cubes.map(cube => cube.1).sorted()[0].floor_div(2)
  top_side = facing_after(level, :up, moves).name
  north_side = facing_after(level, :north, moves).name

  // The mark faces away from its cube, which is half a unit behind it.
  (x, y, z) = block.mark
  facing = Side.all.filter(side => {
    block.cubes.has((x - side.step().x, y - side.step().y, z - side.step().z))
  })

  support = model.support(level.floor, block).sorted_by(tile => (tile.y, tile.x))
  tiles = if support.is_empty() { "no tile" } else { support.map(at => "{at.x},{at.y}").join(" ") }
  expect line
    == "{label}: at {west},{north}; top faces {top_side}, north side {north_side}, "
      + "mark {facing[0].name}; on {tiles}"
}

test "a replay shows each of the model's positions, and ends as the model does" (seed: Int) {
  level = sample_level(seed)

  // Most moves that would fall are left out, or few replays would get far.
  var rng = random.new(seed)
  var moves = List<Move>()
  var blocks: List<model.Block> = [model.start_of(level)]
  var has_fallen = false
  for _ in 0..rng.below(40) {
    move = Move.all[rng.below(4)]
    next = model.tipped(blocks[moves.size], move)
    has_fallen = not model.stands(level.floor, next) and rng.below(20) == 0
    if not has_fallen and not model.stands(level.floor, next) { continue }
    moves.push(move)
    blocks.push(next)
    if has_fallen { break }
  }

  // Nothing is played after a fall.
  given = if has_fallen { moves + [moves[0]] } else { moves }
  var printed = Printout {}
  is_won = replay(level, given, false, text => printed.add(text))
  lines = printed.lines()
  expect lines.size == blocks.size + 1
  for at, block in blocks { expect_shown(lines[at], level, moves[..at], block) }

  expect is_won == (not has_fallen and model.is_home(level, blocks[moves.size]))
  verb = if is_won { "is" } else { "isn't" }
  expect lines[blocks.size]
    == if has_fallen {
      "The piece falls on move {moves.size}."
    } else {
      "The marked face {verb} on the goal after {moves.size.with_noun("move", "moves")}."
    }
}

fn square_under(point: model.Point) -> Tile {
  Tile { x: point.0.floor_div(2), y: point.1.floor_div(2) }
}

fn letter_over(level: Level, block: model.Block, tile: Tile) -> Str {
  if not block.cubes.any(cube => square_under(cube) == tile) {
    if level.floor.is_fixed(tile) { return "+" }
    return if tile == level.goal { "G" } else if level.floor.has(tile) { "#" } else { "." }
  }

  (x, y, z) = block.mark
  is_marked = block.cubes.any(cube => {
    square_under(cube) == tile and (cube.0 - x).abs() + (cube.1 - y).abs() + (cube.2 - z).abs() == 1
  })

  if model.support(level.floor, block).has(tile) {
    if is_marked { "M" } else { "O" }
  } else if is_marked {
    "m"
  } else {
    "o"
  }
}

test "each picture shows the model's piece, in one frame that holds it and the floor" (
  seed: Int,
  given: List<Move>,
) {
  level = each_sample(seed)
  var blocks: List<model.Block> = [model.start_of(level)]
  for at, move in given {
    if not model.stands(level.floor, blocks[at]) { break }
    blocks.push(model.tipped(blocks[at], move))
  }

  var squares = blocks.flat_map(block => block.cubes.map(cube => square_under(cube)))
  for y, row in level.floor.rows {
    squares.extend([Tile { x: 0, y }, Tile { x: row.size - 1, y }])
  }

  xs = squares.map(square => square.x).sorted()
  ys = squares.map(square => square.y).sorted()
  var rows = List<Text>()
  for block in blocks {
    for y in ys[0]..=ys[ys.size - 1] {
      var row = " "
      for x in xs[0]..=xs[xs.size - 1] { row.add(" {letter_over(level, block, Tile { x, y })}") }
      rows.push(row)
    }
  }

  var printed = Printout {}
  _ = replay(level, given, true, text => printed.add(text))
  lines = printed.lines()
  expect lines.filter(line => line.starts_with(" ")).join("\n") == rows.join("\n")
}

test "with no solution, the map stars just the tiles where the model's mark lands" (seed: Int) {
  level = each_sample(seed)
  if model.fewest_moves(level) is not none { return }
  marks = model.distances(level).keys().map(block => block.mark)
  var printed = Printout {}
  no_solution(level, explore(level), text => printed.add(text))
  lines = printed.lines()
  expect lines[0].contains("can reach {marks.size.with_noun("position", "positions")}, ")
  for y, row in level.floor.rows {
    for x, square in row {
      is_starred = lines.get(y + 1)?.get(2 * x + 2) == '*'
      expect is_starred == (square is not :gap and marks.has((2 * x + 1, 2 * y + 1, 0)))
    }
  }
}
