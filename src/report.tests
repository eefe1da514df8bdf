import random
import ./maze { explore }
import ./model
import ./samples { sample_level }
import ./space { Side }

test "the check on a generated level refuses a text that's any other level, or none" {
  text = "piece\n#E\n#.\nfloor\n##G#\n####\nstart 0 0\nsolution E\n"
  file = level_file.parse(text)
  expect reads_as(text, file)

  (part, slip) = each(
    ("#E\n#.", "#E\n##"),
    ("#E", "#U"),
    ("####", "###."),
    ("G#", "#G"),
    ("0 0", "1 0"),
    ("n E", "n W"),
    ("solution E", ""),
    ("floor", ""),
  )

  expect not reads_as(text.replace(part, slip), file)
}

// The line that a replay shows for a block, but for which way its top and its north side face.
fn expect_shown(line: Str, label: Str, level: Level, block: model.Block) {
  west = block.cubes.map(cube => cube.0).sorted()[0].floor_div(2)
  north = block.cubes.map(cube => cube.1).sorted()[0].floor_div(2)
  expect line.starts_with("{label}: at {west},{north}; ")

  // The mark faces away from its cube, which is half a unit behind it.
  (x, y, z) = block.mark
  facing = Side.all.filter(side => {
    block.cubes.has((x - side.step().x, y - side.step().y, z - side.step().z))
  })

  support = model.support(level.floor, block).sorted_by(tile => (tile.y, tile.x))
  tiles = if support.is_empty() { "no tile" } else { support.map(at => "{at.x},{at.y}").join(" ") }
  expect line.ends_with(", mark {facing[0].name}; on {tiles}")
}

test "a replay shows each of the model's positions, and ends as the model does" (seed: Int) {
  level = sample_level(seed)

  // Most moves that would fall are left out, or few replays would get far.
  var rng = random.new(seed)
  var moves = List<Move>()
  var blocks: List<model.Block> = [model.start_of(level)]
  var has_fallen = false
  for _ in 0..rng.below(40) {
    move = Move.all[rng.below(4)]
    next = model.tipped(blocks[moves.size], move)
    has_fallen = not model.stands(level.floor, next) and rng.below(20) == 0
    if not has_fallen and not model.stands(level.floor, next) { continue }
    moves.push(move)
    blocks.push(next)
    if has_fallen { break }
  }

  // Nothing is played after a fall.
  given = if has_fallen { moves + [moves[0]] } else { moves }
  var printed = List<u8>()
  is_won = replay(level, given, false, text => printed.extend(text))
  lines = (printed.utf8() else panic("it's text")).lines()
  expect lines.size == blocks.size + 1
  for at, block in blocks {
    expect_shown(
      lines[at],
      if at == 0 { "start" } else { "{at} {moves[at - 1].name}" },
      level,
      block,
    )
  }

  expect is_won == (not has_fallen and model.is_home(level, blocks[moves.size]))
  verb = if is_won { "is" } else { "isn't" }
  expect lines[blocks.size]
    == if has_fallen {
      "The piece falls on move {moves.size}."
    } else {
      "The marked face {verb} on the goal after {moves.size.with_noun("move", "moves")}."
    }
}

test "with no solution, the map stars just the tiles where the model's mark lands" (seed: Int) {
  level = sample_level(seed)
  if model.fewest_moves(level) is not none { return }
  marks = model.distances(level).keys().map(block => block.mark)
  var printed = List<u8>()
  no_solution(level, explore(level), text => printed.extend(text))
  lines = (printed.utf8() else panic("it's text")).lines()
  expect lines[0].contains("can reach {marks.size.with_noun("position", "positions")}, ")
  for y, row in level.floor.rows {
    for x, is_tile in row {
      is_starred = lines.get(y + 1)?.get(2 * x + 2) == '*'
      expect is_starred == (is_tile and marks.has((2 * x + 1, 2 * y + 1, 0)))
    }
  }
}
