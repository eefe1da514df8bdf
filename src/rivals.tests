import random
import ./level_file
import ./model
import ./samples { each_sample, fixed_sample, sample_level }

// Wanders for a while, and then takes a shortest way home, so it may cross the goal on the way.
fn winning_moves(level: Level, seed: Int) -> List<Move>? {
  var rng = random.new(seed), moves = List<Move>(), pose = level.start
  for _ in 0..rng.below(12) {
    move = Move.all[rng.below(4)]
    if moves.last() == move.opposite() { continue }
    pose = level.step(pose, move) else continue
    moves.push(move)
  }

  moves + try solver.shortest_solution(Level { ..level, start: pose })
}

fn model_rival(level: Level, moves: [Move]) -> Text? {
  model.shortest_solutions(level).first_where(letters => letters != model.spelled(moves))
}

// Returns the level with just its fixed tiles, and those that bear the model's block on its way.
fn model_bare(level: Level, moves: [Move]) -> Level {
  var bare = level
  for edit row in bare.floor.rows {
    for edit square in row {
      if square is :plain { square = :gap }
    }
  }

  for played in 0..=moves.size {
    block = model.block_after(level, moves[..played]) else panic("the moves win")
    for tile in model.support(level.floor, block) {
      bare.floor.rows[tile.y][tile.x] = level.floor.rows[tile.y][tile.x]
    }
  }

  bare
}

test "enforce keeps the tiles that the model does, or names the same rival" (
  sample: Int,
  seed: Int,
) {
  level = each_sample(sample)
  moves = winning_moves(level, seed) else return
  var expected = model_bare(level, moves)
  if model_rival(expected, moves) is some(letters) {
    rival = level_file.parse_moves(letters) else panic("they're moves")
    expect enforce(level, moves) fails :rival(named) and named == rival
    return
  }

  for y, row in level.floor.rows {
    for x, square in row {
      var tried = copy expected
      tried.floor.rows[y][x] = square
      if model_rival(tried, moves) is none { expected = tried }
    }
  }

  expect enforce(level, moves) == expected
}

test "the samples have moves that are refused, and moves that need tiles removed" {
  var refused = 0, cut = 0
  for seed in 0..200 {
    level = sample_level(seed)
    moves = winning_moves(level, seed) else continue
    enforced = enforce(level, moves) catch _ {
      refused += 1
      continue
    }

    if enforced != level { cut += 1 }
  }

  expect refused >= 20 and cut >= 20
}

test "the samples have moves that fixed tiles rule out, and moves that they cost other tiles" {
  var refused = 0, moved = 0
  for seed in 0..200 {
    moves = winning_moves(sample_level(seed), seed) else continue
    plain = enforce(sample_level(seed), moves) catch _ { continue }
    fixed = enforce(fixed_sample(seed), moves) catch _ {
      refused += 1
      continue
    }

    if fixed.floor.tiles() != plain.floor.tiles() { moved += 1 }
  }

  expect refused >= 3 and moved >= 3
}

test "moves that don't win in the model are refused" (sample: Int, moves: List<Move>) {
  level = each_sample(sample)
  if not model.wins(level, moves) { expect enforce(level, moves) fails :no_win }
}
