import random
import ./level_file
import ./model
import ./samples { sample_level }

// Wanders for a while, and then takes a shortest way home, so it may cross the goal on the way.
fn winning_moves(level: Level, seed: Int) -> List<Move>? {
  var rng = random.new(seed), moves = List<Move>(), pose = level.start
  for _ in 0..rng.below(12) {
    move = Move.all[rng.below(4)]
    if moves.last() == move.opposite() { continue }
    pose = level.step(pose, move) else continue
    moves.push(move)
  }

  moves + try solver.shortest_solution(Level { ..level, start: pose })
}

fn model_rival(level: Level, moves: [Move]) -> Text? {
  model.shortest_solutions(level).first_where(letters => letters != model.spelled(moves))
}

// Returns the level with just the tiles that bear the model's block during the moves.
fn model_bare(level: Level, moves: [Move]) -> Level {
  var bare = level
  for tile in level.floor.tiles() { bare.floor.set(tile, false) }
  for played in 0..=moves.size {
    block = model.block_after(level, moves[..played]) else panic("the moves win")
    for tile in model.support(level.floor, block) { bare.floor.set(tile, true) }
  }

  bare
}

test "enforce keeps the tiles that the model does, or names the same rival" (
  sample: Int,
  seed: Int,
) {
  level = sample_level(sample)
  moves = winning_moves(level, seed) else return
  var expected = model_bare(level, moves)
  if model_rival(expected, moves) is some(letters) {
    rival = level_file.parse_moves(letters) else panic("they're moves")
    expect enforce(level, moves) fails :rival(named) and named == rival
    return
  }

  for y, row in level.floor.rows {
    for x, square in row {
      var tried = copy expected
      tried.floor.set(Tile { x, y }, square is not :gap)
      if model_rival(tried, moves) is none { expected = tried }
    }
  }

  expect enforce(level, moves) == expected
}

test "the samples have moves that are refused, and moves that need tiles removed" {
  var refused = 0, cut = 0
  for seed in 0..200 {
    level = sample_level(seed)
    moves = winning_moves(level, seed) else continue
    enforced = enforce(level, moves) catch _ {
      refused += 1
      continue
    }

    if enforced != level { cut += 1 }
  }

  expect refused >= 20 and cut >= 20
}

test "moves that don't win in the model are refused" (sample: Int, moves: List<Move>) {
  level = sample_level(sample)
  if not model.wins(level, moves) { expect enforce(level, moves) fails :no_win }
}
