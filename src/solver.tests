import ./helpers { drawn_level }
import ./model
import ./samples { sample_level }

test "a die needs a detour to land its mark on the next tile" {
  level = drawn_level("U", ["###", "#G#", "###"], "0 1")
  moves = shortest_solution(level) else panic("it has a solution")
  expect moves.size == model.fewest_moves(level)
  expect level.replay(moves) == :home
}

test "the solver agrees with a model that moves each cube" (seed: Int) {
  level = sample_level(seed)
  found = shortest_solution(level)
  expect found?.size == model.fewest_moves(level)
  if found is some(moves) { expect model.wins(level, moves) }
}

test "the samples have long solutions, and levels with none" {
  lengths = List.filled_by(200, seed => shortest_solution(sample_level(seed))?.size)
  expect lengths.count(length => length is none) >= 20
  expect lengths.count(length => length is some(moves) and moves >= 5) >= 20
}

test "within a limit, it finds the same solution, or none if that's too long" (seed: Int) {
  level = sample_level(seed)
  moves = shortest_solution(level) else return
  expect shortest_within(level, moves.size) == moves
  expect shortest_within(level, moves.size - 1) is none
}
