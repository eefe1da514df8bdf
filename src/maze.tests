import ./helpers { drawn_level }
import ./model
import ./samples { sample_level }

test "orientations that look alike are one position" {
  // A die's mark can face six ways on each of nine tiles, however the die is spun about the mark.
  level = drawn_level("U", ["###.G", "###", "###"])
  maze = explore(level)
  expect maze.positions.size == 54
  expect maze.landings(level).size == 9
}

test "a mark that hangs over a gap hasn't landed" {
  level = drawn_level("##D", ["#G"])
  expect explore(level).landings(level).is_empty()
}

test "the positions and their routes are the model's" (seed: Int) {
  level = sample_level(seed)
  maze = explore(level)
  var found = Map<model.Block, Int>()
  for index, position in maze.positions {
    route = maze.route_to(index)
    expect route.size == position.distance
    found[model.block_after(level, route) else panic("the route falls")] = position.distance
  }

  expect found.size == maze.positions.size
  expect found == model.distances(level)
}

test "the mark can land on just the tiles that would make a solvable goal" (seed: Int) {
  level = sample_level(seed)
  if model.fewest_moves(level) is not none { return }
  landings = explore(level).landings(level)
  blocks = model.distances(level).keys()
  for goal in level.floor.tiles() {
    expect landings.has(goal) == blocks.any(block => model.is_home(Level { ..level, goal }, block))
  }
}
