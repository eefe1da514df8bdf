import ./helpers { drawn_level }
import ./maze { explore }
import ./samples { sample_level }

fn ranks_of(level: Level) -> List<Int?> { rank(level, explore(level)) }

test "a corridor climbs to its goal, and a side passage has no rank" {
  expect ranks_of(drawn_level("D", ["G"])) == [1]
  expect ranks_of(drawn_level("D", ["####G"])) == [0, 1, 2, 3, 5]
  expect ranks_of(drawn_level("D", ["#####G"], "1 0")).map(found => found is not none)
    == [true, true, false, true, true, true]
}

test "from each ranked position, the ranks fall to the start and climb to the goal" (seed: Int) {
  level = sample_level(seed)
  maze = explore(level)
  if not maze.has_home(level) { return }
  ranks = rank(level, maze)
  for index, position in maze.positions {
    here = ranks[index] else continue
    if level.is_home(position.pose) { continue }
    around = position.neighbors.filter_map(to => ranks[to])
    expect around.any(other => other < here) == (index != 0)
    expect around.any(other => other > here)
  }
}
