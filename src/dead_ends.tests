import ./level_file
import ./maze { explore }
import ./model
import ./samples { sample_level }
import ./space { Move }

// Gives each dead end as its way in, its size and its depth.
fn dead_ends_of(floor: Str, start: Str) -> List<(Text, Int, Int)> {
  level = level_file.parse("piece\nD\nfloor\n{floor}\nstart {start}").level
  maze = explore(level)
  find(level, maze).map(found => {
    (level_file.moves_text(maze.route_to(found.positions[0])), found.positions.size, found.depth)
  })
}

test "a corridor has none, and a side passage is one" {
  expect dead_ends_of("####G", "0 0") == []
  expect dead_ends_of("G##", "0 0") == []
  expect dead_ends_of("#####G\n...#..\n...#..", "1 0") == [("EES", 2, 2), ("W", 1, 1)]
}

test "a room with one door is a dead end, though the piece can go in circles there" {
  // Circling turns the die three ways, which makes 12 positions in the room and 3 in its doorway.
  // The two new ways lead on to 5 positions each in the corridor, and neither gets home.
  expect dead_ends_of("####G\n.#...\n.##..\n.##..", "0 0") == [("ES", 25, 11)]
}

test "a detour that rejoins the route isn't a dead end" {
  expect dead_ends_of("####G\n#...#\n#...#\n#...#\n#####", "0 0") == []
}

// The model's blocks, by number from the start's 0.
data Network { blocks: List<model.Block>, links: List<List<Int>>, is_home: List<Bool> }

fn network_of(level: Level) -> Network {
  blocks = model.distances(level).keys()
  links = blocks.map(block => {
    Move.all.filter_map(move => blocks.find(try model.rolled(level, block, move)))
  })

  Network { blocks, links, is_home: blocks.map(block => model.is_home(level, block)) }
}

// Follows the definition: tries every route that repeats no position, and marks those that get
// home.
fn mark_routes(network: Network, edit route: List<Int>, edit is_live: List<Bool>) {
  here = route[route.size - 1]
  if network.is_home[here] {
    for index in route { is_live[index] = true }
    return
  }

  for next in network.links[here] {
    if route.has(next) { continue }
    route.push(next)
    mark_routes(network, edit route, edit is_live)
    _ = route.pop()
  }
}

fn live_by_every_route(network: Network) -> List<Bool> {
  var route: List<Int> = [0], is_live = List.filled(network.blocks.size, false)
  mark_routes(network, edit route, edit is_live)
  is_live
}

// For levels with too many routes: blocks each position in turn, and sees what that cuts off.
fn live_by_blocking(network: Network) -> List<Bool> {
  all = List.filled_by(network.blocks.size, index => index)
  var is_live = all.map(_ => true)
  for door in all.filter(index => not network.is_home[index]) {
    ends = all.filter(index => index != door and (index == 0 or network.is_home[index]))
    reached = graph.reachable(ends, from => network.links[from].filter(to => to != door))
    for index in all {
      if index != door and not reached.has(index) { is_live[index] = false }
    }
  }

  is_live
}

test "the dead ends are just the positions that no real route passes" (seed: Int) {
  level = sample_level(seed)
  if model.fewest_moves(level) is none { return }
  network = network_of(level)
  is_live = live_by_blocking(network)
  if network.blocks.size <= 40 { expect is_live == live_by_every_route(network) }

  maze = explore(level)
  found = find(level, maze).flat_map(dead_end => dead_end.positions)
  var dead = Set<model.Block>()
  for index, block in network.blocks {
    if not is_live[index] { dead.add(block) }
  }

  expect found.size == dead.size
  expect Set.of(found.filter_map(index => model.block_after(level, maze.route_to(index)))) == dead
}
