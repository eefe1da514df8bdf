import ./helpers { Printout, drawn_level }
import ./level_file
import ./maze { explore }
import ./model
import ./report
import ./samples { each_sample, sample_level }
import ./space { Move, Tile }

// Gives each dead end as its way in, its size and its depth.
fn dead_ends_of(level: Level) -> List<(Text, Int, Int)> {
  maze = explore(level)
  find(level, maze).map(found => {
    (level_file.moves_text(maze.route_to(found.positions[0])), found.positions.size, found.depth)
  })
}

test "a corridor has none, and a side passage is one" {
  expect dead_ends_of(drawn_level("D", ["####G"])) == []
  expect dead_ends_of(drawn_level("D", ["G##"])) == []
  expect dead_ends_of(drawn_level("D", ["#####G", "...#..", "...#.."], "1 0"))
    == [("EES", 2, 2), ("W", 1, 1)]
}

test "a room with one door is a dead end, though the piece can go in circles there" {
  // Circling turns the die three ways, which makes 12 positions in the room and 3 in its doorway.
  // The two new ways lead on to 5 positions each in the corridor, and neither gets home.
  expect dead_ends_of(drawn_level("D", ["####G", ".#...", ".##..", ".##.."])) == [("ES", 25, 11)]
}

test "a detour that rejoins the route isn't a dead end" {
  expect dead_ends_of(drawn_level("D", ["####G", "#...#", "#...#", "#...#", "#####"])) == []
}

// The model's blocks, by number from the start's 0.
data Network { blocks: List<model.Block>, links: List<List<Int>>, is_home: List<Bool> }

fn network_of(level: Level) -> Network {
  blocks = model.distances(level).keys()
  links = blocks.map(block => {
    Move.all.filter_map(move => blocks.find(try model.rolled(level, block, move)))
  })

  Network { blocks, links, is_home: blocks.map(block => model.is_home(level, block)) }
}

// Follows the definition: tries every route that repeats no position, and marks those that get
// home.
fn mark_routes(network: Network, edit route: List<Int>, edit is_live: List<Bool>) {
  here = route[route.size - 1]
  if network.is_home[here] {
    for index in route { is_live[index] = true }
    return
  }

  for next in network.links[here] {
    if route.has(next) { continue }
    route.push(next)
    mark_routes(network, edit route, edit is_live)
    _ = route.pop()
  }
}

fn live_by_every_route(network: Network) -> List<Bool> {
  var route: List<Int> = [0], is_live = List.filled(network.blocks.size, false)
  mark_routes(network, edit route, edit is_live)
  is_live
}

// For levels with too many routes: blocks each position in turn, and sees what that cuts off.
fn live_by_blocking(network: Network) -> List<Bool> {
  all = List.filled_by(network.blocks.size, index => index)
  var is_live = all.map(_ => true)
  for door in all.filter(index => not network.is_home[index]) {
    ends = all.filter(index => index != door and (index == 0 or network.is_home[index]))
    reached = graph.reachable(ends, from => network.links[from].filter(to => to != door))
    for index in all {
      if index != door and not reached.has(index) { is_live[index] = false }
    }
  }

  is_live
}

test "the dead ends are just the positions that no real route passes" (seed: Int) {
  level = sample_level(seed)
  if model.fewest_moves(level) is none { return }
  network = network_of(level)
  is_live = live_by_blocking(network)
  if network.blocks.size <= 40 { expect is_live == live_by_every_route(network) }

  maze = explore(level)
  found = find(level, maze).flat_map(dead_end => dead_end.positions)
  var dead = Set<model.Block>()
  for index, block in network.blocks {
    if not is_live[index] { dead.add(block) }
  }

  expect found.size == dead.size
  expect Set.of(found.filter_map(index => model.block_after(level, maze.route_to(index)))) == dead
}

// The dead positions that the piece can get to from this one, without leaving the dead end.
fn room_of(network: Network, is_live: [Bool], dead: Int) -> List<Int> {
  graph.reachable([dead], from => network.links[from].filter(to => not is_live[to])).keys().sorted()
}

fn moves_to_back_out(network: Network, is_live: [Bool], dead: Int) -> Int {
  var within = Set.of([dead]), moves = 0
  while not within.any(index => is_live[index]) {
    within.extend(within.keys().flat_map(index => network.links[index]))
    moves += 1
  }

  moves
}

fn index_after(level: Level, network: Network, moves: [Move]) -> Int {
  block = model.block_after(level, moves) else panic("the way in falls")
  network.blocks.find(block) else panic("the way in crosses the goal")
}

fn printed_lines(level: Level) -> List<Text> {
  maze = explore(level)
  var printed = Printout {}
  report.dead_end_list(level, maze, find(level, maze), text => printed.add(text))
  printed.lines()
}

// Checks each printed row against the model, and that no dead end lacks a row.
fn expect_rows(level: Level) {
  network = network_of(level)
  is_live = live_by_blocking(network)
  distances = model.distances(level).values()
  lines = printed_lines(level)
  rows = lines.filter(line => line.words().first()?.to_int() is not none)

  var rooms = List<List<Int>>()
  for row in rows {
    [size, depth, letters] = row.words().list() else panic("a row has three columns")
    way_in = level_file.parse_moves(letters) else panic("they're moves")
    entered = index_after(level, network, way_in)
    door = index_after(level, network, way_in[..way_in.size - 1])
    expect is_live[door] and not is_live[entered]

    room = room_of(network, is_live, entered)
    expect not rooms.has(room) and rooms.all(earlier => earlier.size >= room.size)
    expect room.all(index => network.links[index].all(to => to == door or room.has(to)))
    expect size.to_int() == room.size
    expect depth.to_int() == room.map(index => moves_to_back_out(network, is_live, index)).max()
    expect way_in.size == room.map(index => distances[index]).min()
    rooms.push(room)
  }

  dead = is_live.count(live => not live)
  counts = "{dead} in {rooms.size.with_noun("dead end", "dead ends")}"
  expect rooms.sum(room => room.size) == dead
  expect lines[0]
    == "The piece can reach {is_live.size.with_noun("position", "positions")}, "
      + "with {if dead == 0 { "no dead end" } else { counts }}."
}

// The floors have to be rectangles.
fn expect_map(level: Level) {
  network = network_of(level)
  is_live = live_by_blocking(network)
  supports = network.blocks.map(block => model.support(level.floor, block))
  var map = List<Text>()
  for y, row in level.floor.rows {
    letters = List.filled_by(row.size, x => {
      tile = Tile { x, y }
      var borne = List<Bool>()
      for index, support in supports {
        if support.has(tile) { borne.push(is_live[index]) }
      }

      if row[x] is :gap { return "." }
      if borne.is_empty() { return "-" }
      if not borne.has(true) { return "x" }
      if tile == level.goal { "G" } else if row[x] is :fixed { "+" } else { "#" }
    })

    map.push("  " + letters.join(" "))
  }

  expect printed_lines(level).filter(line => line.starts_with(" ")).last_items(map.size) == map
}

test "each dead end is printed once, with its size, its depth and a shortest way in" (seed: Int) {
  level = sample_level(seed)
  if model.fewest_moves(level) is not none { expect_rows(level) }
}

test "the map marks just the tiles that bear the piece only in dead ends, or never" (seed: Int) {
  level = each_sample(seed)
  if model.fewest_moves(level) is not none { expect_map(level) }
}

// Whether some dead end has more moves within it than a tree would.
fn has_loop(maze: Maze, found: [DeadEnd]) -> Bool {
  found.any(dead_end => {
    dead_end.positions.sum(index => maze.positions[index].neighbors.size)
      > 2 * dead_end.positions.size
  })
}

test "levels with the rarer kinds of dead end agree with the model too" {
  var with_loop = 0, with_several_homes = 0, with_shared_door = 0
  for seed in 0..1000 {
    // Small pieces have room to go in circles.
    level = sample_level(seed, most_cubes: 3)
    maze = explore(level)
    if not maze.has_home(level) or maze.positions.size > 100 { continue }
    found = find(level, maze)
    doors = found.filter_map(dead_end => maze.positions[dead_end.positions[0]].arrival?.from)
    is_looped = has_loop(maze, found)
    has_homes = maze.positions.count(position => level.is_home(position.pose)) > 1
    shares_door = Set.of(doors).size < doors.size
    if is_looped { with_loop += 1 }
    if has_homes { with_several_homes += 1 }
    if shares_door { with_shared_door += 1 }
    if is_looped or has_homes or shares_door {
      expect_rows(level)
      expect_map(level)
    }
  }

  expect with_loop >= 5 and with_several_homes >= 5 and with_shared_door >= 5
}
