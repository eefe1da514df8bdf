// What the commands print.
//
// A list or a map can be far larger than its level, so reports are printed a line at a time.
import ./dead_ends { DeadEnd }
import ./generator { Puzzle, Settings }
import ./level { Ending, Level }
import ./level_file { LevelFile }
import ./maze { Maze }
import ./rivals { Refusal }
import ./solutions { Solutions }
import ./space { Move, Pose, Tile }

// Prints each position of a replay and how it ends, and returns whether the piece is home.
pub fn replay<E>(
  level: Level,
  moves: [Move],
  with_pictures: Bool,
  print: fn([u8]) fails E,
) -> Bool {
  claim if succeeds { result == level.is_solved_by(moves) }

  ending = level.replay(moves)
  played = if ending is :fell(number) { moves[..number] } else { moves }
  var poses: List<Pose> = [level.start]
  for at, move in played { poses.push(level.piece.roll(poses[at], move)) }

  frame = frame_around(level, poses)
  for at, pose in poses {
    label = if at == 0 { "start" } else { "{at} {played[at - 1].name}" }
    print("{label}: {position(level, pose)}\n")
    if with_pictures {
      floor_map(level, frame, piece_letters(level, pose), print)
      print("\n")
    }
  }

  print("{ending_sentence(ending, moves)}\n")
  ending is :home
}

fn ending_sentence(ending: Ending, moves: [Move]) -> Text {
  match ending {
    :home => "The marked face is on the goal after {move_count(moves.size)}."
    :elsewhere => "The marked face isn't on the goal after {move_count(moves.size)}."
    :fell(number) => "The piece falls on move {number}."
  }
}

pub fn solution<E>(moves: [Move], print: fn([u8]) fails E) {
  if moves.is_empty() {
    print("The marked face starts on the goal.\n")
  } else {
    print("The shortest solution has {move_count(moves.size)}:\n")
    print("{level_file.moves_text(moves)}\n")
  }
}

// Prints how many there are, and the first `most` of them.
pub fn solution_list<E>(level: Level, found: Solutions, most: Int, print: fn([u8]) fails E) {
  proved require found.are_of(level)

  if found.length == 0 { return solution([], print) }
  count = found.count.decimal().with_commas()
  noun = if found.count.to_int() == 1 { "solution" } else { "solutions" }
  print("The level has {count} shortest {noun} of {move_count(found.length)}:\n")
  for place in 0..most {
    moves = found.nth(level, place) else return
    print("{level_file.moves_text(moves)}\n")
  }

  more = found.count.sub_int(most)
  if not more.is_zero() { print("and {more.decimal().with_commas()} more\n") }
}

// An odd shape can put its mark on few tiles, so this shows the designer where a goal could go.
pub fn no_solution<E>(level: Level, maze: Maze, print: fn([u8]) fails E) {
  proved require level.has_no_solution() and maze.is_of(level)

  landings = maze.landings(level)
  reached = "There's no solution. The piece can reach {position_count(maze.positions.size)}"
  if landings.is_empty() {
    print("{reached}, and its mark lands on no tile.\n")
  } else {
    print("{reached}, and its mark lands only on *:\n")
    letters = Map.of(landings.keys(), tile => (tile, u8('*')))
    floor_map(level, frame_around(level, []), letters, print)
  }
}

pub fn dead_end_list<E>(level: Level, maze: Maze, found: [DeadEnd], print: fn([u8]) fails E) {
  proved require maze.is_of(level) and dead_ends.are_all_of(found, level, maze)

  reached = "The piece can reach {position_count(maze.positions.size)}"
  if found.is_empty() {
    print("{reached}, with no dead end.\n")
  } else {
    total = found.sum(dead_end => dead_end.positions.size).with_commas()
    print("{reached}, with {total} in {found.size.with_noun("dead end", "dead ends")}.\n")
    print("\n")
    print("positions  depth  way in (the last move is the wrong turn)\n")
  }

  for dead_end in found {
    size = "{dead_end.positions.size}".pad_start(9)
    depth = "{dead_end.depth}".pad_start(5)
    print("{size}  {depth}  {level_file.moves_text(maze.route_to(dead_end.positions[0]))}\n")
  }

  print("\n")
  print("Tiles that bear the piece only in dead ends are x, and those that never do are -:\n")
  floor_map(level, frame_around(level, []), idle_tiles(level, maze, found), print)
}

fn idle_tiles(level: Level, maze: Maze, found: [DeadEnd]) -> Map<Tile, u8> {
  claim every tile: Tile {
    result.get(tile) == idle_letter(level, maze, found, tile, maze.positions.size)
  }

  dead = Set.of(found.flat_map(dead_end => dead_end.positions))
  prove every index: Int { dead.has(index) == dead_ends.lists(found, index) }
  var letters = Map.of(level.floor.tiles(), tile => (tile, u8('-')))
  for index, position in maze.positions {
    invariant every tile: Tile {
      letters.get(tile) == idle_letter(level, maze, found, tile, index)
    }

    support = level.support(position.pose)
    for at, tile in support {
      invariant every other: Tile {
        letters.get(other) == idle_letter(
          level,
          maze,
          found,
          other,
          if support[..at].has(other) { index + 1 } else { index },
        )
      }

      if not dead.has(index) {
        _ = letters.swap_remove(tile)
      } else if letters.has(tile) {
        letters[tile] = 'x'
      }
    }
  }

  letters
}

// How the map marks a square, going by the first `count` positions.
spec fn idle_letter(level: Level, maze: Maze, found: [DeadEnd], tile: Tile, count: Int) -> u8? {
  if not level.floor.has(tile) { return none }
  if every index in 0..count { not bears(level, maze, tile, index) } { return '-' }
  if every index in 0..count {
    not bears(level, maze, tile, index) or dead_ends.lists(found, index)
  } {
    return 'x'
  }

  none
}

spec fn bears(level: Level, maze: Maze, tile: Tile, index: Int) -> Bool {
  maze.positions.get(index) is some(position)
    and level.support(position.pose) returns _
    and level.support(position.pose).has(tile)
}

pub fn generated(original: Puzzle, puzzle: Puzzle, settings: Settings) -> Text {
  proved require if settings.kind is :unique {
    rivals.is_only_shortest(puzzle.level, puzzle.solution)
  }

  claim level_file.parse(result) == LevelFile { level: puzzle.level, solution: puzzle.solution }

  outcome = match settings.kind {
    :plain => "The shortest solution has {move_count(puzzle.solution.size)}, "
      + "up from {original.solution.size.with_commas()}."
    :unique => only_solution(puzzle)
  }

  removed = removed_count(original.level, puzzle.level)
  puzzle_file("Seed {settings.seed} removed {removed}. {outcome}", puzzle)
}

pub fn enforced(original: Level, puzzle: Puzzle) -> Text {
  proved require rivals.is_only_shortest(puzzle.level, puzzle.solution)
  claim level_file.parse(result) == LevelFile { level: puzzle.level, solution: puzzle.solution }

  puzzle_file("Removed {removed_count(original, puzzle.level)}. {only_solution(puzzle)}", puzzle)
}

fn only_solution(puzzle: Puzzle) -> Text {
  proved require rivals.is_only_shortest(puzzle.level, puzzle.solution)

  "The only shortest solution has {move_count(puzzle.solution.size)}."
}

fn removed_count(original: Level, level: Level) -> Text {
  (original.floor.tiles().size - level.floor.tiles().size).with_noun("tile", "tiles")
}

// Returns a level file, which begins with a comment on how it was made. The piece has to have come
// from a file, so that its cubes are in the order that they'll be read back in.
fn puzzle_file(comment: Str, puzzle: Puzzle) -> Text {
  claim level_file.parse(result) == LevelFile { level: puzzle.level, solution: puzzle.solution }

  file = LevelFile { level: puzzle.level, solution: puzzle.solution }
  text = "// {comment}\n{file.text()}"
  if not reads_as(text, file) { panic("a level reads back as it was written") }
  text
}

fn reads_as(text: Str, file: LevelFile) -> Bool {
  (level_file.parse(text) == file) catch _ { false }
}

pub fn nothing_harder(original: Puzzle, settings: Settings) -> Text {
  var text = "found no harder level"
  if settings.kind is :unique { text.add(" with one shortest solution") }
  if settings.max_moves is some(limit) { text.add(" within {move_count(limit)}") }
  text.add("; this one takes {move_count(original.solution.size)}")
  if generator.has_room(original, settings) {
    text.add("; another --seed or more --rounds may find one")
  }

  text
}

pub fn not_enforced(level: Level, moves: [Move], refusal: Refusal) -> Text {
  match refusal {
    :no_win => ending_sentence(level.replay(moves), moves)
    :rival(rival) if rival.is_empty() =>
      "the marked face starts on the goal, so the shortest solution has no moves"
    :rival(rival) => {
      fixed = if level.floor.has_fixed_tiles() { "the fixed tiles and " } else { "" }
      "{fixed}the tiles that these moves use allow another solution, "
        + "of {move_count(rival.size)}: {level_file.moves_text(rival)}"
    }
  }
}

fn position_count(count: Int) -> Text { count.with_noun("position", "positions") }

fn move_count(count: Int) -> Text { count.with_noun("move", "moves") }

fn position(level: Level, pose: Pose) -> Text {
  turned = pose.orientation
  top = turned.facing(:up).name
  north = turned.facing(:north).name
  mark = turned.facing(level.piece.mark.side).name
  support = level.support(pose).sorted_by(tile => (tile.y, tile.x))
  tiles = support.map(tile => "{tile.x},{tile.y}").join(" ")
  "at {pose.x},{pose.y}; top faces {top}, north side {north}, mark {mark}; "
    + if support.is_empty() { "on no tile" } else { "on {tiles}" }
}

// The squares that a picture shows. `east` and `south` are just outside it.
data Frame { west: Int, north: Int, east: Int, south: Int }

// The piece may hang over the floor's edge, and all of a replay's pictures should line up.
fn frame_around(level: Level, poses: [Pose]) -> Frame {
  var frame = Frame { west: 0, north: 0, east: 0, south: level.floor.rows.size }
  for row in level.floor.rows { frame.east = max(frame.east, row.size) }
  for pose in poses {
    frame = Frame {
      west: min(frame.west, pose.x),
      north: min(frame.north, pose.y),
      east: max(frame.east, pose.x + level.piece.length(pose.orientation.east)),
      south: max(frame.south, pose.y + level.piece.length(pose.orientation.south)),
    }
  }

  frame
}

// Shows the piece from above as o, and its marked cube as m. They're capitals over a tile that
// bears weight.
fn piece_letters(level: Level, pose: Pose) -> Map<Tile, u8> {
  var letters = Map<Tile, u8>()
  for cube in level.piece.cubes {
    placed = level.piece.place(cube, pose)
    edit letter = letters.get_or_insert(Tile { x: placed.x, y: placed.y }, 'o')
    if cube == level.piece.mark.cube { letter = 'm' }
  }

  for tile in level.support(pose) { letters[tile] = letters[tile].upper_ascii() }

  letters
}

// Draws the floor, with some of its squares replaced by letters.
fn floor_map<E>(level: Level, frame: Frame, letters: Map<Tile, u8>, print: fn([u8]) fails E) {
  for y in frame.north..frame.south {
    var line = " "
    for x in frame.west..frame.east {
      tile = Tile { x, y }
      line.push(' ')
      line.push(letters.get(tile) else level_file.square_letter(level, tile))
    }

    line.push('\n')
    print(line)
  }
}
