// Puts the commands' answers into words.
//
// A list or a map can be far larger than its level, so reports are printed a line at a time.
import ./dead_ends { DeadEnd }
import ./generator { Puzzle, Settings }
import ./idle_tiles
import ./level { Ending, Level }
import ./level_file { LevelFile }
import ./maze { Maze }
import ./pictures
import ./rivals { Refusal }
import ./solutions { Solutions }
import ./space { Move, Pose }

// Prints each position of a replay and how it ends, and returns whether the piece is home.
pub fn replay<E>(
  level: Level,
  moves: [Move],
  with_pictures: Bool,
  print: fn([u8]) fails E,
) -> Bool {
  claim if succeeds { result == level.is_solved_by(moves) }

  ending = level.replay(moves)
  played = if ending is :fell(number) { moves[..number] } else { moves }
  var poses: List<Pose> = [level.start]
  for at, move in played { poses.push(level.piece.roll(poses[at], move)) }

  frame = pictures.frame_around(level, poses)
  for at, pose in poses {
    label = if at == 0 { "start" } else { "{at} {played[at - 1].name}" }
    print("{label}: {position(level, pose)}\n")
    if with_pictures {
      pictures.draw_piece(level, pose, frame, print)
      print("\n")
    }
  }

  print("{ending_sentence(ending, moves)}\n")
  ending is :home
}

fn ending_sentence(ending: Ending, moves: [Move]) -> Text {
  match ending {
    :home => "The marked face is on the goal after {move_count(moves.size)}."
    :elsewhere => "The marked face isn't on the goal after {move_count(moves.size)}."
    :fell(number) => "The piece falls on move {number}."
  }
}

pub fn solution<E>(moves: [Move], print: fn([u8]) fails E) {
  if moves.is_empty() {
    print("The marked face starts on the goal.\n")
  } else {
    print("The shortest solution has {move_count(moves.size)}:\n")
    print("{level_file.moves_text(moves)}\n")
  }
}

// Prints how many there are, and the first `most` of them.
pub fn solution_list<E>(level: Level, found: Solutions, most: Int, print: fn([u8]) fails E) {
  proved require found.are_of(level)

  if found.length == 0 { return solution([], print) }
  count = found.count.decimal().with_commas()
  noun = if found.count.to_int() == 1 { "solution" } else { "solutions" }
  print("The level has {count} shortest {noun} of {move_count(found.length)}:\n")
  for place in 0..most {
    moves = found.nth(level, place) else return
    print("{level_file.moves_text(moves)}\n")
  }

  more = found.count.sub_int(most)
  if not more.is_zero() { print("and {more.decimal().with_commas()} more\n") }
}

// An odd shape can put its mark on few tiles, so this shows the designer where a goal could go.
pub fn no_solution<E>(level: Level, maze: Maze, print: fn([u8]) fails E) {
  proved require level.has_no_solution() and maze.is_of(level)

  landings = maze.landings(level)
  reached = "There's no solution. The piece can reach {position_count(maze.positions.size)}"
  if landings.is_empty() {
    print("{reached}, and its mark lands on no tile.\n")
  } else {
    print("{reached}, and its mark lands only on *:\n")
    letters = Map.of(landings.keys(), tile => (tile, u8('*')))
    pictures.draw_map(level, letters, print)
  }
}

pub fn dead_end_list<E>(level: Level, maze: Maze, found: [DeadEnd], print: fn([u8]) fails E) {
  proved require maze.is_of(level) and dead_ends.are_all_of(found, level, maze)

  reached = "The piece can reach {position_count(maze.positions.size)}"
  if found.is_empty() {
    print("{reached}, with no dead end.\n")
  } else {
    total = found.sum(dead_end => dead_end.positions.size).with_commas()
    print("{reached}, with {total} in {found.size.with_noun("dead end", "dead ends")}.\n")
    print("\n")
    print("positions  depth  way in (the last move is the wrong turn)\n")
  }

  for dead_end in found {
    size = "{dead_end.positions.size}".pad_start(9)
    depth = "{dead_end.depth}".pad_start(5)
    print("{size}  {depth}  {level_file.moves_text(maze.route_to(dead_end.positions[0]))}\n")
  }

  print("\n")
  print("Tiles that bear the piece only in dead ends are x, and those that never do are -:\n")
  pictures.draw_map(level, idle_tiles.find(level, maze, found), print)
}

pub fn generated(original: Puzzle, puzzle: Puzzle, settings: Settings) -> Text {
  proved require if settings.kind is :unique {
    rivals.is_only_shortest(puzzle.level, puzzle.solution)
  }

  claim level_file.parse(result) == LevelFile { level: puzzle.level, solution: puzzle.solution }

  outcome = match settings.kind {
    :plain => "The shortest solution has {move_count(puzzle.solution.size)}, "
      + "up from {original.solution.size.with_commas()}."
    :unique => only_solution(puzzle)
  }

  removed = removed_count(original.level, puzzle.level)
  puzzle_file("Seed {settings.seed} removed {removed}. {outcome}", puzzle)
}

pub fn enforced(original: Level, puzzle: Puzzle) -> Text {
  proved require rivals.is_only_shortest(puzzle.level, puzzle.solution)
  claim level_file.parse(result) == LevelFile { level: puzzle.level, solution: puzzle.solution }

  puzzle_file("Removed {removed_count(original, puzzle.level)}. {only_solution(puzzle)}", puzzle)
}

fn only_solution(puzzle: Puzzle) -> Text {
  proved require rivals.is_only_shortest(puzzle.level, puzzle.solution)

  "The only shortest solution has {move_count(puzzle.solution.size)}."
}

fn removed_count(original: Level, level: Level) -> Text {
  (original.floor.tiles().size - level.floor.tiles().size).with_noun("tile", "tiles")
}

fn puzzle_file(comment: Str, puzzle: Puzzle) -> Text {
  LevelFile { level: puzzle.level, solution: puzzle.solution }.checked_text(comment)
}

pub fn nothing_harder(original: Puzzle, settings: Settings) -> Text {
  var text = "found no harder level"
  if settings.kind is :unique { text.add(" with one shortest solution") }
  if settings.max_moves is some(limit) { text.add(" within {move_count(limit)}") }
  text.add("; this one takes {move_count(original.solution.size)}")
  if generator.has_room(original, settings) {
    text.add("; another --seed or more --rounds may find one")
  }

  text
}

pub fn not_enforced(level: Level, moves: [Move], refusal: Refusal) -> Text {
  match refusal {
    :no_win => ending_sentence(level.replay(moves), moves)
    :rival(rival) if rival.is_empty() =>
      "the marked face starts on the goal, so the shortest solution has no moves"
    :rival(rival) => {
      fixed = if level.floor.has_fixed_tiles() { "the fixed tiles and " } else { "" }
      "{fixed}the tiles that these moves use allow another solution, "
        + "of {move_count(rival.size)}: {level_file.moves_text(rival)}"
    }
  }
}

fn position_count(count: Int) -> Text { count.with_noun("position", "positions") }

fn move_count(count: Int) -> Text { count.with_noun("move", "moves") }

fn position(level: Level, pose: Pose) -> Text {
  turned = pose.orientation
  top = turned.facing(:up).name
  north = turned.facing(:north).name
  mark = turned.facing(level.piece.mark.side).name
  support = level.support(pose).sorted_by(tile => (tile.y, tile.x))
  tiles = support.map(tile => "{tile.x},{tile.y}").join(" ")
  "at {pose.x},{pose.y}; top faces {top}, north side {north}, mark {mark}; "
    + if support.is_empty() { "on no tile" } else { "on {tiles}" }
}
