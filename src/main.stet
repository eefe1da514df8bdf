// The command line. Only this module reads files or prints.
import cli
import io
import system
import ./dead_ends
import ./generator { Kind, Puzzle, Settings }
import ./level { Level }
import ./level_file { LevelFile }
import ./maze
import ./report
import ./rivals
import ./solutions
import ./solver
import ./space { Move }

// Solves and generates puzzles in which a block of joined cubes tips across a tiled floor, and must
// land its marked face on the goal. LEVEL is a file, or - for standard input.
data Options { command: Command }

type Command =
  | solve(level: cli.FileOrDash)                        // find a shortest solution
  | solutions(level: cli.FileOrDash, SolutionsOptions)  // count and list the shortest solutions
  // show each position of some moves, such as ENNW, or else of the level's own solution
  | replay(level: cli.FileOrDash, moves: Text?, ReplayOptions)
  | dead_ends(level: cli.FileOrDash)  // list the turns that the player has to back out of
  // remove tiles, and print a harder level, which with --unique has one shortest solution
  | generate(level: cli.FileOrDash, GenerateOptions)
  // remove tiles, so that some moves, or else the level's own, are its only shortest solution
  | enforce(level: cli.FileOrDash, moves: Text?)

data SolutionsOptions {
  list: Positive = 10,  // list this many, in alphabetical order
}

data ReplayOptions {
  draw: Bool,  // draw the piece on the floor after each move
}

data GenerateOptions {
  seed: Int = 1,          // another seed gives another level
  rounds: Positive = 10,  // more rounds find longer solutions
  max_moves: Positive?,   // keep the shortest solution within this many moves
  unique: Bool = false,   // leave only one shortest solution
}

type Positive = Int where it >= 1

Options is cli.Cli { command as "COMMAND" }
SolutionsOptions is cli.Cli
ReplayOptions is cli.Cli
GenerateOptions is cli.Cli

type Failure = bad_input(Text) | unsolvable | nothing_harder(Text) | not_enforced(Text)

fn read_level(file: cli.FileOrDash) -> LevelFile {
  bytes = io.reader_or_stdin(file.path()).read_all() catch e { fail Failure.bad_input("{e}") }
  text = bytes.utf8() else fail Failure.bad_input("{file.text()}: the level isn't UTF-8 text")
  level_file.parse(text.trim_prefix("\u{feff}")) catch mistake {
    line = if mistake.line is some(number) { ":{number}" } else { "" }
    fail Failure.bad_input("{file.text()}{line}: {mistake.message}")
  }
}

fn moves_to_play(given: Text?, file: LevelFile) -> List<Move>? {
  letters = given else return file.solution
  level_file.parse_moves(letters) else fail Failure.bad_input(level_file.bad_moves)
}

// Each command returns whether its answer is yes: that there's a solution, for example.
fn solve(level: Level, print: fn([u8]) fails io.Error) -> Bool {
  claim before report.solution(shown, _) { solver.is_shortest(level, shown) }
  claim if succeeds { result == not level.has_no_solution() }

  moves = solver.shortest_solution(level) else {
    report.no_solution(level, maze.explore(level), print)
    return false
  }

  report.solution(moves, print)
  true
}

fn list_solutions(level: Level, most: Int, print: fn([u8]) fails io.Error) -> Bool {
  claim if succeeds { result == not level.has_no_solution() }

  found = solutions.find(level) else {
    report.no_solution(level, maze.explore(level), print)
    return false
  }

  report.solution_list(level, found, most, print)
  true
}

fn list_dead_ends(level: Level, print: fn([u8]) fails io.Error) -> Bool {
  claim if succeeds and not result { level.has_no_solution() }

  reached = maze.explore(level)
  if not reached.has_home(level) {
    report.no_solution(level, reached, print)
    return false
  }

  report.dead_end_list(level, reached, dead_ends.find(level, reached), print)
  true
}

// Failures go to standard error, since the output is usually saved as a level.
fn generate(level: Level, options: GenerateOptions) -> Text {
  spec kind = if options.unique { Kind.unique } else { Kind.plain }
  claim (fails :unsolvable) == level.has_no_solution()
  claim if fails :nothing_harder(_) {
    generator.no_one_tile_hardens(level, kind, options.max_moves)
  }

  // This is about the text, since that's what will be played.
  claim if succeeds {
    file = level_file.parse(result)
    file.solution is some(moves)
      and generator.is_generated(file.level, moves, level, kind, options.max_moves)
  }

  solution = solver.shortest_solution(level) else fail Failure.unsolvable
  original = Puzzle { level, solution }
  settings = options.settings()
  puzzle = generator.harden(original, settings)
    else fail Failure.nothing_harder(report.nothing_harder(original, settings))

  report.generated(original, puzzle, settings)
}

fn GenerateOptions.settings(self) -> Settings {
  kind: Kind = if @unique { :unique } else { :plain }
  Settings { kind, seed: @seed, rounds: @rounds, max_moves: @max_moves }
}

fn enforce(level: Level, moves: [Move]) -> Text {
  claim if succeeds {
    file = level_file.parse(result)
    file.solution is some(written)
      and written == moves
      and rivals.is_enforced(file.level, moves, level)
  }

  enforced = rivals.enforce(level, moves) catch refusal {
    fail Failure.not_enforced(report.not_enforced(level, moves, refusal))
  }

  report.enforced(level, Puzzle { level: enforced, solution: moves })
}

fn run(command: Command, print: fn([u8]) fails io.Error) -> Bool {
  match command {
    :solve(path) => solve(read_level(path).level, print)
    :solutions(path, options) => list_solutions(read_level(path).level, options.list, print)
    :replay(path, moves, options) => {
      file = read_level(path)
      report.replay(file.level, moves_to_play(moves, file) else [], options.draw, print)
    }
    :dead_ends(path) => list_dead_ends(read_level(path).level, print)
    :generate(path, options) => {
      print(generate(read_level(path).level, options))
      true
    }
    :enforce(path, given) => {
      file = read_level(path)
      moves = moves_to_play(given, file)
        else fail Failure.bad_input("give the moves to enforce, or a level with a solution line")
      print(enforce(file.level, moves))
      true
    }
  }
}

fn report_error(exit_code: u8, message: Str) -> u8 {
  io.report(exit_code, "oddblock: {system.unquoted_line(message)}")
}

fn main() -> u8 {
  var is_yes = true
  io.with_stdout(print => {
    options = cli.read<Options>("oddblock", prints_help: false) catch e {
      if e.reason is not :help { fail e }
      for line in e.help { print("{line.unquoted()}\n") }
      return
    }

    is_yes = run(options.command, print)
  }) catch e {
    return match e {
      cli.Error(mistake) => cli.report(mistake)
      Failure(:unsolvable) =>
        report_error(1, "the level has no solution; solve shows where a goal could go")
      Failure(:nothing_harder(message) | :not_enforced(message)) => report_error(1, message)
      Failure(:bad_input(message)) => report_error(2, message)
      io.Error(lost) => report_error(3, "the output is incomplete: {lost.text()}")
    }
  }

  if is_yes { 0 } else { 1 }
}
