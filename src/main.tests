// These tests run the real main on a simulated machine.
import server/scenarios { CommandResult, run_command, start_command }
import ./helpers { Printout, drawn_level, ell_piece, level_text, lines, open_rows, tower_piece }
import ./model
import ./samples { each_sample, fixed_sample, sample_level }

// A level that one move east wins.
const ell = level_text(ell_piece, ["##G#", "####"])

fn with_tool(scene: fn()) {
  scenarios.run(main, autostart: false, files: [("ell", ell)], scene)
}

fn failed(message: Str) -> CommandResult {
  CommandResult { exit_code: 1, stderr: "oddblock: {message}\n" }
}

fn refused(message: Str) -> CommandResult {
  CommandResult { exit_code: 2, stderr: "oddblock: {message}\n" }
}

// Expects a printed level to be the given file with only # tiles removed, as many as it says, and
// returns that number.
fn expect_cut_from(given: Str, printed: Str) -> Int {
  (comment, some(rest)) = printed.cut('\n') else panic("it begins with a comment")
  (drawn, _) = rest.cut_text("solution")
  expect drawn.size == given.size
  changed = List.filled_by(given.size, at => at).filter(at => drawn[at] != given[at])
  floor_begins = given.find_bytes("floor") else panic("it has a floor")
  expect changed.all(at => at > floor_begins and given[at] == '#' and drawn[at] == '.')
  expect comment.lower_ascii().contains("removed {changed.size.with_noun("tile", "tiles")}. ")
  changed.size
}

// ## solve

test "solve prints a shortest solution, or says that there's none" with scenarios {
  with_tool(() => {
    expect run_command("solve ell")
      == CommandResult { stdout: "The shortest solution has 1 move:\nE\n" }
    expect run_command("solve -", input: level_text("D", ["G"]))
      == CommandResult { stdout: "The marked face starts on the goal.\n" }
    expect run_command("solve -", input: level_text("D", ["#G"])) == CommandResult {
      exit_code: 1,
      stdout: lines([
        "There's no solution. The piece can reach 2 positions, and its mark lands only on *:",
        "  * G",
      ]),
    }

    expect run_command("solve -", input: level_text("U", ["G"])).stdout
      == "There's no solution. The piece can reach 1 position, and its mark lands on no tile.\n"
  })
}

test "solve reads CR LF, and pays no heed to the level's own solution" with scenarios {
  with_tool(() => {
    level = "// The corner.\n{level_text(ell_piece, ["##.##", "####G", "#####"])}solution WWW\n"
    expect run_command("solve -", input: level.replace("\n", "\r\n"))
      == CommandResult { stdout: "The shortest solution has 8 moves:\nSENESWNE\n" }
  })
}

test "the moves that solve prints win in the model, and are as few as can be" (seed: Int) {
  level = sample_level(seed)
  fewest = model.fewest_moves(level) else return
  var printed = Printout {}
  expect solve(level, text => printed.add(text))
  (heading, letters) = printed.text().cut('\n')
  moves = level_file.parse_moves(letters else "") else panic("they're moves")
  expect model.wins(level, moves) and moves.size == fewest
  if fewest > 0 {
    expect heading.ends_with(" has {fewest.with_noun("move", "moves")}:")
  }
}

// ## solutions

test "solutions counts them all, and lists the first few" with scenarios {
  with_tool(() => {
    level =
      level_text(ell_piece, ["#######", "#######", "#######", "#######", "#######", "###G###"])
    first_ten = lines([
      "The level has 11 shortest solutions of 9 moves:",
      "EEEESWSWS",
      "EEESWSWSE",
      "EESSSWNES",
      "EESWSWSEE",
      "ESEEESWSW",
      "ESENWSSSE",
      "ESWNEESWS",
      "ESWSEENWS",
      "SEENESWWS",
      "SSEESWNES",
    ])

    expect run_command("solutions -", input: level)
      == CommandResult { stdout: "{first_ten}and 1 more\n" }
    for most in [11, 12, Int.max_value()] {
      expect run_command("solutions - --list {most}", input: level)
        == CommandResult { stdout: "{first_ten}SSENESWSE\n" }
    }

    expect run_command("solutions ell")
      == CommandResult { stdout: "The level has 1 shortest solution of 1 move:\nE\n" }
    expect run_command("solutions ell --list 0").exit_code == 2
  })
}

test "solutions writes large counts with commas" with scenarios {
  with_tool(() => {
    level = level_text("U", open_rows(40, 40))
    expect run_command("solutions - --list 2", input: level) == CommandResult {
      stdout: lines([
        "The level has 4,536,063,963,637,928,866,312 shortest solutions of 78 moves:",
        "{"E".repeat(37)}SSSESE{"S".repeat(35)}",
        "{"E".repeat(37)}SSSESSSE{"S".repeat(33)}",
        "and 4,536,063,963,637,928,866,310 more",
      ]),
    }
  })
}

test "solutions answers as solve does with no solution, or a start on the goal" with scenarios {
  with_tool(() => {
    for level in [level_text("D", ["#G"]), level_text("U", ["G"]), level_text("D", ["G####"])] {
      expect run_command("solutions -", input: level) == run_command("solve -", input: level)
    }
  })
}

// ## replay

test "replay follows position, orientation and support" with scenarios {
  with_tool(() => {
    expect run_command("replay ell E --draw") == CommandResult {
      stdout: lines([
        "start: at 0,0; top faces up, north side north, mark east; on 0,0 1,0 0,1",
        "  O M G #",
        "  O # # #",
        "",
        "1 east: at 2,0; top faces east, north side north, mark down; on 2,0",
        "  # # M #",
        "  # # o #",
        "",
        "The marked face is on the goal after 1 move.",
      ]),
    }
  })
}

test "replay stops at a fall, and draws a piece that's off the floor" with scenarios {
  with_tool(() => {
    expect run_command("replay ell wee --draw") == CommandResult {
      exit_code: 1,
      stdout: lines([
        "start: at 0,0; top faces up, north side north, mark east; on 0,0 1,0 0,1",
        "  . O M G #",
        "  . O # # #",
        "",
        "1 west: at -1,0; top faces west, north side north, mark up; on no tile",
        "  m # # G #",
        "  o # # # #",
        "",
        "The piece falls on move 1.",
      ]),
    }
  })
}

test "replay uses the level's own solution unless it's given moves" with scenarios {
  with_tool(() => {
    expect run_command("replay -", input: ell + "solution E").exit_code == 0
    for result in [
      run_command("replay - EW", input: ell + "solution E"),
      run_command("replay ell"),
    ] {
      expect result.exit_code == 1
      expect result.stdout.contains("The marked face isn't on the goal after")
    }
  })
}

test "replay starts off the floor's edge, and reads spaced moves in lower case" with scenarios {
  with_tool(() => {
    level = level_text("##E", ["###", "####", "#G#"], "-1 0") + "solution s s e n w s\n"
    expect run_command("replay -", input: level) == CommandResult {
      stdout: lines([
        "start: at -1,0; top faces up, north side north, mark east; on 0,0 1,0",
        "1 south: at -1,1; top faces south, north side up, mark east; on 0,1 1,1",
        "2 south: at -1,2; top faces down, north side south, mark east; on 0,2 1,2",
        "3 east: at 2,2; top faces west, north side south, mark down; on 2,2",
        "4 north: at 2,-1; top faces west, north side up, mark south; on 2,0 2,1",
        "5 west: at 1,-1; top faces down, north side west, mark south; on 1,0 1,1",
        "6 south: at 1,2; top faces north, north side west, mark down; on 1,2",
        "The marked face is on the goal after 6 moves.",
      ]),
    }
  })
}

test "replay shows a fall with the center over the edge of a tile" with scenarios {
  with_tool(() => {
    expect run_command("replay - EEE", input: level_text("#E", ["####.G"])) == CommandResult {
      exit_code: 1,
      stdout: lines([
        "start: at 0,0; top faces up, north side north, mark east; on 0,0 1,0",
        "1 east: at 2,0; top faces east, north side north, mark down; on 2,0",
        "2 east: at 3,0; top faces down, north side north, mark west; on 3,0",
        "The piece falls on move 2.",
      ]),
    }
  })
}

// ## dead-ends

test "dead-ends lists the wrong turns, and maps the tiles that lead nowhere" with scenarios {
  with_tool(() => {
    expect run_command("dead-ends -", input: level_text("D", ["#####G#", "...#", "...#"], "1 0"))
      == CommandResult {
        stdout: lines([
          "The piece can reach 8 positions, with 3 in 2 dead ends.",
          "",
          "positions  depth  way in (the last move is the wrong turn)",
          "        2      2  EES",
          "        1      1  W",
          "",
          "Tiles that bear the piece only in dead ends are x, and those that never do are -:",
          "  x # # # # G -",
          "  . . . x . . .",
          "  . . . x . . .",
        ]),
      }

    unsolvable = level_text("D", ["#G"])
    expect run_command("dead-ends -", input: unsolvable)
      == run_command("solve -", input: unsolvable)
  })
}

test "dead-ends still prints its map if there's no dead end" with scenarios {
  with_tool(() => {
    level = level_text("D", ["####G", "#...#", "#.#.#", "#...#", "#####"])
    expect run_command("dead-ends -", input: level) == CommandResult {
      stdout: lines([
        "The piece can reach 16 positions, with no dead end.",
        "",
        "Tiles that bear the piece only in dead ends are x, and those that never do are -:",
        "  # # # # G",
        "  # . . . #",
        "  # . - . #",
        "  # . . . #",
        "  # # # # #",
      ]),
    }
  })
}

test "solve and dead-ends both say that there's no solution just when the model finds none" (
  seed: Int,
) {
  level = sample_level(seed)
  var solved = Printout {}, listed = Printout {}
  is_solvable = model.fewest_moves(level) is not none
  expect solve(level, text => solved.add(text)) == is_solvable
  expect list_dead_ends(level, text => listed.add(text)) == is_solvable
  expect listed.text().starts_with("There's no solution") == not is_solvable
  if not is_solvable { expect listed == solved }
}

// ## All four of those

test "maps and pictures draw a fixed tile as +, unless a mark covers it" with scenarios {
  with_tool(() => {
    corner = level_text(ell_piece, ["+#.#+", "+##+G", "+++##"])
    expect run_command("solutions -", input: corner)
      == CommandResult { stdout: "The level has 1 shortest solution of 8 moves:\nSENESWNE\n" }
    expect run_command("replay - S --draw", input: corner) == CommandResult {
      exit_code: 1,
      stdout: lines([
        "start: at 0,0; top faces up, north side north, mark east; on 0,0 1,0 0,1",
        "  O M . # +",
        "  O # # + G",
        "  + + + # #",
        "",
        "1 south: at 0,2; top faces south, north side up, mark east; on 0,2",
        "  + # . # +",
        "  + # # + G",
        "  O m + # #",
        "",
        "The marked face isn't on the goal after 1 move.",
      ]),
    }

    expect run_command("solve -", input: level_text("U", ["+#+#+#+G"])) == CommandResult {
      exit_code: 1,
      stdout: lines([
        "There's no solution. The piece can reach 8 positions, and its mark lands only on *:",
        "  + # * # + # * G",
      ]),
    }

    expect run_command("dead-ends -", input: level_text("D", ["+#+#G", "#.+..", "+.#.+"]))
      == CommandResult {
        stdout: lines([
          "The piece can reach 9 positions, with 4 in 2 dead ends.",
          "",
          "positions  depth  way in (the last move is the wrong turn)",
          "        2      2  S",
          "        2      2  EES",
          "",
          "Tiles that bear the piece only in dead ends are x, and those that never do are -:",
          "  + # + # G",
          "  x . x . .",
          "  x . x . -",
        ]),
      }
  })
}

// All that solve, solutions, dead-ends and replay print, and whether each one's answer is yes.
fn play_answers(level: Level, moves: [Move]) -> Text {
  var printed = Printout {}
  are_yes = (
    solve(level, text => printed.add(text)),
    list_solutions(level, 10, text => printed.add(text)),
    list_dead_ends(level, text => printed.add(text)),
    report.replay(level, moves, true, text => printed.add(text)),
  )

  "{printed.text()}{are_yes}"
}

test "in play, a + gives the answers that a # would" (seed: Int, moves: List<Move>) {
  given = LevelFile { level: fixed_sample(seed), solution: none }.text()
  expect play_answers(level_file.parse(given).level, moves).replace("+", "#")
    == play_answers(level_file.parse(given.replace("+", "#")).level, moves)
}

test "a map that's far larger than its level is never held whole" {
  level = drawn_level("D", open_rows(201, 1) + List.filled(200, "#"))
  var printed = Printout {}
  expect list_dead_ends(level, text => printed.add(text))
  expect printed.text().size > 80_000 and printed.pieces.all(text => text.size < 1000)
}

// What these print can grow with the square of the level's size, but one line can't.
test "solve, solutions, dead-ends and replay print a line at a time" (
  seed: Int,
  moves: List<Move>,
) {
  level = sample_level(seed)
  var printed = Printout {}
  _ = solve(level, text => printed.add(text))
  _ = list_solutions(level, 10, text => printed.add(text))
  _ = list_dead_ends(level, text => printed.add(text))
  _ = report.replay(level, moves, true, text => printed.add(text))
  expect printed.pieces.all(text => text.find('\n') == text.size - 1)
}

// ## generate

const try_again = "; another --seed or more --rounds may find one"

test "what generate prints is a level that replays, and that solve agrees with" with scenarios {
  with_tool(() => {
    open_floor = level_text(ell_piece, open_rows(7, 6))
    generated = run_command("generate - --seed 7 --max-moves 20", input: open_floor)
    expect generated.exit_code == 0 and generated.stderr == ""
    (_, some(solution)) = generated.stdout.trim().cut_last(' ') else panic("it ends with moves")
    expect generated.stdout.lines()[0].contains("The shortest solution has {solution.size} moves")
    expect run_command("replay -", input: generated.stdout).exit_code == 0
    expect run_command("solve -", input: generated.stdout).stdout.ends_with("\n{solution}\n")
  })
}

test "generate prints the given file, with only tiles removed and a solution added" (
  sample: Int,
  seed: Int,
) {
  given = LevelFile { level: each_sample(sample), solution: none }.text()
  level = level_file.parse(given).level
  printed = generate(level, GenerateOptions { seed, rounds: 2, max_moves: none }) catch _ { return }
  removed = expect_cut_from(given, printed)

  LevelFile { level: harder, solution } = level_file.parse(printed)
  moves = solution else panic("it ends with a solution")
  before = model.fewest_moves(level) else panic("it has a solution")
  expect model.wins(harder, moves) and model.fewest_moves(harder) == moves.size
  expect printed.lines()[0]
    == "// Seed {seed} removed {removed.with_noun("tile", "tiles")}. "
      + "The shortest solution has {moves.size} moves, up from {before}."
}

test "generate finds a harder level that needs two tiles removed" with scenarios {
  with_tool(() => {
    given = level_text("W## .##", ["####", "####", "####", "G###"], "2 0")
    expect run_command("generate -", input: given) == CommandResult {
      stdout: "// Seed 1 removed 2 tiles. The shortest solution has 17 moves, up from 3.\n"
        + level_text("W## .##", ["####", "##..", "####", "G###"], "2 0")
        + "solution WSENWSSENWSESWNWS\n",
    }
  })
}

test "a seed gives the level that it always has" with scenarios {
  with_tool(() => {
    whole = "##+++++++#"
    cut = "#.+++++++#"
    given = level_text("U", ["##########", whole, whole, whole, "##+++G+++#", whole, whole, whole])
    expect run_command("generate - --seed 2", input: given) == CommandResult {
      stdout: "// Seed 2 removed 6 tiles. The shortest solution has 13 moves, up from 9.\n"
        + level_text("U", ["##.#######", cut, cut, cut, "#.+++G+++#", cut, whole, whole])
        + "solution SSSSSSEENEEEN\n",
    }
  })
}

test "generate prints no level if it has none that's harder" with scenarios {
  with_tool(() => {
    expect run_command("generate ell --max-moves 1")
      == failed("found no harder level within 1 move; this one takes 1 move")
    expect run_command("generate -", input: level_text("D", ["#G"]))
      == failed("the level has no solution; solve shows where a goal could go")
    expect run_command("generate -", input: level_text("D", ["####G"]))
      == failed("found no harder level; this one takes 4 moves{try_again}")
    expect run_command("generate ell --rounds 0").exit_code == 2
  })
}

test "generate suggests another try just if the limit leaves room for a harder level"
    with scenarios {
  with_tool(() => {
    // This has 11 shortest solutions of 9 moves, and no tile that could be removed.
    rivaled = level_text(ell_piece, List.filled(5, "+++++++") + ["+++G+++"])
    for (level, options, has_room) in [
      (rivaled, "--max-moves 9", false),
      (rivaled, "--max-moves 10", true),
      (rivaled, "--max-moves 8 --unique", false),
      (rivaled, "--max-moves 9 --unique", true),
      (level_text("D", ["####G"]), "--max-moves 4 --unique", false),
      (level_text("D", ["####G"]), "--max-moves 5 --unique", true),
    ] {
      result = run_command("generate - {options}", input: level)
      expect result.exit_code == 1 and result.stderr.ends_with("{try_again}\n") == has_room
    }
  })
}

test "generate keeps the fixed tiles, with or without --unique" with scenarios {
  with_tool(() => {
    given = level_text(ell_piece, ["##+#", "G###", "####", "####"])
    expect run_command("generate - --max-moves 8", input: given) == CommandResult {
      stdout: "// Seed 1 removed 1 tile. The shortest solution has 8 moves, up from 4.\n"
        + level_text(ell_piece, ["##+#", "G###", "####", "##.#"])
        + "solution SENWSENW\n",
    }

    with_rivals = level_text("#U\n#.", [".####", "##+G#", "#####"])
    expect run_command("generate - --unique --seed 4 --max-moves 13", input: with_rivals)
      == CommandResult {
        stdout: "// Seed 4 removed 1 tile. The only shortest solution has 13 moves.\n"
          + level_text("#U\n#.", [".#.##", "##+G#", "#####"])
          + "solution SENESWWNWSEEN\n",
      }

    all_fixed = level_text(ell_piece, ["++++", "G+++", "++++", "++++"])
    expect run_command("generate -", input: all_fixed)
      == failed("found no harder level; this one takes 4 moves{try_again}")
    expect run_command("generate - --unique", input: all_fixed) == failed(
      "found no harder level with one shortest solution; this one takes 4 moves{try_again}"
    )
  })
}

// ## generate --unique

test "generate --unique prints a level with one shortest solution" with scenarios {
  with_tool(() => {
    given = level_text("#E", ["####", "#.##", "G###", "###."])
    expect run_command("generate - --unique --seed 7 --max-moves 11", input: given)
      == CommandResult {
        stdout: "// Seed 7 removed 1 tile. The only shortest solution has 11 moves.\n"
          + level_text("#E", ["####", "..##", "G###", "###."])
          + "solution ESSWNENESWW\n",
      }
  })
}

test "a seed gives the unique level that it always has" with scenarios {
  with_tool(() => {
    given = level_text(tower_piece, open_rows(10, 8))
    harder = level_text(tower_piece, [
      "###.##.##.",
      "##..##.#.#",
      "##.....#..",
      ".#.###.#.#",
      "#######.##",
      "###.###..#",
      "###..#..##",
      "##.###..#G",
    ])

    expect run_command("generate - --unique --seed 3 --rounds 2", input: given) == CommandResult {
      stdout: "// Seed 3 removed 29 tiles. The only shortest solution has 40 moves.\n"
        + "{harder}solution SSESENWWSEENWWNESESWNNESWSWNESWNENESSEES\n",
    }
  })
}

test "generate --unique prints the given file, with only # tiles removed" (sample: Int, seed: Int) {
  given = LevelFile { level: each_sample(sample), solution: none }.text()
  options = GenerateOptions { seed, rounds: 2, max_moves: none, unique: true }
  printed = generate(level_file.parse(given).level, options) catch _ { return }
  _ = expect_cut_from(given, printed)
}

test "generate --unique only closes the rivals, if the limit is the level's length" with scenarios {
  with_tool(() => {
    given =
      level_text(ell_piece, ["#######", "#######", "#######", "#######", "#######", "###G###"])
    generated = run_command("generate - --unique --max-moves 9", input: given).stdout
    expect run_command("solutions -", input: generated).stdout
      .starts_with("The level has 1 shortest solution of 9 moves:")
    expect run_command("generate - --unique --max-moves 8", input: given).exit_code == 1
  })
}

test "generate --unique only closes the rivals, if it finds nothing longer" with scenarios {
  with_tool(() => {
    rows = ["#+++##", "#+++##", "++G#+", "##+++#", "##++##", "++##+#+", "#++####"]
    generated = run_command("generate - --unique", input: level_text("U", rows, "1 2"))
    expect generated.stdout.contains("The only shortest solution has 5 moves.")

    given = level_text("E", ["+++#", "#+G+", "#.++", "#+#+", "+#++"], "2 4")
    expect run_command("generate - --unique", input: given) == CommandResult {
      stdout: "// Seed 1 removed 2 tiles. The only shortest solution has 7 moves.\n"
        + level_text("E", ["+++.", "#+G+", "#.++", "#+#+", "+.++"], "2 4")
        + "solution NNNESWN\n",
    }
  })
}

test "generate --unique only closes the rivals, if a higher limit is no help" with scenarios {
  with_tool(() => {
    given = level_text("N", ["++#+#+", "++#+++", "+.+G##", "##++#+", "++#+++", "++++++"], "2 1")
    expect run_command("generate - --unique --max-moves 20", input: given) == CommandResult {
      stdout: "// Seed 1 removed 4 tiles. The only shortest solution has 6 moves.\n"
        + level_text("N", ["++.+.+", "++#+++", "+.+G#.", "##++.+", "++#+++", "++++++"], "2 1")
        + "solution SEENWS\n",
    }
  })
}

test "generate --unique prints no level if it has none that's harder" with scenarios {
  with_tool(() => {
    none_found = "found no harder level with one shortest solution"
    corner = level_text(ell_piece, ["##.##", "####G", "#####"])
    expect run_command("generate - --unique --max-moves 8", input: corner)
      == failed("{none_found} within 8 moves; this one takes 8 moves")
    expect run_command("generate - --unique", input: level_text("D", ["G####"]))
      == failed("{none_found}; this one takes 0 moves{try_again}")

    unsolvable = level_text("D", ["#G"])
    expect run_command("generate - --unique", input: unsolvable)
      == run_command("generate -", input: unsolvable)
  })
}

// ## enforce

test "enforce closes the rivals of the given moves, whatever the level's own are" with scenarios {
  with_tool(() => {
    row = "##########"
    given = level_text(tower_piece, open_rows(10, 8))
    enforced =
      level_text(tower_piece, [row, row, row, row, row, "#########.", "#########.", "#########G"])
    expect run_command("enforce - SEEESWSE", input: given + each("", "solution W"))
      == CommandResult {
        stdout: "// Removed 2 tiles. The only shortest solution has 8 moves.\n"
          + "{enforced}solution SEEESWSE\n",
      }
  })
}

test "enforce takes the level's own solution, even if there are shorter ones" with scenarios {
  with_tool(() => {
    solution = "solution ESWSENWNWSENE\n"
    given = level_text(ell_piece, ["######", "###G##", "######", "######", "######"])
    enforced = level_text(ell_piece, ["######", "###G#.", "####..", "###..#", "###.##"])
    expect run_command("enforce -", input: given + solution) == CommandResult {
      stdout: "// Removed 6 tiles. The only shortest solution has 13 moves.\n{enforced}{solution}",
    }
  })
}

test "enforce succeeds if no tile has to go" with scenarios {
  with_tool(() => {
    expect run_command("enforce ell e") == CommandResult {
      stdout: "// Removed 0 tiles. The only shortest solution has 1 move.\n{ell}solution E\n",
    }

    at_home = level_text("D", ["G#"]) + "solution\n"
    expect run_command("enforce -", input: at_home) == CommandResult {
      stdout: "// Removed 0 tiles. The only shortest solution has 0 moves.\n{at_home}",
    }
  })
}

test "enforce prints a level without its comments, or the space around its piece" with scenarios {
  with_tool(() => {
    given = "// Level 3, first draft.\n"
      + level_text("...\n.#E\n.#", ["##.##", "// The goal is in this row.", "####G", "#####"])

    expect run_command("enforce - 'senes wne'", input: given) == CommandResult {
      stdout: "// Removed 0 tiles. The only shortest solution has 8 moves.\n"
        + level_text(ell_piece, ["##.##", "####G", "#####"])
        + "solution SENESWNE\n",
    }
  })
}

test "enforce refuses moves that don't win, as their replay ends" with scenarios {
  with_tool(() => {
    expect run_command("enforce - SS", input: level_text(ell_piece, ["##.##", "####G", "#####"]))
      == failed("The piece falls on move 2.")
    expect run_command("enforce ell EW")
      == failed("The marked face isn't on the goal after 2 moves.")
    expect run_command("enforce -", input: ell + "solution")
      == failed("The marked face isn't on the goal after 0 moves.")
  })
}

test "enforce names a rival that the moves' own tiles allow" with scenarios {
  with_tool(() => {
    allows = "the tiles that these moves use allow another solution"
    level = level_text(ell_piece, ["######", "######", "######", "####G#", "######"], "2 2")
    expect run_command("enforce - ENESSWNWSE", input: level)
      == failed("{allows}, of 10 moves: ENESWSENWS")
    expect run_command("enforce ell EWE") == failed("{allows}, of 1 move: E")
    expect run_command("enforce - EW", input: level_text("D", ["G#"]))
      == failed("the marked face starts on the goal, so the shortest solution has no moves")
  })
}

test "enforce keeps the fixed tiles, and removes another in their place" with scenarios {
  with_tool(() => {
    row = "##########"
    given =
      level_text(tower_piece, [row, row, row, row, row, "#########+", "########++", "########+G"])
    enforced =
      level_text(tower_piece, [row, row, row, row, row, "####.####+", "########++", "########+G"])
    expect run_command("enforce - SEEESWSE", input: given) == CommandResult {
      stdout: "// Removed 1 tile. The only shortest solution has 8 moves.\n"
        + "{enforced}solution SEEESWSE\n",
    }
  })
}

test "enforce names a rival that the fixed tiles allow" with scenarios {
  with_tool(() => {
    level = level_text("D", ["#+++G", "#...#", "#...#", "#...#", "#####"])
    allow = "the fixed tiles and the tiles that these moves use allow another solution"
    expect run_command("enforce - SSSSEEEENNNN", input: level)
      == failed("{allow}, of 4 moves: EEEE")
    expect run_command("enforce - SSSSEEEENNNN", input: level.replace("+++", "+#+")).stdout
      .contains("\nfloor\n#+.+G\n")
  })
}

test "enforce prints the given file, with only # tiles removed" (seed: Int) {
  given = LevelFile { level: each_sample(seed), solution: none }.text()
  level = level_file.parse(given).level
  moves = solver.shortest_solution(level) else return
  printed = enforce(level, moves) catch _ { return }
  _ = expect_cut_from(given, printed)
}

// ## The command line, input and output

test "the help shows solutions, enforce and --unique" with scenarios {
  with_tool(() => {
    help = run_command("--help").stdout
    expect ["solutions LEVEL", "enforce LEVEL [MOVES]", "--unique"].all(text => help.contains(text))
  })
}

test "bad input is refused with exit code 2" with scenarios {
  with_tool(() => {
    expect run_command("replay x") == refused("\"x\": no such file or folder")
    expect run_command("replay ell EX")
      == refused("moves are written with the letters N, S, E and W")
    expect run_command("enforce ell EX") == run_command("replay ell EX")
    expect run_command("enforce ell")
      == refused("give the moves to enforce, or a level with a solution line")
    expect run_command("replay -", input: "") == refused("-: there's no piece line")
    expect run_command("replay -", input: ell.replace("0 0", "9 9"))
      == refused("-:9: the piece falls where it starts")
    expect run_command("solve -", input: level_text("#E\n+.", ["##.##", "####G", "#####"]))
      == refused("-:3: draw the piece with #, . and one of N, S, E, W, U and D")
    expect run_command("").exit_code == 2
    expect run_command("--help").stdout.contains("usage")
  })
}

test "layers that don't line up are refused, at the first line that's wrong" with scenarios {
  with_tool(() => {
    rule = "each row of the piece must show every layer, and every layer must be as wide as the "
      + "first, with exactly one space between layers; draw an empty square as ."

    floor = open_rows(10, 8)
    expect run_command("solve -", input: level_text("###  U\n.#. ...", floor))
      == refused("-:2: {rule}")
    expect run_command("solve -", input: level_text("### .U.\n.# ...", floor))
      == refused("-:3: {rule}")
    expect run_command("solve -", input: level_text("##   #U", floor)) == refused("-:2: {rule}")
  })
}

test "a piece of one layer may have short rows" with scenarios {
  with_tool(() => {
    expect run_command("solutions -", input: level_text("#E\n#", ["##.##", "####G", "#####"]))
      == CommandResult { stdout: "The level has 1 shortest solution of 8 moves:\nSENESWNE\n" }
  })
}

test "a byte-order mark is skipped" with scenarios {
  with_tool(() => {
    expect run_command("solve -", input: "\u{feff}{ell}") == run_command("solve ell")
  })
}

test "a reader that goes away ends the tool with 141" with scenarios {
  with_tool(() => {
    process = start_command("replay ell")
    process.close_output()
    expect process.wait_for_exit(1m) == 141
  })
}
