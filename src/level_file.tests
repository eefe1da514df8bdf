import graph
import random
import ./helpers { ell_piece, level_text }
import ./model
import ./samples { each_sample, sample_level }

const whole = "piece\n## .U\n#. ..\n\nfloor\n###\n#.G#\n\nstart 0 0\nsolution EN\n"

test "a file is read" {
  file = parse("// A screw.\r\n" + whole.replace("\n", " \r\n"))
  expect file.level.piece.size == Cube { x: 2, y: 2, z: 2 }
  expect file.level.piece.mark == Mark { cube: Cube { x: 1, y: 0, z: 1 }, side: :up }
  expect file.level.floor.rows == [[:plain, :plain, :plain], [:plain, :gap, :plain, :plain]]
  expect file.level.goal == Tile { x: 2, y: 1 }
  expect file.solution == [:east, :north]
  expect file.text() == whole
}

test "a + in the floor is a fixed tile, even under the piece" {
  text = whole.replace("###\n#.G#", "++#\n+.G+")
  file = parse(text)
  expect file.level.floor.rows == [[:fixed, :fixed, :plain], [:fixed, :gap, :plain, :fixed]]
  expect file.text() == text
}

test "what's written reads back the same" (seed: Int, solution: List<Move>?) {
  file = LevelFile { level: each_sample(seed), solution }
  text = file.text()
  again = parse(text)
  expect Set.of(again.level.piece.cubes) == Set.of(file.level.piece.cubes)
  expect again.level.piece.mark == file.level.piece.mark
  expect Level { ..again.level, piece: file.level.piece } == file.level
  expect again.solution == solution
}

test "the check on a generated level refuses a text that's any other level, or none" {
  text = level_text(ell_piece, ["##G#", "####"]) + "solution E\n"
  file = parse(text)
  expect reads_as(text, file)

  (part, slip) = each(
    ("#E\n#.", "#E\n##"),
    ("#E", "#U"),
    ("####", "###."),
    ("G#", "#G"),
    ("0 0", "1 0"),
    ("n E", "n W"),
    ("solution E", ""),
    ("floor", ""),
  )

  expect not reads_as(text.replace(part, slip), file)
}

test "moves may be in either case, with spaces between them" {
  expect parse_moves(" n S\te  W ") == [:north, :south, :east, :west]
  expect parse_moves("") == []
  expect parse_moves("N,S") is none
}

// Draws some cubes, given by their middles in half units, in a box of three layers of 3 by 3.
fn drawing(cubes: [model.Point], marked: model.Point, letter: Str) -> Text {
  square = [1, 3, 5]
  rows = square.map(y => {
    layers = square.map(z => {
      letters = square.map(x => {
        if (x, y, z) == marked { letter } else if cubes.has((x, y, z)) { "#" } else { "." }
      })

      letters.join("")
    })

    layers.join(" ")
  })

  rows.join("\n")
}

// Each letter, and the step from the middle of a cube to the middle of that face.
const faces = [
  ("N", (0, -1, 0)),
  ("S", (0, 1, 0)),
  ("E", (1, 0, 0)),
  ("W", (-1, 0, 0)),
  ("U", (0, 0, 1)),
  ("D", (0, 0, -1)),
]

fn plus(a: model.Point, b: model.Point) -> model.Point { (a.0 + b.0, a.1 + b.1, a.2 + b.2) }

// Wanders through the box, and now and then jumps, which may leave the cubes unjoined.
fn wandering_cubes(edit rng: random.Rng) -> List<model.Point> {
  var cubes = List<model.Point>(), at = [rng.below(3), rng.below(3), rng.below(3)]
  for _ in 0..=rng.below(16) {
    cubes.push_unique((2 * at[0] + 1, 2 * at[1] + 1, 2 * at[2] + 1))
    axis = rng.below(3)
    at[axis] = if at[axis] == 1 or rng.below(8) == 0 { 2 * rng.below(2) } else { 1 }
  }

  cubes
}

test "the piece in play is the one that was drawn, and only a flawed one is refused" (seed: Int) {
  var rng = random.new(seed)
  cubes = wandering_cubes(edit rng)
  marked = cubes[rng.below(cubes.size)]
  (letter, out) = faces[rng.below(6)]

  joined = graph.reachable([marked], cube => {
    faces.map(((_, step)) => plus(cube, plus(step, step))).filter(other => cubes.has(other))
  })

  reaches = cubes.map(((x, y, z)) => x * out.0 + y * out.1 + z * out.2)
  is_sunken = reaches.any(reach => reach > marked.0 * out.0 + marked.1 * out.1 + marked.2 * out.2)

  // The cubes' own box starts at column 2 and row 1, on the floor.
  shift = (
    5 - cubes.map(cube => cube.0).sorted()[0],
    3 - cubes.map(cube => cube.1).sorted()[0],
    1 - cubes.map(cube => cube.2).sorted()[0],
  )

  drawn = model.Block {
    cubes: cubes.map(cube => plus(cube, shift)).sorted(),
    mark: plus(plus(marked, out), shift),
  }

  floor = Floor { rows: List.filled(4, List.filled(5, Square.plain)) }
  text = level_text(drawing(cubes, marked, letter), ["G####"] + List.filled(3, "#####"), "2 1")
  level = parse(text).level catch mistake {
    if joined.size < cubes.size {
      expect mistake.message == piece.Flaw.not_joined.message
    } else if is_sunken {
      expect mistake.message == piece.Flaw.sunken_mark.message
    } else {
      expect mistake.message == "the piece falls where it starts" and not model.stands(floor, drawn)
    }

    return
  }

  expect joined.size == cubes.size and not is_sunken and model.stands(floor, drawn)
  expect model.start_of(level) == drawn

  // generate checks this of what it prints, so it has to hold down to the order of the cubes.
  expect parse(LevelFile { level, solution: none }.text()).level == level
}

// Says what's wrong with the file once a part of it is replaced.
fn mistake_with(part: Str, replacement: Str) -> Text {
  _ = parse(whole.replace(part, replacement)) catch e { return "{e.line else 0}: {e.message}" }
  "no mistake"
}

test "each mistake is named, with its line" {
  expect mistake_with("start 0 0\n", "") == "0: there's no start line"
  expect mistake_with("solution EN", "start 1 1") == "10: there's a second start line"
  expect mistake_with("floor", "floor ##") == "5: draw the floor on the lines below this one"
  expect mistake_with("###\n", "###\n\n") == "8: expected piece, floor, start or solution"
  expect mistake_with("###", " ##") == "6: a line can't be indented; draw an empty square as ."
  expect mistake_with("#. ..", "#.") == "3: {uneven_layers}"
  expect mistake_with("U", "é") == "2: draw the piece with #, . and one of N, S, E, W, U and D"
  expect mistake_with("#. ..", "+. ..")
    == "3: draw the piece with #, . and one of N, S, E, W, U and D"
  expect mistake_with("U", "#") == "1: the piece needs exactly one marked cube"
  expect mistake_with("#. ..", "D. ..") == "1: the piece needs exactly one marked cube"
  expect mistake_with("#. ..", ".. #.") == "1: the piece's cubes must all be joined face to face"
  expect mistake_with("U", "D").starts_with("1: the marked face can never touch the floor")
  expect mistake_with("###", "# #") == "6: draw the floor with #, +, . and G"
  expect mistake_with("G", "#") == "5: the floor needs exactly one goal, G"
  expect mistake_with("###", "##G") == "5: the floor needs exactly one goal, G"
  expect mistake_with("0 0", "0") == "9: expected a column and a row, as in start 0 2"
  expect mistake_with("0 0", "3 1") == "9: the piece falls where it starts"
  expect mistake_with("EN", "EX") == "10: moves are written with the letters N, S, E and W"
}

test "spaces typed in place of . never give another piece" (seed: Int) {
  piece = sample_level(seed, most_cubes: 9).piece
  var rng = random.new(seed)
  one_in = each(1, 2, 4, 8)
  var typed = ""
  for letter in piece_text(piece).bytes {
    typed.push(if letter == '.' and rng.below(one_in) == 0 { ' ' } else { letter })
  }

  file = parse(level_text(typed, List.filled(9, "#########") + ["G"])) catch _ { return }
  expect Set.of(file.level.piece.cubes) == Set.of(piece.cubes)
  expect file.level.piece.mark == piece.mark
}

// Ways to spoil a row that's drawn as `### ###`.
const uneven_rows = ["###", "## ###", "### ##", "### ####", "###  ###", "###\t###", "### # #"]

test "of a piece's uneven rows, the first is named, wherever it is" {
  first = each(1..=3)
  var rows = List.filled(4, "### ###")
  rows[0] = "### ##U"
  rows[3] = "### #"
  rows[first] = each(uneven_rows)
  expect mistake_with("## .U\n#. ..", rows.join("\n")) == "{first + 2}: {uneven_layers}"
}

type RowLength = Int where 1 <= it <= 6

test "on rows of any lengths, a start is refused just if the model falls" (
  seed: Int,
  lengths: List<RowLength>,
) {
  drawn = sample_level(seed)
  floor = Floor {
    rows: ([1] + lengths.first_items(5)).map(length => List.filled(length, Square.plain)),
  }

  for y in -3..=6 {
    for x in -3..=6 {
      level = Level {
        ..drawn,
        floor,
        start: Pose { ..drawn.start, x, y },
        goal: Tile { x: 0, y: 0 },
      }

      is_read = (parse(LevelFile { level, solution: none }.text()).level.start
          == level.start) catch _ {
        false
      }

      expect is_read == model.stands(floor, model.start_of(level))
    }
  }
}

test "a start that's far away is a fall, and not an overflow" {
  far = each(Int.max_value(), Int.min_value())
  expect mistake_with("0 0", each("{far} 0", "0 {far}")) == "9: the piece falls where it starts"
}

test "a damaged file is read or refused" (position: u16, letter: Char?) {
  at = Int(position) % whole.size
  damaged = whole[..at] + if letter is some(new) { "{new}{whole[at + 1..]}" } else { "" }
  _ = parse(damaged) catch _ { return }
}
