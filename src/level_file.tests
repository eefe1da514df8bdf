import ./samples { sample_level }

const whole = "piece\n## .U\n#. ..\n\nfloor\n###\n#.G#\n\nstart 0 0\nsolution EN\n"

test "a file is read" {
  file = parse("// A screw.\r\n" + whole.replace("\n", " \r\n"))
  expect file.level.piece.size == Cube { x: 2, y: 2, z: 2 }
  expect file.level.piece.mark == Mark { cube: Cube { x: 1, y: 0, z: 1 }, side: :up }
  expect file.level.floor.rows == [[true, true, true], [true, false, true, true]]
  expect file.level.goal == Tile { x: 2, y: 1 }
  expect file.solution == [:east, :north]
  expect file.text() == whole
}

test "what's written reads back the same" (seed: Int, solution: List<Move>?) {
  file = LevelFile { level: sample_level(seed), solution }
  text = file.text()
  again = parse(text)
  expect Set.of(again.level.piece.cubes) == Set.of(file.level.piece.cubes)
  expect again.level.piece.mark == file.level.piece.mark
  expect Level { ..again.level, piece: file.level.piece } == file.level
  expect again.solution == solution
}

// Says what's wrong with the file once a part of it is replaced.
fn mistake_with(part: Str, replacement: Str) -> Text {
  _ = parse(whole.replace(part, replacement)) catch e { return "{e.line else 0}: {e.message}" }
  "no mistake"
}

test "each mistake is named, with its line" {
  expect mistake_with("start 0 0\n", "") == "0: there's no start line"
  expect mistake_with("solution EN", "start 1 1") == "10: there's a second start line"
  expect mistake_with("floor", "floor ##") == "5: draw the floor on the lines below this one"
  expect mistake_with("###\n", "###\n\n") == "8: expected piece, floor, start or solution"
  expect mistake_with("###", " ##") == "6: a line can't be indented; draw an empty square as ."
  expect mistake_with("#. ..", "#.") == "3: each row of the piece must show every layer"
  expect mistake_with("U", "é") == "2: draw the piece with #, . and one of N, S, E, W, U and D"
  expect mistake_with("U", "#") == "1: the piece needs exactly one marked cube"
  expect mistake_with("#. ..", "D. ..") == "1: the piece needs exactly one marked cube"
  expect mistake_with("#. ..", ".. #.") == "1: the piece's cubes must all be joined face to face"
  expect mistake_with("U", "D").starts_with("1: the marked face can never touch the floor")
  expect mistake_with("###", "# #") == "6: draw the floor with #, . and G"
  expect mistake_with("G", "#") == "5: the floor needs exactly one goal, G"
  expect mistake_with("###", "##G") == "5: the floor needs exactly one goal, G"
  expect mistake_with("0 0", "0") == "9: expected a column and a row, as in start 0 2"
  expect mistake_with("0 0", "3 1") == "9: the piece falls where it starts"
  expect mistake_with("EN", "EX") == "10: moves are written with the letters N, S, E and W"
}

test "a start that's far away is a fall, and not an overflow" {
  far = each(Int.max_value(), Int.min_value())
  expect mistake_with("0 0", each("{far} 0", "0 {far}")) == "9: the piece falls where it starts"
}

test "a damaged file is read or refused" (position: u16, letter: Char?) {
  at = Int(position) % whole.size
  damaged = whole[..at] + if letter is some(new) { "{new}{whole[at + 1..]}" } else { "" }
  _ = parse(damaged) catch _ { return }
}
