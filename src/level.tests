import ./piece { Mark }
import ./samples { fixed_sample, sample_level }
import ./space { Orientation }

// A bar that lies from west to east, starting at 0 0, with its east end marked.
fn bar_level(length: Int, rows: [Str], goal: Tile = Tile { x: 0, y: 0 }) -> Level {
  cubes = List.filled_by(length, x => Cube { x, y: 0, z: 0 })
  Level {
    piece: Piece(Set.of(cubes), Mark { cube: cubes[length - 1], side: :east }),
    floor: Floor {
      rows: rows.map(row => row.bytes.map(letter => if letter == '#' { :plain } else { :gap })),
    },
    start: Pose { x: 0, y: 0, orientation: Orientation.as_drawn() },
    goal,
  }
}

fn bar_stands(length: Int, row: Str) -> Bool {
  level = bar_level(length, [row])
  level.stands(level.start)
}

test "a bar may overhang or bridge a gap, but not balance on an edge" {
  expect bar_stands(3, "##.")
  expect bar_stands(3, ".#.")
  expect bar_stands(3, "#.#")
  expect not bar_stands(3, "#..")
  expect not bar_stands(2, "#.")
  expect not bar_stands(4, "##..")
  expect not bar_stands(1, ".")
}

test "only tiles under the lowest cubes bear weight" {
  level = bar_level(3, ["#.###"])
  expect level.support(level.start) == [Tile { x: 0, y: 0 }, Tile { x: 2, y: 0 }]
  expect level.support(level.piece.roll(level.start, :east)) == [Tile { x: 3, y: 0 }]
}

test "the piece is home only with its marked face on the goal" {
  level = bar_level(2, ["######"], goal: Tile { x: 2, y: 0 })
  expect level.replay([:east]) == :home
  expect level.replay([]) == :elsewhere
  expect level.replay([:east, :east]) == :elsewhere
  expect level.replay([:east, :north, :south]) == :fell(2)

  // Here it stands on the goal with the mark on top.
  expect Level { ..level, goal: Tile { x: 5, y: 0 } }.replay([:east, :east, :east]) == :elsewhere
}

test "fixed tiles bear the piece as plain ones do" (seed: Int, moves: List<Move>) {
  plain = sample_level(seed)
  fixed = fixed_sample(seed)
  var pose = plain.start
  for move in moves {
    expect fixed.support(pose) == plain.support(pose)
    expect fixed.step(pose, move) == plain.step(pose, move)
    pose = plain.step(pose, move) else continue
  }
}
