import ./space { Orientation }

fn cube(x: Int, y: Int, z: Int) -> Cube { Cube { x, y, z } }

// The first cube is marked.
fn piece_of(cubes: [Cube], side: Side) -> Piece {
  Piece(Set.of(cubes), Mark { cube: cubes[0], side })
}

fn ell() -> Piece {
  piece_of([cube(0, 1, 0), cube(0, 0, 0), cube(1, 0, 0), cube(2, 0, 0)], :down)
}

const origin = Pose { x: 0, y: 0, orientation: Orientation.as_drawn() }

test "an L that tips east stands on the end of its long arm" {
  piece = ell()
  pose = piece.roll(origin, :east)
  expect piece.cubes.map(each_cube => piece.place(each_cube, pose))
    == [cube(3, 1, 2), cube(3, 0, 2), cube(3, 0, 1), cube(3, 0, 0)]
  expect pose.orientation.facing(piece.mark.side) == :west
}

test "space around the cubes is dropped" {
  piece = piece_of([cube(5, 2, 1), cube(5, 3, 1)], :north)
  expect piece.cubes == [cube(0, 0, 0), cube(0, 1, 0)]
  expect piece.size == cube(1, 2, 1)
  expect piece.mark == Mark { cube: cube(0, 0, 0), side: :north }
}

test "cubes that only share an edge aren't a piece" {
  expect piece_of([cube(0, 0, 0), cube(1, 1, 0)], :up) fails :not_joined
}

test "a mark that can't touch the floor is refused" {
  expect piece_of([cube(1, 0, 0), cube(0, 0, 0), cube(0, 1, 0)], :south) fails :sunken_mark
  expect piece_of([cube(0, 0, 0), cube(1, 0, 0)], :east) fails :sunken_mark
}

test "rolling reaches exactly 24 orientations" {
  reached = graph.reachable([Orientation.as_drawn()], from => Move.all.map(m => from.tipped(m)))
  expect reached.size == 24
}

test "after a million rolls the piece is exactly where it should be" {
  piece = ell()
  var pose = origin
  for _ in 0..1_000_000 { pose = piece.roll(pose, :east) }

  // Each four rolls cover the box's perimeter, which is 3 + 1 + 3 + 1.
  expect pose == Pose { ..origin, x: 2_000_000 }
}
