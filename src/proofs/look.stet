part of look

spec fn is_look_of(look: Look, piece: Piece, turned: Orientation) -> Bool {
  is_permutation(look.cubes, spots(piece, turned))
    and look.cubes.sorted((a, b) => a < b)
    and look.marked == spot(piece, piece.mark.cube, turned)
    and look.facing == turned.facing(piece.mark.side)
}

// A list has only one sorted order.
proof fn looks_tell_twins(piece: Piece) {
  claim every a: Orientation {
    every b: Orientation {
      every of_a: Look {
        every of_b: Look {
          if is_look_of(of_a, piece, a) and is_look_of(of_b, piece, b) {
            (of_a == of_b) == are_twins(piece, a, b)
          }
        }
      }
    }
  }
}

// The box is tight, so the cubes decide its lengths.
proof fn fills_box(piece: Piece, toward: Side) {
  claim every cube in piece.cubes { along(piece, cube, toward) < piece.length(toward) }
  claim any cube in piece.cubes { along(piece, cube, toward) == piece.length(toward) - 1 }
}

proof fn same_box(piece: Piece, a: Orientation, b: Orientation) {
  require are_twins(piece, a, b)
  claim piece.length(a.east) == piece.length(b.east)
  claim piece.length(a.south) == piece.length(b.south)
  claim piece.length(a.up) == piece.length(b.up)

  same_spots(piece, a, b)
  same_spots(piece, b, a)
  fills_box(piece, a.east)
  fills_box(piece, b.east)
  fills_box(piece, a.south)
  fills_box(piece, b.south)
  fills_box(piece, a.up)
  fills_box(piece, b.up)
}

proof fn same_spots(piece: Piece, a: Orientation, b: Orientation) {
  require are_twins(piece, a, b)
  claim every cube in piece.cubes {
    any other in piece.cubes { spot(piece, cube, a) == spot(piece, other, b) }
  }

  permutation_has_same_items(spots(piece, a), spots(piece, b))
}

// Where a spot goes when a box with these lengths is tipped.
spec fn tipped_spot(at: (Int, Int, Int), move: Move, x: Int, y: Int, z: Int) -> (Int, Int, Int) {
  match move {
    :north => (at.0, z - 1 - at.2, at.1)
    :south => (at.0, at.2, y - 1 - at.1)
    :east => (at.2, at.1, x - 1 - at.0)
    :west => (z - 1 - at.2, at.1, at.0)
  }
}

proof fn spots_tip(piece: Piece, turned: Orientation, move: Move, x: Int, y: Int, z: Int) {
  require x == piece.length(turned.east),
    y == piece.length(turned.south),
    z == piece.length(turned.up)
  claim every cube in piece.cubes {
    spot(piece, cube, turned.tipped(move)) == tipped_spot(spot(piece, cube, turned), move, x, y, z)
  }

  claim spots(piece, turned.tipped(move))
    == spots(piece, turned).map(at => tipped_spot(at, move, x, y, z))
}

proof fn facing_tips(turned: Orientation, side: Side, move: Move) {
  spec before = turned.facing(side).step()
  spec after = turned.tipped(move).facing(side).step()

  // A direction turns as a spot does in a box of one cube.
  claim (after.x, after.y, after.z) == tipped_spot((before.x, before.y, before.z), move, 1, 1, 1)
}

proof fn roll_alike(piece: Piece, a: Pose, b: Pose, move: Move) {
  require are_alike(piece, a, b), piece.roll(a, move) returns _, piece.roll(b, move) returns _
  claim are_alike(piece, piece.roll(a, move), piece.roll(b, move))

  x = piece.length(a.orientation.east)
  y = piece.length(a.orientation.south)
  z = piece.length(a.orientation.up)
  same_box(piece, a.orientation, b.orientation)
  spots_tip(piece, a.orientation, move, x, y, z)
  spots_tip(piece, b.orientation, move, x, y, z)
  permutation_map(
    spots(piece, a.orientation),
    spots(piece, b.orientation),
    at => tipped_spot(at, move, x, y, z),
  )
  facing_tips(a.orientation, piece.mark.side, move)
  facing_tips(b.orientation, piece.mark.side, move)
  prove are_twins(piece, a.orientation.tipped(move), b.orientation.tipped(move))
}

proof fn center_of_spots(piece: Piece, pose: Pose) {
  require piece.center(pose) returns _
  claim piece.center(pose).x == spots(piece, pose.orientation).sum(at => 2 * (pose.x + at.0) + 1)
  claim piece.center(pose).y == spots(piece, pose.orientation).sum(at => 2 * (pose.y + at.1) + 1)
}

proof fn same_center(piece: Piece, a: Pose, b: Pose) {
  require are_alike(piece, a, b), piece.center(a) returns _, piece.center(b) returns _
  claim piece.center(a) == piece.center(b)

  center_of_spots(piece, a)
  center_of_spots(piece, b)
  permutation_sum(
    spots(piece, a.orientation),
    spots(piece, b.orientation),
    at => 2 * (a.x + at.0) + 1,
  )

  // The same goes for y.
  permutation_sum(
    spots(piece, a.orientation),
    spots(piece, b.orientation),
    at => 2 * (a.y + at.1) + 1,
  )
}

proof fn same_support(level: Level, a: Pose, b: Pose) {
  require are_alike(level.piece, a, b), level.support(a) returns _, level.support(b) returns _
  claim every tile in level.support(a) { level.support(b).has(tile) }

  same_spots(level.piece, a.orientation, b.orientation)
}

proof fn stand_alike(level: Level, a: Pose, b: Pose) {
  require are_alike(level.piece, a, b), level.stands(a) returns _, level.stands(b) returns _
  claim level.stands(a) == level.stands(b)

  same_center(level.piece, a, b)
  same_support(level, a, b)
  same_support(level, b, a)
}
