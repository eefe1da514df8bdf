// A symmetrical piece looks the same in several orientations, which are one position to a player.
part proofs/look

import graph
import ./level { Level }
import ./piece { Piece }
import ./space { Cube, Move, Orientation, Pose, Side, Tile }

// Maps each orientation to the first of those that look like it.
pub fn twins(piece: Piece) -> Map<Orientation, Orientation> {
  claim sorts_by_look(piece, result)

  var first_with_look = Map<Look, Orientation>(), found = Map<Orientation, Orientation>()
  for orientation in graph.reachable(
    [Orientation.as_drawn()],
    o => Move.all.map(m => o.tipped(m)),
  ) {
    invariant every look, first in first_with_look { is_look_of(look, piece, first) }
    invariant every done, twin in found {
      any look, first in first_with_look { first == twin and is_look_of(look, piece, done) }
    }

    found[orientation] = first_with_look.get_or_insert(look_of(piece, orientation), orientation)
  }

  proof looks_tell_twins(piece)
  found
}

pub spec fn sorts_by_look(piece: Piece, firsts: Map<Orientation, Orientation>) -> Bool {
  every a, first in firsts {
    are_twins(piece, a, first) and every b, other in firsts {
      if are_twins(piece, a, b) { first == other }
    }
  }
}

// The cubes are sorted.
data Look { cubes: List<(Int, Int, Int)>, marked: (Int, Int, Int), facing: Side }

fn look_of(piece: Piece, orientation: Orientation) -> Look {
  claim is_look_of(result, piece, orientation)

  Look {
    cubes: piece.cubes.map(cube => offsets(piece, cube, orientation)).sorted(),
    marked: offsets(piece, piece.mark.cube, orientation),
    facing: orientation.facing(piece.mark.side),
  }
}

fn offsets(piece: Piece, cube: Cube, orientation: Orientation) -> (Int, Int, Int) {
  placed = piece.place(cube, Pose { x: 0, y: 0, orientation })
  (placed.x, placed.y, placed.z)
}

// The piece fills the same space in both poses, and its mark is in the same place.
pub spec fn are_alike(piece: Piece, a: Pose, b: Pose) -> Bool {
  a.x == b.x and a.y == b.y and are_twins(piece, a.orientation, b.orientation)
}

pub spec fn are_twins(piece: Piece, a: Orientation, b: Orientation) -> Bool {
  opaque

  is_permutation(spots(piece, a), spots(piece, b))
    and spot(piece, piece.mark.cube, a) == spot(piece, piece.mark.cube, b)
    and a.facing(piece.mark.side) == b.facing(piece.mark.side)
}

spec fn spots(piece: Piece, turned: Orientation) -> [(Int, Int, Int)] {
  piece.cubes.map(cube => spot(piece, cube, turned))
}

// Where a cube is in the bounding box.
spec fn spot(piece: Piece, cube: Cube, turned: Orientation) -> (Int, Int, Int) {
  (along(piece, cube, turned.east), along(piece, cube, turned.south), along(piece, cube, turned.up))
}

spec fn along(piece: Piece, cube: Cube, toward: Side) -> Int {
  match toward {
    :east => cube.x
    :south => cube.y
    :up => cube.z
    :west => piece.size.x - 1 - cube.x
    :north => piece.size.y - 1 - cube.y
    :down => piece.size.z - 1 - cube.z
  }
}

pub proof fn is_an_equivalence(piece: Piece, a: Orientation, b: Orientation, c: Orientation) {
  claim are_twins(piece, a, a)
  claim are_twins(piece, a, b) == are_twins(piece, b, a)
  claim if are_twins(piece, a, b) and are_twins(piece, b, c) { are_twins(piece, a, c) }
}

// Poses that look alike play alike.
pub proof fn arrive_alike(level: Level, a: Pose, b: Pose) {
  require are_alike(level.piece, a, b), level.is_home(a) returns _, level.is_home(b) returns _
  claim level.is_home(a) == level.is_home(b)
}

pub proof fn step_alike(level: Level, a: Pose, b: Pose, move: Move) {
  require are_alike(level.piece, a, b), level.step(a, move) returns _, level.step(b, move) returns _
  claim (level.step(a, move) is none) == (level.step(b, move) is none)
  claim if level.step(a, move) is some(after_a) and level.step(b, move) is some(after_b) {
    are_alike(level.piece, after_a, after_b)
  }

  roll_alike(level.piece, a, b, move)
  stand_alike(level, level.piece.roll(a, move), level.piece.roll(b, move))
}
