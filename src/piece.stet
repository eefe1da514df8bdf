// The solid, and how it rolls.
//
// The cubes never change. Each one's place is worked out afresh from a Pose, so that no error can
// build up over many rolls.
import graph
import ./balance { Center }
import ./space { Cube, Move, Orientation, Pose, Side, Tile }

// One face of one cube.
pub data Mark { cube: Cube, side: Side }

// The cubes are counted from the corner of their bounding box, whose lengths are in `size`.
pub type Piece { pub readonly cubes: List<Cube>, pub readonly size: Cube, pub readonly mark: Mark }
  claim @cubes.has(@mark.cube) and is_on_wall(@mark, @size)
  claim @cubes.all_distinct(cube => cube)
  claim every cube in @cubes {
    0 <= cube.x < @size.x and 0 <= cube.y < @size.y and 0 <= cube.z < @size.z
  }
  // The box is tight: a cube touches each of its six walls.
  claim @cubes.any(cube => cube.x == 0) and @cubes.any(cube => cube.x == @size.x - 1)
  claim @cubes.any(cube => cube.y == 0) and @cubes.any(cube => cube.y == @size.y - 1)
  claim @cubes.any(cube => cube.z == 0) and @cubes.any(cube => cube.z == @size.z - 1)

// Only a face that's on a wall of the bounding box can ever touch the floor.
fn is_on_wall(mark: Mark, size: Cube) -> Bool {
  match mark.side {
    :north => mark.cube.y == 0
    :south => mark.cube.y + 1 == size.y
    :east => mark.cube.x + 1 == size.x
    :west => mark.cube.x == 0
    :up => mark.cube.z + 1 == size.z
    :down => mark.cube.z == 0
  }
}

pub table Flaw | message: Str {
  not_joined   | "the piece's cubes must all be joined face to face"
  sunken_mark  | "the marked face can never touch the floor, since part of the piece is beyond it"
}

// Empty space around the cubes is dropped.
pub fn Piece.new(cubes: Set<Cube>, mark: Mark) -> Piece {
  require cubes.has(mark.cube)
  claim if succeeds { result.is_shifted_from(cubes.keys(), mark) }
  claim if fails :sunken_mark {
    any cube in cubes { distance_toward(mark.side, mark.cube, cube) > 0 }
  }

  if not is_joined(cubes, mark.cube) { fail Flaw.not_joined }
  boxed(cubes.keys(), mark)
}

// It has just these cubes, each once, and the same face of the same cube is marked. One shift takes
// all of them to their places in the piece.
pub spec fn Piece.is_shifted_from(self, drawn: [Cube], mark: Mark) -> Bool {
  @mark.side == mark.side and @cubes.size == drawn.size and every i, cube in drawn {
    @cubes[i].x - @mark.cube.x == cube.x - mark.cube.x
      and @cubes[i].y - @mark.cube.y == cube.y - mark.cube.y
      and @cubes[i].z - @mark.cube.z == cube.z - mark.cube.z
  }
}

pub spec fn distance_toward(side: Side, from: Cube, to: Cube) -> Int {
  space.dot(to, side.step()) - space.dot(from, side.step())
}

fn is_joined(cubes: Set<Cube>, first: Cube) -> Bool {
  joined = graph.reachable([first], cube => {
    Side.all.map(side => beside(cube, side)).filter(other => cubes.has(other))
  })

  joined.size == cubes.size
}

fn beside(cube: Cube, side: Side) -> Cube {
  step = side.step()
  Cube { x: cube.x + step.x, y: cube.y + step.y, z: cube.z + step.z }
}

fn boxed(cubes: [Cube], mark: Mark) -> Piece {
  require cubes.has(mark.cube)
  proved require cubes.all_distinct(cube => cube)
  claim if succeeds { result.is_shifted_from(cubes, mark) }
  claim if fails {
    any cube in cubes { distance_toward(mark.side, mark.cube, cube) > 0 }
  }

  (west, east) = span(cubes.map(cube => cube.x))
  (north, south) = span(cubes.map(cube => cube.y))
  (bottom, top) = span(cubes.map(cube => cube.z))
  corner = Cube { x: west, y: north, z: bottom }
  size = Cube { x: east - west + 1, y: south - north + 1, z: top - bottom + 1 }
  boxed_mark = Mark { cube: counted_from(corner, mark.cube), side: mark.side }
  if not is_on_wall(boxed_mark, size) { fail Flaw.sunken_mark }
  Piece { cubes: cubes.map(cube => counted_from(corner, cube)), size, mark: boxed_mark }
}

fn span(numbers: [Int]) -> (Int, Int) {
  (numbers.min() else panic("a piece has a cube"), numbers.max() else panic("a piece has a cube"))
}

fn counted_from(corner: Cube, cube: Cube) -> Cube {
  Cube { x: cube.x - corner.x, y: cube.y - corner.y, z: cube.z - corner.z }
}

// Returns the length of the bounding box, from the given side to the opposite one.
pub fn Piece.length(self, toward: Side) -> Int {
  match toward {
    :east | :west => @size.x
    :north | :south => @size.y
    :up | :down => @size.z
  }
}

// Counts the steps that reach a cube, going toward a side from the box's opposite wall.
pub fn Piece.offset(self, cube: Cube, toward: Side) -> Int {
  match toward {
    :east => cube.x
    :south => cube.y
    :up => cube.z
    :west => @size.x - 1 - cube.x
    :north => @size.y - 1 - cube.y
    :down => @size.z - 1 - cube.z
  }
}

// Returns where one of the piece's cubes is. Those with z == 0 are at floor level.
pub fn Piece.place(self, cube: Cube, pose: Pose) -> Cube {
  Cube {
    x: pose.x + @offset(cube, pose.orientation.east),
    y: pose.y + @offset(cube, pose.orientation.south),
    z: @offset(cube, pose.orientation.up),
  }
}

// Returns the point of the floor that's under the center of mass.
pub fn Piece.center(self, pose: Pose) -> Center {
  // It's the mean of the cubes' middles, each of which is half a tile in from its corner.
  claim result.scale == 2 * @cubes.size
  claim result.x == @cubes.sum(cube => 2 * (pose.x + @offset(cube, pose.orientation.east)) + 1)
  claim result.y == @cubes.sum(cube => 2 * (pose.y + @offset(cube, pose.orientation.south)) + 1)

  var x = 0, y = 0
  for cube in @cubes {
    placed = @place(cube, pose)
    x += 2 * placed.x + 1
    y += 2 * placed.y + 1
  }

  Center { x, y, scale: 2 * @cubes.size }
}

// Returns the square that the marked face lies on, or none if it doesn't face down.
pub fn Piece.marked_square(self, pose: Pose) -> Tile? {
  // The face is between the marked cube and the space beside it, so it lies on the floor just when
  // the one is at floor level and the other is below.
  spec inside = @place(@mark.cube, pose)
  spec outside = @place(beside(@mark.cube, @mark.side), pose)
  claim (result is not none) == (inside.z == 0 and outside.z == -1)
  claim if result is some(tile) {
    tile.x == inside.x == outside.x and tile.y == inside.y == outside.y
  }

  if pose.orientation.up != @mark.side.opposite() { return none }
  placed = @place(@mark.cube, pose)
  Tile { x: placed.x, y: placed.y }
}

// Tips the piece over a bottom edge of its bounding box, whether or not there's a floor there.
pub fn Piece.roll(self, pose: Pose, move: Move) -> Pose {
  claim every cube in @cubes {
    is_quarter_turn(@place(cube, pose), @place(cube, result), move, @hinge(pose, move))
  }

  // The mark turns too. The cubes alone wouldn't show it, if the piece is a die or a bar.
  spec outside = beside(@mark.cube, @mark.side)
  claim is_quarter_turn(@place(outside, pose), @place(outside, result), move, @hinge(pose, move))

  orientation = pose.orientation.tipped(move)
  height = @length(pose.orientation.up)
  match move {
    :north => Pose { x: pose.x, y: pose.y - height, orientation }
    :south => Pose { x: pose.x, y: pose.y + @length(pose.orientation.south), orientation }
    :east => Pose { x: pose.x + @length(pose.orientation.east), y: pose.y, orientation }
    :west => Pose { x: pose.x - height, y: pose.y, orientation }
  }
}

// The grid line that the piece tips over.
spec fn Piece.hinge(self, pose: Pose, move: Move) -> Int {
  match move {
    :north => pose.y
    :south => pose.y + @length(pose.orientation.south)
    :east => pose.x + @length(pose.orientation.east)
    :west => pose.x
  }
}

// How far a cube is short of a grid line, for someone who travels in the direction of the move.
spec fn clearance(cube: Cube, move: Move, line: Int) -> Int {
  match move {
    :north => cube.y - line
    :south => line - (cube.y + 1)
    :east => line - (cube.x + 1)
    :west => cube.x - line
  }
}

// A cube's distance behind the hinge becomes its height, and its height becomes its distance
// beyond the hinge. It doesn't slide along the hinge.
spec fn is_quarter_turn(before: Cube, after: Cube, move: Move, hinge: Int) -> Bool {
  after.z == clearance(before, move, hinge)
    and clearance(after, move.opposite(), hinge) == before.z
    and if move is :north | :south { after.x == before.x } else { after.y == before.y }
}

// No cube is beyond the hinge, and some cube reaches it.
pub proof fn hinge_is_on_the_bounding_box(piece: Piece, pose: Pose, move: Move) {
  spec hinge = piece.hinge(pose, move)
  claim every cube in piece.cubes { clearance(piece.place(cube, pose), move, hinge) >= 0 }
  claim not every cube in piece.cubes { clearance(piece.place(cube, pose), move, hinge) > 0 }
}

pub proof fn rolls_back(piece: Piece, pose: Pose, move: Move) {
  claim piece.roll(piece.roll(pose, move), move.opposite()) == pose
}

// Until it's rolled, the piece lies as it was drawn. `roll` says where each cube goes from there.
pub proof fn starts_as_drawn(piece: Piece, x: Int, y: Int, cube: Cube) {
  spec placed = piece.place(cube, Pose { x, y, orientation: Orientation.as_drawn() })
  claim placed.x == x + cube.x and placed.y == y + cube.y and placed.z == cube.z
}

// However it's turned, the step from one cube to another is the drawn one, turned the same way.
pub proof fn never_bends(piece: Piece, pose: Pose, a: Cube, b: Cube) {
  spec from = piece.place(a, pose)
  spec to = piece.place(b, pose)
  claim to.x - from.x == distance_toward(pose.orientation.east, a, b)
  claim to.y - from.y == distance_toward(pose.orientation.south, a, b)
  claim to.z - from.z == distance_toward(pose.orientation.up, a, b)
}
