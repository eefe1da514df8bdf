// Directions and rotations on a grid of cubes. x grows eastward, y southward and z upward.

// A cube of the grid, or a step from one cube to another.
pub data Cube { x: Int, y: Int, z: Int }

// The square of the floor that's under the cubes with this x and y.
pub data Tile { x: Int, y: Int }

pub type Side = north | south | east | west | up | down

pub table Side.opposite(self) -> Side {
  :north => :south
  :south => :north
  :east  => :west
  :west  => :east
  :up    => :down
  :down  => :up
}

pub table Side.step(self) -> Cube {
  :north => Cube { x: 0, y: -1, z: 0 }
  :south => Cube { x: 0, y: 1, z: 0 }
  :east  => Cube { x: 1, y: 0, z: 0 }
  :west  => Cube { x: -1, y: 0, z: 0 }
  :up    => Cube { x: 0, y: 0, z: 1 }
  :down  => Cube { x: 0, y: 0, z: -1 }
}

pub type Move = north | south | east | west

pub table Move.opposite(self) -> Move {
  :north => :south
  :south => :north
  :east  => :west
  :west  => :east
}

// Says which sides of the piece, named as it was drawn, now face east, south and up.
pub type Orientation {
  pub readonly east: Side = :east,
  pub readonly south: Side = :south,
  pub readonly up: Side = :up,
}
  // It's one of the 24 rotations, and never a mirror image.
  claim is_cross_product(@east.step(), @south.step(), @up.step())

spec fn is_cross_product(a: Cube, b: Cube, product: Cube) -> Bool {
  product.x == a.y * b.z - a.z * b.y
    and product.y == a.z * b.x - a.x * b.z
    and product.z == a.x * b.y - a.y * b.x
}

pub spec fn dot(a: Cube, b: Cube) -> Int { a.x * b.x + a.y * b.y + a.z * b.z }

pub fn Orientation.as_drawn() -> Orientation { Orientation {} }

pub fn Orientation.tipped(self, move: Move) -> Orientation {
  match move {
    :north => Orientation { east: @east, south: @up.opposite(), up: @south }
    :south => Orientation { east: @east, south: @up, up: @south.opposite() }
    :east => Orientation { east: @up, south: @south, up: @east.opposite() }
    :west => Orientation { east: @up.opposite(), south: @south, up: @east }
  }
}

// Returns the way that one of the piece's sides now faces.
pub fn Orientation.facing(self, side: Side) -> Side {
  claim result.step().x == dot(side.step(), @east.step())
  claim result.step().y == dot(side.step(), @south.step())
  claim result.step().z == dot(side.step(), @up.step())

  if side == @east { return :east }
  if side == @south { return :south }
  if side == @up { return :up }
  if side == @east.opposite() { return :west }
  if side == @south.opposite() { return :north }
  :down
}

// Where the piece is: the tile under its bounding box's north-west corner, and how it's turned.
pub data Pose { x: Int, y: Int, orientation: Orientation }
