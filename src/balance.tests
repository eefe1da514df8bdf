import ./model

fn tiles_at(places: [(Int, Int)]) -> List<Tile> { places.map(((x, y)) => Tile { x, y }) }

fn in_quarters(x: Int, y: Int) -> Center { Center { x, y, scale: 4 } }

test "one tile holds what's inside it, but not what's on its edge or its corner" {
  tile = tiles_at([(0, 0)])
  expect is_balanced(in_quarters(2, 2), tile)
  expect is_balanced(in_quarters(3, 1), tile)
  expect not is_balanced(in_quarters(4, 2), tile)
  expect not is_balanced(in_quarters(0, 0), tile)
  expect not is_balanced(in_quarters(2, 2), [])
}

test "a piece can bridge a gap, even on a slant" {
  expect is_balanced(in_quarters(6, 2), tiles_at([(0, 0), (2, 0)]))
  expect is_balanced(in_quarters(4, 4), tiles_at([(0, 0), (1, 1)]))
  expect is_balanced(in_quarters(5, 2), tiles_at([(0, 0), (1, 1)]))
  expect not is_balanced(in_quarters(6, 2), tiles_at([(0, 0), (1, 1)]))
}

type Line = Int where 0 <= it < 4
type Quarters = Int where 0 <= it <= 16

test "it agrees with a hull that's built edge by edge" (
  places: List<(Line, Line)>,
  x: Quarters,
  y: Quarters,
) {
  tiles = Set.of(places).map(((column, row)) => Tile { x: column, y: row })
  expect is_balanced(in_quarters(x, y), tiles) == model.is_inside_hull((x, y), 4, tiles)
}
