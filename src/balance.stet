// Whether a weight stays up on some tiles. All of it is in whole numbers, so a center that's
// exactly on the hull's edge is never mistaken for one that's just inside.
part proofs/balance

import ./space { Tile }

// The point (x / scale, y / scale) of the floor. A tile's square runs from x to x + 1.
pub data Center { x: Int, y: Int, scale: Int } where scale > 0

// A direction along the floor, at any angle.
pub spec data Heading { x: Int, y: Int }

// The center is strictly inside the tiles' convex hull just when, whichever way one heads from it,
// some corner of a tile lies ahead.
pub spec fn is_inside_hull(center: Center, tiles: [Tile]) -> Bool {
  every heading: Heading {
    if heading.x != 0 or heading.y != 0 {
      any tile in tiles { has_corner_ahead(center, tile, heading) }
    }
  }
}

pub spec fn has_corner_ahead(center: Center, tile: Tile, heading: Heading) -> Bool {
  west = tile.x * center.scale - center.x
  north = tile.y * center.scale - center.y
  east = west + center.scale
  south = north + center.scale
  ahead(heading, west, north) > 0
    or ahead(heading, east, north) > 0
    or ahead(heading, west, south) > 0
    or ahead(heading, east, south) > 0
}

pub spec fn ahead(heading: Heading, x: Int, y: Int) -> Int { heading.x * x + heading.y * y }

// A line from the center to some point, in units of 1 / scale.
data Ray { x: Int, y: Int }

// Swings a ray clockwise from corner to corner, as in gift wrapping. If the tiles are all on one
// side of the center, it ends at the last corner. If they surround it, there's always another.
pub fn is_balanced(center: Center, tiles: [Tile]) -> Bool {
  claim result == is_inside_hull(center, tiles)

  proof shows_outside(center, tiles, Heading { x: 1, y: 0 })
  first = tiles.first() else return false

  // Starting through the middle of a tile matters: a ray along the hull's edge could miss a corner
  // that's exactly behind it.
  [north_west, _, _, south_east] = corners(center, first)
  start = Ray { x: north_west.x + south_east.x, y: north_west.y + south_east.y }
  proof middle_is_behind(center, first, start)
  if start.x == 0 and start.y == 0 { return true }

  rays = all_corners(center, tiles)
  last = swing(start, rays)
  spec across = Heading { x: -last.y, y: last.x }
  prove every ray in rays { reach(across, ray) == turn(last, ray) }
  proof shows_outside(center, tiles, across)
  rays.any(ray => is_clockwise(last, ray))
}

fn swing(start: Ray, rays: [Ray]) -> Ray {
  claim is_zero(start) or not is_zero(result)
  claim every heading: Heading {
    if starts_behind(start, rays, heading) { is_last(result, rays) }
  }

  var last = start
  for at, ray in rays {
    invariant every heading: Heading {
      if starts_behind(start, rays, heading) {
        is_last(last, rays) or (reach(heading, last) < 0 and is_last(last, rays[..at]))
      }
    }

    if is_clockwise(last, ray) {
      proof swings_on(start, rays, at, last)
      last = ray
    }
  }

  last
}

fn all_corners(center: Center, tiles: [Tile]) -> List<Ray> {
  claim every heading: Heading {
    are_behind(result, heading)
      == every tile in tiles { not has_corner_ahead(center, tile, heading) }
  }

  var rays = List<Ray>()
  for at, tile in tiles {
    invariant every heading: Heading {
      are_behind(rays, heading)
        == every done in tiles[..at] { not has_corner_ahead(center, done, heading) }
    }

    rays.extend(corners(center, tile))
  }

  rays
}

fn corners(center: Center, tile: Tile) -> [Ray; 4] {
  west = tile.x * center.scale - center.x
  north = tile.y * center.scale - center.y
  east = west + center.scale
  south = north + center.scale
  [
    Ray { x: west, y: north },
    Ray { x: east, y: north },
    Ray { x: west, y: south },
    Ray { x: east, y: south },
  ]
}

// Whether `to` is clockwise of `from`, by less than half a turn.
fn is_clockwise(from: Ray, to: Ray) -> Bool {
  claim result == (turn(from, to) > 0)

  i128(from.x) * to.y > i128(from.y) * to.x
}
