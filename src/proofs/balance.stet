part of balance

spec fn is_zero(ray: Ray) -> Bool { ray.x == 0 and ray.y == 0 }

spec fn turn(from: Ray, to: Ray) -> Int { from.x * to.y - from.y * to.x }

spec fn reach(heading: Heading, ray: Ray) -> Int { ahead(heading, ray.x, ray.y) }

spec fn are_behind(rays: [Ray], heading: Heading) -> Bool {
  every ray in rays { reach(heading, ray) <= 0 }
}

spec fn starts_behind(start: Ray, rays: [Ray], heading: Heading) -> Bool {
  reach(heading, start) < 0 and are_behind(rays, heading)
}

spec fn is_last(last: Ray, rays: [Ray]) -> Bool {
  every ray in rays { turn(last, ray) <= 0 }
}

// If no corner of a tile is ahead, its middle is strictly behind.
proof fn middle_is_behind(center: Center, tile: Tile, middle: Ray) {
  require middle.x == 2 * (tile.x * center.scale - center.x) + center.scale
  require middle.y == 2 * (tile.y * center.scale - center.y) + center.scale
  claim every heading: Heading {
    if (heading.x != 0 or heading.y != 0) and not has_corner_ahead(center, tile, heading) {
      reach(heading, middle) < 0
    }
  }
}

// One heading with no corner ahead is enough.
proof fn shows_outside(center: Center, tiles: [Tile], heading: Heading) {
  claim if is_inside_hull(center, tiles) and (heading.x != 0 or heading.y != 0) {
    any tile in tiles { has_corner_ahead(center, tile, heading) }
  }
}

// Within half a turn, being clockwise is an order.
proof fn order_in_half_plane(heading: Heading, a: Ray, b: Ray, c: Ray) {
  require reach(heading, a) < 0, reach(heading, b) <= 0, reach(heading, c) <= 0
  require turn(a, b) > 0, turn(a, c) <= 0 or reach(heading, b) == 0
  claim turn(b, c) <= 0

  prove turn(b, c) * reach(heading, a) + turn(a, b) * reach(heading, c)
    == turn(a, c) * reach(heading, b)
}

proof fn swings_on(start: Ray, rays: [Ray], at: Int, last: Ray) {
  require 0 <= at < rays.size, turn(last, rays[at]) > 0
  claim every heading: Heading {
    if starts_behind(start, rays, heading)
        and reach(heading, last) < 0
        and is_last(last, rays[..at]) {
      if reach(heading, rays[at]) == 0 {
        is_last(rays[at], rays)
      } else {
        is_last(rays[at], rays[..at + 1])
      }
    }
  } by {
    prove every i in 0..rays.size {
      if i < at or reach(heading, rays[at]) == 0 { turn(rays[at], rays[i]) <= 0 }
    } by {
      order_in_half_plane(heading, last, rays[at], rays[i])
    }
  }
}
