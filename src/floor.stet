// The tiled floor. Its rows may differ in length, and all that's outside them is a gap.
import ./space { Tile }

// A fixed tile is like a plain one, except that it's never removed.
pub type Square = gap | plain | fixed

pub data Floor { rows: List<List<Square>> }

pub fn Floor.has(self, tile: Tile) -> Bool {
  claim result == (@rows.get(tile.y) is some(row) and row.get(tile.x) is some(:plain | :fixed))

  0 <= tile.y < @rows.size
    and 0 <= tile.x < @rows[tile.y].size
    and @rows[tile.y][tile.x] is not :gap
}

pub fn Floor.is_fixed(self, tile: Tile) -> Bool {
  claim result == (@rows.get(tile.y) is some(row) and row.get(tile.x) is some(:fixed))

  @has(tile) and @rows[tile.y][tile.x] is :fixed
}

pub fn Floor.has_fixed_tiles(self) -> Bool { @rows.any(row => row.has(:fixed)) }

pub spec fn Floor.has_same_fixed(self, other: Floor) -> Bool {
  every tile: Tile { @is_fixed(tile) == other.is_fixed(tile) }
}

// Lays or removes a plain tile, on a square that's in one of the rows.
pub fn Floor.set(edit self, tile: Tile, is_there: Bool) {
  claim every other: Tile {
    @has(other) == if other == tile { is_there } else { (old self).has(other) }
  }

  claim every other: Tile {
    @is_fixed(other) == (other != tile and (old self).is_fixed(other))
  }

  @rows[tile.y][tile.x] = if is_there { :plain } else { :gap }
}

// Returns the tiles in reading order.
pub fn Floor.tiles(self) -> List<Tile> {
  claim every tile: Tile { result.has(tile) == @has(tile) }

  var tiles = List<Tile>()
  for y, row in @rows {
    for x, square in row {
      if square is not :gap { tiles.push(Tile { x, y }) }
    }
  }

  tiles
}
