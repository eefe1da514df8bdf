// The tiled floor. Its rows may differ in length, and all that's outside them is a gap.
import ./space { Tile }

pub data Floor { rows: List<List<Bool>> }

pub fn Floor.has(self, tile: Tile) -> Bool {
  claim result == (@rows.get(tile.y) is some(row) and row.get(tile.x) == true)

  0 <= tile.y < @rows.size and 0 <= tile.x < @rows[tile.y].size and @rows[tile.y][tile.x]
}

// Lays or removes a tile, on a square that's in one of the rows.
pub fn Floor.set(edit self, tile: Tile, is_there: Bool) {
  claim every other: Tile {
    @has(other) == if other == tile { is_there } else { (old self).has(other) }
  }

  @rows[tile.y][tile.x] = is_there
}

// Returns the tiles in reading order.
pub fn Floor.tiles(self) -> List<Tile> {
  claim every tile: Tile { result.has(tile) == @has(tile) }

  var tiles = List<Tile>()
  for y, row in @rows {
    for x, is_tile in row {
      if is_tile { tiles.push(Tile { x, y }) }
    }
  }

  tiles
}
