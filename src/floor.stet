// The tiled floor. Its rows may differ in length, and all that's outside them is a gap.
import ./space { Tile }

pub data Floor { rows: List<List<Bool>> }

pub fn Floor.has(self, tile: Tile) -> Bool {
  0 <= tile.y < @rows.size and 0 <= tile.x < @rows[tile.y].size and @rows[tile.y][tile.x]
}

// Returns the tiles in reading order.
pub fn Floor.tiles(self) -> List<Tile> {
  var tiles = List<Tile>()
  for y, row in @rows {
    for x, is_tile in row {
      if is_tile { tiles.push(Tile { x, y }) }
    }
  }

  tiles
}
