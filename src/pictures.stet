// Draws the floor and the piece from above, a line at a time.
import ./level { Level }
import ./level_file
import ./space { Pose, Tile }

// The squares that a picture shows. `east` and `south` are just outside it.
pub data Frame { west: Int, north: Int, east: Int, south: Int }

// The piece may hang over the floor's edge, and all of a replay's pictures should line up.
pub fn frame_around(level: Level, poses: [Pose]) -> Frame {
  var frame = Frame { west: 0, north: 0, east: 0, south: level.floor.rows.size }
  for row in level.floor.rows { frame.east = max(frame.east, row.size) }
  for pose in poses {
    frame = Frame {
      west: min(frame.west, pose.x),
      north: min(frame.north, pose.y),
      east: max(frame.east, pose.x + level.piece.length(pose.orientation.east)),
      south: max(frame.south, pose.y + level.piece.length(pose.orientation.south)),
    }
  }

  frame
}

// Draws the whole floor, with some of its squares replaced by letters.
pub fn draw_map<E>(level: Level, letters: Map<Tile, u8>, print: fn([u8]) fails E) {
  draw(level, frame_around(level, []), letters, print)
}

pub fn draw_piece<E>(level: Level, pose: Pose, frame: Frame, print: fn([u8]) fails E) {
  draw(level, frame, piece_letters(level, pose), print)
}

// Shows the piece from above as o, and its marked cube as m. They're capitals over a tile that
// bears weight.
fn piece_letters(level: Level, pose: Pose) -> Map<Tile, u8> {
  var letters = Map<Tile, u8>()
  for cube in level.piece.cubes {
    placed = level.piece.place(cube, pose)
    edit letter = letters.get_or_insert(Tile { x: placed.x, y: placed.y }, 'o')
    if cube == level.piece.mark.cube { letter = 'm' }
  }

  for tile in level.support(pose) { letters[tile] = letters[tile].upper_ascii() }

  letters
}

fn draw<E>(level: Level, frame: Frame, letters: Map<Tile, u8>, print: fn([u8]) fails E) {
  for y in frame.north..frame.south {
    var line = " "
    for x in frame.west..frame.east {
      tile = Tile { x, y }
      line.push(' ')
      line.push(letters.get(tile) else level_file.square_letter(level, tile))
    }

    line.push('\n')
    print(line)
  }
}
