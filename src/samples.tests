// Small generated levels, for the tests of other modules.
import random
import ./floor { Floor, Square }
import ./level { Level }
import ./piece { Mark, Piece }
import ./space { Cube, Move, Orientation, Pose, Side, Tile }

// Grows a piece of one cube or more.
fn sample_piece(edit rng: random.Rng, most_cubes: Int) -> Piece {
  var cubes = Set.of([Cube { x: 0, y: 0, z: 0 }])
  for _ in 0..rng.below(most_cubes) {
    from = cubes.keys()[rng.below(cubes.size)]
    step = Side.all[rng.below(6)].step()
    cubes.add(Cube { x: from.x + step.x, y: from.y + step.y, z: from.z + step.z })
  }

  loop {
    mark = Mark { cube: cubes.keys()[rng.below(cubes.size)], side: Side.all[rng.below(6)] }
    return Piece(cubes, mark) catch :sunken_mark { continue }
  }
}

fn sample_square(edit rng: random.Rng, density: Int) -> Square {
  if rng.below(100) < density { :plain } else { :gap }
}

// Returns a level whose piece stands at the start. Most often the goal is a tile that a random walk
// put the mark on, since few others can be reached.
pub fn sample_level(seed: Int, most_cubes: Int = 6) -> Level {
  var rng = random.new(seed)
  loop {
    width = 3 + rng.below(5)
    height = 3 + rng.below(5)
    density = 70 + rng.below(31)
    rows = List.filled_by(height, _ => List.filled_by(width, _ => sample_square(edit rng, density)))
    floor = Floor { rows }
    goal = rng.choice(floor.tiles()) else continue
    start = Pose {
      x: rng.below(width) - 1,
      y: rng.below(height) - 1,
      orientation: Orientation.as_drawn(),
    }

    var level = Level { piece: sample_piece(edit rng, most_cubes), floor, start, goal }
    if not level.stands(start) { continue }

    var pose = start
    for _ in 0..rng.below(200) {
      pose = level.step(pose, Move.all[rng.below(4)]) else continue
      if level.piece.marked_square(pose) is some(tile) and floor.has(tile) { level.goal = tile }
    }

    return level
  }
}

// Returns the same seed's level with some of its tiles fixed, which may be few or nearly all.
pub fn fixed_sample(seed: Int) -> Level {
  var level = sample_level(seed), rng = random.new(seed +% 1)
  percent = [5, 10, 20, 40, 90][rng.below(5)]
  for tile in level.floor.tiles() {
    if tile != level.goal and rng.below(100) < percent { level.floor.rows[tile.y][tile.x] = :fixed }
  }

  level
}

// Runs the test twice: without fixed tiles, and with them.
pub fn each_sample(seed: Int) -> Level { each(sample_level(seed), fixed_sample(seed)) }
