// Small generated levels, for the tests of other modules.
import random
import ./floor { Floor }
import ./level { Level }
import ./piece { Mark, Piece }
import ./space { Cube, Move, Orientation, Pose, Side, Tile }

// Grows a piece of one cube or more.
fn sample_piece(edit rng: random.Rng, most_cubes: Int) -> Piece {
  var cubes = Set.of([Cube { x: 0, y: 0, z: 0 }])
  for _ in 0..rng.below(most_cubes) {
    from = cubes.keys()[rng.below(cubes.size)]
    step = Side.all[rng.below(6)].step()
    cubes.add(Cube { x: from.x + step.x, y: from.y + step.y, z: from.z + step.z })
  }

  loop {
    mark = Mark { cube: cubes.keys()[rng.below(cubes.size)], side: Side.all[rng.below(6)] }
    return Piece(cubes, mark) catch :sunken_mark { continue }
  }
}

// Returns a level whose piece stands at the start. Most often the goal is a tile that a random walk
// put the mark on, since few others can be reached.
pub fn sample_level(seed: Int, most_cubes: Int = 6) -> Level {
  var rng = random.new(seed)
  loop {
    width = 3 + rng.below(5)
    height = 3 + rng.below(5)
    density = 70 + rng.below(31)
    rows = List.filled_by(height, _ => List.filled_by(width, _ => rng.below(100) < density))
    floor = Floor { rows }
    goal = rng.choice(floor.tiles()) else continue
    start = Pose {
      x: rng.below(width) - 1,
      y: rng.below(height) - 1,
      orientation: Orientation.as_drawn(),
    }

    var level = Level { piece: sample_piece(edit rng, most_cubes), floor, start, goal }
    if not level.stands(start) { continue }

    var pose = start
    for _ in 0..rng.below(200) {
      pose = level.step(pose, Move.all[rng.below(4)]) else continue
      if level.piece.marked_square(pose) is some(tile) and floor.has(tile) { level.goal = tile }
    }

    return level
  }
}
