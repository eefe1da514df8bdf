// Makes a harder level that has just one shortest solution.
//
// A round removes all the tiles that it can, as a plain one does, which most often leaves no rival.
// It only counts if there's none, and it then puts back every tile that lets none in.
part of generator

fn unique_with_one_tile(aim: Aim) -> Puzzle? {
  proved require aim.is_sound() and aim.has_room() and aim.kind is :unique
  claim if result is some(puzzle) {
    is_draft(puzzle, aim.original.level, aim.max_moves) and meets(puzzle, aim)
  }

  claim if result is none {
    no_one_tile_hardens(aim.original.level, :unique, aim.max_moves)
  }

  original = aim.original
  rival = rivals.first_rival(original.level, original.solution)
  tiles = spare_tiles(original.level)
  var tried = copy original
  for at, tile in tiles {
    invariant tried == original
    invariant every done in tiles[..at] {
      not is_answer(original.level.without(done), original.level, :unique, aim.max_moves)
    }

    tried.try_removing(tile, aim.max_moves)

    // Most often the original's rival survives, and replaying it is much cheaper than a search.
    is_rivaled =
      rival is some(moves) and moves != tried.solution and tried.level.replay(moves) is :home
    if not is_rivaled and tried.counts(aim) { return tried }
    tried.undo_removing(tile, original)
  }

  none
}

fn Puzzle.has_rival(self) -> Bool { rivals.first_rival(@level, @solution) is not none }

fn Puzzle.refilled(self, original: Level, tiles: [Tile]) -> Puzzle {
  proved require rivals.is_only_shortest(@level, @solution) and is_cut_from(@level, original)
  proved require are_the_spare(tiles, original)
  claim result.solution == @solution and rivals.is_only_shortest(result.level, @solution)
  claim is_cut_from(result.level, original)
  claim rivals.needs_every_gap(result.level, @solution, original)

  level = rivals.refilled(@level, @solution, tiles)
  if not level.stands(level.start) { panic("laying tiles never makes the piece fall") }
  Puzzle { level, solution: @solution }
}
