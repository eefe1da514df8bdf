// Makes a harder level that has just one shortest solution.
//
// A round removes all the tiles that it can, as a plain one does, which most often leaves no rival.
// It only counts if there's none, and it then puts back every tile that lets none in.
part of generator

// Returns none if it found nothing that's harder than the original.
pub fn harden_uniquely(original: Puzzle, settings: Settings) -> Puzzle? {
  proved require solver.is_shortest(original.level, original.solution)
  require original.level.stands(original.level.start)
  claim if result is some(puzzle) {
    is_cut_from(puzzle.level, original.level)
      and is_harder_and_unique(puzzle.level, puzzle.solution, original.level, settings.max_moves)
      and rivals.needs_every_gap(puzzle.level, puzzle.solution, original.level)
  }

  claim if result is none { no_one_tile_makes_unique(original.level, settings.max_moves) }

  aim = Aim(original, is_unique: true, max_moves: settings.max_moves)
  search(aim, settings.seed, settings.rounds) else {
    // Every longer route that the rounds took may have had a rival. So this is the very search that
    // a limit at the original's own length would make, which only closes the rivals.
    length = original.solution.size
    if settings.max_moves is some(limit) and limit <= length { return none }
    search(Aim { ..aim, max_moves: length }, settings.seed, settings.rounds)
  }
}

// If a level is found with the limit at the original's own length, one is found with any higher
// limit, or with none.
pub proof fn higher_limit_finds_one(original: Puzzle, strict: Settings, max_moves: Int?) {
  require solver.is_shortest(original.level, original.solution)
  require original.level.stands(original.level.start)
  require strict.max_moves == original.solution.size
  require solver.is_allowed(original.solution.size, max_moves)
  claim if harden_uniquely(original, strict) returns some(_)
      and harden_uniquely(original, Settings { ..strict, max_moves }) returns found {
    found is not none
  }
}

// The moves are the level's only shortest solution, and within the limit. The original's shortest
// solution is shorter, or it has several that are as short.
pub spec fn is_harder_and_unique(
  level: Level,
  moves: [Move],
  original: Level,
  max_moves: Int?,
) -> Bool {
  rivals.is_only_shortest(level, moves)
    and (any before: List<Move> {
      solver.is_shortest(original, before)
        and (before.size < moves.size
          or (before.size == moves.size and not rivals.is_only_shortest(original, before)))
    })
    and solver.is_allowed(moves.size, max_moves)
}

pub spec fn no_one_tile_makes_unique(level: Level, max_moves: Int?) -> Bool {
  every tile: Tile {
    if is_spare(level, tile) { not is_unique_answer(level.without(tile), level, max_moves) }
  }
}

spec fn is_unique_answer(level: Level, original: Level, max_moves: Int?) -> Bool {
  level.stands(level.start) returns _
    and level.stands(level.start)
    and any moves: List<Move> { is_harder_and_unique(level, moves, original, max_moves) }
}

fn unique_with_one_tile(aim: Aim) -> Puzzle? {
  proved require aim.is_sound() and aim.has_room() and aim.is_unique
  claim if result is some(puzzle) {
    is_draft(puzzle, aim.original.level, aim.max_moves) and meets(puzzle, aim)
  }

  claim if result is none { no_one_tile_makes_unique(aim.original.level, aim.max_moves) }

  original = aim.original
  rival = rivals.first_rival(original.level, original.solution)
  tiles = spare_tiles(original.level)
  var tried = copy original
  for at, tile in tiles {
    invariant tried == original
    invariant every done in tiles[..at] {
      not is_unique_answer(original.level.without(done), original.level, aim.max_moves)
    }

    tried.try_removing(tile, aim.max_moves)

    // Most often the original's rival survives, and replaying it is much cheaper than a search.
    is_rivaled =
      rival is some(moves) and moves != tried.solution and tried.level.replay(moves) is :home
    if not is_rivaled and tried.counts(aim) { return tried }
    tried.undo_removing(tile, original)
  }

  none
}

fn Puzzle.has_rival(self) -> Bool { rivals.first_rival(@level, @solution) is not none }

fn Puzzle.refilled(self, original: Level, tiles: [Tile]) -> Puzzle {
  proved require rivals.is_only_shortest(@level, @solution) and is_cut_from(@level, original)
  proved require are_the_spare(tiles, original)
  claim result.solution == @solution and rivals.is_only_shortest(result.level, @solution)
  claim is_cut_from(result.level, original)
  claim rivals.needs_every_gap(result.level, @solution, original)

  level = rivals.refilled(@level, @solution, tiles)
  if not level.stands(level.start) { panic("laying tiles never makes the piece fall") }
  Puzzle { level, solution: @solution }
}
