// Makes a harder level that has just one shortest solution.
//
// A round removes all the tiles that it can, as a plain one does, which most often leaves no rival.
// It only counts if there's none, and it then puts back every tile that lets none in.
part of generator

// Returns none if it found nothing that's harder than the original.
pub fn harden_uniquely(original: Puzzle, settings: Settings) -> Puzzle? {
  proved require solver.is_shortest(original.level, original.solution)
  require original.level.stands(original.level.start)
  claim if result is some(puzzle) {
    is_cut_from(puzzle.level, original.level)
      and is_harder_and_unique(puzzle.level, puzzle.solution, original.level, settings.max_moves)
      and rivals.needs_every_gap(puzzle.level, puzzle.solution, original.level)
  }

  claim if result is none { no_one_tile_makes_unique(original.level, settings.max_moves) }

  fewest = original.solution.size + if original.has_rival() { 0 } else { 1 }
  if settings.max_moves is some(limit) and limit < fewest { return none }
  var rng = random.new(settings.seed)
  unique_rounds(original, original.level, fewest, settings, edit rng) else {
    blocked = try (unique_with_one_tile(original, fewest, settings)
      else block_with_one_tile(original, settings)
      else block_in_turn(original, settings))

    unique_rounds(blocked, original.level, fewest, settings, edit rng)
  }
}

// The moves are the level's only shortest solution, and within the limit. The original's shortest
// solution is shorter, or it has several that are as short.
pub spec fn is_harder_and_unique(
  level: Level,
  moves: [Move],
  original: Level,
  max_moves: Int?,
) -> Bool {
  rivals.is_only_shortest(level, moves)
    and (any before: List<Move> {
      solver.is_shortest(original, before)
        and (before.size < moves.size
          or (before.size == moves.size and not rivals.is_only_shortest(original, before)))
    })
    and if max_moves is some(limit) { moves.size <= limit }
}

pub spec fn no_one_tile_makes_unique(level: Level, max_moves: Int?) -> Bool {
  every tile: Tile {
    if is_spare(level, tile) { not is_unique_answer(level.without(tile), level, max_moves) }
  }
}

spec fn is_unique_answer(level: Level, original: Level, max_moves: Int?) -> Bool {
  level.stands(level.start) returns _
    and level.stands(level.start)
    and any moves: List<Move> { is_harder_and_unique(level, moves, original, max_moves) }
}

// Returns the last level that counted, which may be the draft's own.
fn unique_rounds(
  draft: Puzzle,
  original: Level,
  fewest: Int,
  settings: Settings,
  edit rng: random.Rng,
) -> Puzzle? {
  proved require is_draft(draft, original, settings)
  claim if result is some(puzzle) { is_finished(puzzle, original, fewest, settings) }
  claim if result is none {
    draft.solution.size < fewest or not rivals.is_only_shortest(draft.level, draft.solution)
  }

  var tiles = spare_tiles(original)
  var best: Puzzle? = if draft.counts(fewest) { draft.refilled(original, tiles) } else { none }
  for _ in 0..settings.rounds {
    invariant are_spare(tiles, original) and has_every_spare(tiles, original)
    invariant if best is some(puzzle) { is_finished(puzzle, original, fewest, settings) }

    var tried = copy (best else draft)
    rng.shuffle(edit tiles)
    for tile in tiles {
      invariant is_draft(tried, original, settings)

      tried.try_removing(tile, settings.max_moves)
    }

    if not tried.counts(fewest) { continue }

    rng.shuffle(edit tiles)
    best = tried.refilled(original, tiles)
    if tried.solution.size == settings.max_moves { break }
  }

  best
}

fn unique_with_one_tile(original: Puzzle, fewest: Int, settings: Settings) -> Puzzle? {
  proved require solver.is_shortest(original.level, original.solution)
  proved require is_draft(original, original.level, settings)
  proved require fewest
    == original.solution.size
      + if rivals.is_only_shortest(original.level, original.solution) { 1 } else { 0 }
  claim if result is some(puzzle) {
    is_draft(puzzle, original.level, settings)
      and puzzle.solution.size >= fewest
      and rivals.is_only_shortest(puzzle.level, puzzle.solution)
  }

  claim if result is none { no_one_tile_makes_unique(original.level, settings.max_moves) }

  tiles = spare_tiles(original.level)
  for at, tile in tiles {
    invariant every done in tiles[..at] {
      not is_unique_answer(original.level.without(done), original.level, settings.max_moves)
    }

    var tried = copy original
    tried.try_removing(tile, settings.max_moves)
    if tried.counts(fewest) { return tried }
  }

  none
}

fn Puzzle.counts(self, fewest: Int) -> Bool { @solution.size >= fewest and not @has_rival() }

fn Puzzle.has_rival(self) -> Bool { rivals.first_rival(@level, @solution) is not none }

fn Puzzle.refilled(self, original: Level, tiles: [Tile]) -> Puzzle {
  proved require rivals.is_only_shortest(@level, @solution) and is_cut_from(@level, original)
  proved require are_spare(tiles, original) and has_every_spare(tiles, original)
  claim result.solution == @solution and rivals.is_only_shortest(result.level, @solution)
  claim is_cut_from(result.level, original)
  claim rivals.needs_every_gap(result.level, @solution, original)

  level = rivals.refilled(@level, @solution, tiles)
  if not level.stands(level.start) { panic("laying tiles never makes the piece fall") }
  Puzzle { level, solution: @solution }
}

spec fn is_finished(puzzle: Puzzle, original: Level, fewest: Int, settings: Settings) -> Bool {
  is_draft(puzzle, original, settings)
    and puzzle.solution.size >= fewest
    and rivals.is_only_shortest(puzzle.level, puzzle.solution)
    and rivals.needs_every_gap(puzzle.level, puzzle.solution, original)
}

spec fn has_every_spare(tiles: [Tile], original: Level) -> Bool {
  every tile: Tile {
    if is_spare(original, tile) { tiles.has(tile) }
  }
}
