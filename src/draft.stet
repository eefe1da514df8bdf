// The steps that remove tiles and put them back.
//
// A draft is a level that's being worked on: the original with some spare tiles gone, and a
// solution that's within the limit. It may be no harder yet. A spare tile is one that's drawn as #.
part of generator

spec fn is_draft(puzzle: Puzzle, original: Level, max_moves: Int?) -> Bool {
  is_cut_from(puzzle.level, original)
    and puzzle.level.is_solved_by(puzzle.solution)
    and solver.is_allowed(puzzle.solution.size, max_moves)
}

// If a level was found, it can be given to the user.
spec fn is_finished(found: Puzzle?, aim: Aim) -> Bool {
  puzzle = found else return true
  is_draft(puzzle, aim.original.level, aim.max_moves)
    and meets(puzzle, aim)
    and if aim.kind is :unique {
      rivals.needs_every_gap(puzzle.level, puzzle.solution, aim.original.level)
    }
}

fn spare_tiles(level: Level) -> List<Tile> {
  level.floor.tiles().filter(tile => tile != level.goal and not level.floor.is_fixed(tile))
}

spec fn are_the_spare(tiles: [Tile], original: Level) -> Bool {
  every tile: Tile { tiles.has(tile) == is_spare(original, tile) }
}

// The original's spare tiles, in the order of their last shuffle.
data Shuffler { tiles: List<Tile>, rng: random.Rng }

fn Shuffler.new(aim: Aim, take rng: random.Rng) -> Shuffler {
  Shuffler { tiles: spare_tiles(aim.original.level), rng }
}

fn Shuffler.shuffle(edit self) { @rng.shuffle(edit @tiles) }

// ## Stripping and refilling

// Removes all the tiles that it can, in a random order.
fn stripped(draft: Puzzle, aim: Aim, edit shuffler: Shuffler) -> Puzzle {
  proved require is_draft(draft, aim.original.level, aim.max_moves)
  proved require are_the_spare(shuffler.tiles, aim.original.level)
  claim is_draft(result, aim.original.level, aim.max_moves)
  claim are_the_spare(shuffler.tiles, aim.original.level)

  var bare = draft
  shuffler.shuffle()
  for tile in shuffler.tiles { bare.try_removing(tile, aim.max_moves) }

  bare
}

// If the aim accepts the draft, puts back all the tiles that it can, in a random order.
fn refilled_if_accepted(draft: Puzzle, aim: Aim, edit shuffler: Shuffler) -> Puzzle? {
  proved require is_draft(draft, aim.original.level, aim.max_moves)
  proved require are_the_spare(shuffler.tiles, aim.original.level)
  claim is_finished(result, aim) and are_the_spare(shuffler.tiles, aim.original.level)
  claim (result is not none) == meets(draft, aim)
  claim if result is some(puzzle) { puzzle.solution == draft.solution }

  if not aim.accepts(draft) {
    // This shuffle has no use, but without it some seeds would give other levels.
    if aim.kind is :plain { shuffler.shuffle() }
    return none
  }

  shuffler.shuffle()
  level = rivals.refilled(draft.level, draft.solution, shuffler.tiles, aim.kind.threat)
  if not level.stands(level.start) { panic("laying tiles never makes the piece fall") }
  if level.replay(draft.solution) is not :home { panic("laying tiles spoils no solution") }
  Puzzle { level, solution: draft.solution }
}

// ## Blocking the short ways

// Tries each spare tile alone, and returns the first draft that the aim accepts.
fn block_with_one_tile(aim: Aim) -> Puzzle? {
  proved require aim.is_sound() and aim.has_room()
  claim if result is some(puzzle) {
    is_draft(puzzle, aim.original.level, aim.max_moves) and meets(puzzle, aim)
  }

  claim if result is none { no_one_tile_meets(aim) }

  original = aim.original
  tiles = spare_tiles(original.level)
  var tried = copy original
  for at, tile in tiles {
    invariant tried == original
    invariant every done in tiles[..at] {
      not is_answer(original.level.without(done), original.level, aim.kind, aim.max_moves)
    }

    tried.try_removing(tile, aim.max_moves)

    // Most often the original's rival survives, and replaying it is much cheaper than a search.
    is_rivaled =
      aim.rival is some(moves) and moves != tried.solution and tried.level.replay(moves) is :home
    if not is_rivaled and aim.accepts(tried) { return tried }
    tried.undo_removing(tile, original)
  }

  none
}

// Fewer tries in each round miss more levels, and more make it slower to give up.
const blocking_tries = 10

// Returns a harder draft, if one of a few tries at blocking the short ways leaves a longer one.
fn block_at_random(original: Puzzle, max_moves: Int?, edit rng: random.Rng) -> Puzzle? {
  proved require is_draft(original, original.level, max_moves)
  claim if result is some(puzzle) { is_draft(puzzle, original.level, max_moves) }

  if original.solution.size == max_moves { return none }
  for _ in 0..blocking_tries {
    puzzle = block_in_turn(original, max_moves, edit rng)
    if puzzle.solution.size > original.solution.size { return puzzle }

    // If no tile could be removed, every other try would end the same way.
    if puzzle.level == original.level { return none }
  }

  none
}

// Blocks one shortest solution after another, until it's longer or none of its tiles can go. Only
// the tiles of the solution at hand are removed, which spares the long ways.
fn block_in_turn(original: Puzzle, max_moves: Int?, edit rng: random.Rng) -> Puzzle {
  proved require is_draft(original, original.level, max_moves)
  claim is_draft(result, original.level, max_moves)

  var puzzle = original, untried = Set.of(spare_tiles(original.level))
  while puzzle.solution.size == original.solution.size {
    invariant every tile in untried { is_spare(original.level, tile) }

    used = rivals.used_tiles(puzzle.level, puzzle.solution)
    tile = rng.choice(used.keys().filter(tile => untried.has(tile))) else break
    prove is_spare(original.level, tile)
    _ = untried.swap_remove(tile)
    puzzle.try_removing(tile, max_moves)
  }

  puzzle
}

// ## Removing a tile

// Removes a tile, if the level then has a solution that's not too long.
fn Puzzle.try_removing(edit self, tile: Tile, max_moves: Int?) {
  claim every original: Level {
    if is_draft(old self, original, max_moves) and is_spare(original, tile) {
      is_draft(self, original, max_moves)
    }
  }

  spec before = @level
  if not @level.floor.has(tile) { return }
  @level.floor.set(tile, false)
  if @level.stands(@level.start) {
    // Removing a tile opens no shortcut, so a solution that survives it is still a shortest one.
    if @level.replay(@solution) is :home { return }
    if solver.shortest_within(@level, max_moves) is some(solution) {
      @solution = solution
      return
    }
  }

  @level.floor.set(tile, true)
  prove if not before.floor.is_fixed(tile) { @level == before }
}

// On a large floor, this is much quicker than a new copy of the original.
fn Puzzle.undo_removing(edit self, tile: Tile, original: Puzzle) {
  @level.floor.set(tile, true)
  @solution = original.solution
}
