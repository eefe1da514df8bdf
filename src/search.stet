// Runs the rounds, and keeps the hardest level that any of them gave.
//
// A round never knows how many will follow it. So a longer search begins with all of a shorter one,
// and can't do worse.
//
// The longer a way around is, the likelier a round is to cut it before the short way. So until a
// round's first try finds something, it makes a second, with the short ways blocked on purpose.
part of generator

// A level counts if its solution has at least `fewest` moves, and if unique, has no rival.
data Aim {
  original: Puzzle,
  kind: Kind,
  rival: List<Move>?,  // of the original's solution, if there's one that has to be closed
  fewest: Int,
  max_moves: Int?,
}

data Progress {
  tiles: List<Tile>,
  rng: random.Rng,
  latest: Puzzle? = none,  // the last level that a first try gave, which the next one starts from
  best: Puzzle? = none,
}

fn Aim.new(original: Puzzle, settings: Settings) -> Aim {
  rival = match settings.kind {
    :plain => none
    :unique => rivals.first_rival(original.level, original.solution)
  }

  fewest = original.solution.size + if rival is none { 1 } else { 0 }
  Aim { original, kind: settings.kind, rival, fewest, max_moves: settings.max_moves }
}

fn Aim.has_room(self) -> Bool { @fewest <= (@max_moves else @fewest) }

fn search(aim: Aim, seed: Int, rounds: Rounds) -> Puzzle? {
  proved require aim.is_sound()
  claim is_finished(result, aim)
  claim if result is none { no_one_tile_meets(aim) }
  claim if aim.has_room() {
    progress_after(aim, seed, rounds) is some(last) and identical(result, last.best)
  } else {
    result is none
  }

  if not aim.has_room() { return none }
  var progress = Progress(aim, seed)
  for round in 0..rounds {
    invariant progress.is_toward(aim)
    invariant round == 0 or progress.best is not none or no_one_tile_meets(aim)
    invariant progress_after(aim, seed, round) is some(same) and identical(same, progress)

    if progress.is_at_limit(aim) {
      proof stays_at_limit(aim, seed, round, rounds)
      break
    }

    progress = progress.after_round(aim, seed, round)
  }

  progress.best
}

fn Progress.new(aim: Aim, seed: Int) -> Progress {
  Progress { tiles: spare_tiles(aim.original.level), rng: random.new(seed) }
}

fn Progress.is_at_limit(self, aim: Aim) -> Bool {
  @best is some(puzzle) and puzzle.solution.size == aim.max_moves
}

// Finding nothing is worse than finding any level.
fn length_of(found: Puzzle?) -> Int { found?.solution.size else -1 }

fn Progress.after_round(take self, aim: Aim, seed: Int, round: Int) -> Progress {
  proved require aim.is_sound() and aim.has_room() and @is_toward(aim)
  claim result.is_toward(aim)
  claim if result.best is none and round == 0 { no_one_tile_meets(aim) }
  claim length_of(result.best) >= length_of(old @best)

  var next = self
  tried = reworked(next.latest else aim.original, aim, edit next.tiles, edit next.rng)
  if tried is not none { next.latest = tried }
  found = next.latest else second_try(next.best, aim, seed, round)
  if length_of(found) >= length_of(next.best) { next.best = found }
  next
}

// Goes on from the best level so far, or else from one whose short ways are blocked.
fn second_try(take best: Puzzle?, aim: Aim, seed: Int, round: Int) -> Puzzle? {
  proved require aim.is_sound() and aim.has_room() and is_finished(best, aim)
  claim is_finished(result, aim)
  claim if result is none and old best is none and round == 0 { no_one_tile_meets(aim) }

  var tiles = spare_tiles(aim.original.level), rng = random.stream(seed, round)

  // Trying each tile alone always ends the same way, so only the first round does.
  one_tile = if round == 0 { remove_one_tile(aim) } else { none }
  draft = try (best else one_tile else block_at_random(aim.original, aim.max_moves, edit rng))
  reworked(draft, aim, edit tiles, edit rng) else draft.finished(aim, edit tiles, edit rng)
}

// Removes all the tiles that it can, and returns none if the level then doesn't count.
fn reworked(draft: Puzzle, aim: Aim, edit tiles: List<Tile>, edit rng: random.Rng) -> Puzzle? {
  proved require is_draft(draft, aim.original.level, aim.max_moves)
  proved require are_the_spare(tiles, aim.original.level)
  claim is_finished(result, aim) and are_the_spare(tiles, aim.original.level)

  var puzzle = draft
  rng.shuffle(edit tiles)
  for tile in tiles { puzzle.try_removing(tile, aim.max_moves) }

  puzzle.finished(aim, edit tiles, edit rng)
}

// If the level counts, puts back all the tiles that it can.
fn Puzzle.finished(self, aim: Aim, edit tiles: List<Tile>, edit rng: random.Rng) -> Puzzle? {
  proved require is_draft(self, aim.original.level, aim.max_moves)
  proved require are_the_spare(tiles, aim.original.level)
  claim is_finished(result, aim) and are_the_spare(tiles, aim.original.level)
  claim (result is not none) == meets(self, aim)

  is_counted = @counts(aim)

  // A plain round shuffles even if it found nothing. Changing that would change some seeds' levels.
  if is_counted or aim.kind is :plain { rng.shuffle(edit tiles) }
  if not is_counted { return none }
  @refilled(aim, tiles)
}

fn Puzzle.counts(self, aim: Aim) -> Bool {
  @solution.size >= aim.fewest
    and (aim.kind is :plain or rivals.first_rival(@level, @solution) is none)
}

// It came from `Aim.new`, for a level that can be played.
spec fn Aim.is_sound(self) -> Bool {
  Puzzle { level, solution } = @original
  may_stay_as_long = @kind is :unique and not rivals.is_only_shortest(level, solution)
  solver.is_shortest(level, solution)
    and is_cut_from(level, level)
    and (if @rival is some(moves) { @kind is :unique and moves.size <= solution.size })
    and @fewest == solution.size + if may_stay_as_long { 0 } else { 1 }
}

spec fn meets(puzzle: Puzzle, aim: Aim) -> Bool {
  puzzle.solution.size >= aim.fewest
    and if aim.kind is :unique { rivals.is_only_shortest(puzzle.level, puzzle.solution) }
}

// If a level was found, it can be given to the user.
spec fn is_finished(found: Puzzle?, aim: Aim) -> Bool {
  puzzle = found else return true
  is_draft(puzzle, aim.original.level, aim.max_moves)
    and meets(puzzle, aim)
    and if aim.kind is :unique {
      rivals.needs_every_gap(puzzle.level, puzzle.solution, aim.original.level)
    }
}

spec fn Progress.is_toward(self, aim: Aim) -> Bool {
  are_the_spare(@tiles, aim.original.level)
    and is_finished(@latest, aim)
    and is_finished(@best, aim)
}

spec fn no_one_tile_meets(aim: Aim) -> Bool {
  no_one_tile_hardens(aim.original.level, aim.kind, aim.max_moves)
}
