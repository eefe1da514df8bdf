// Each round removes all the tiles that it can, in a random order, which forces a longer route. It
// then puts back all that open no shortcut. Those make the side turnings, and give the next round
// room to find a still longer route.
//
// The longer a way around is, the likelier a round is to cut it before the short way. So until a
// round's first try finds something, it makes a second, with the short ways blocked on purpose.
part of generator

fn Progress.after_round(take self, aim: Aim, seed: Int, round: Int) -> Progress {
  proved require aim.is_sound() and aim.has_room() and @is_toward(aim)
  claim result.is_toward(aim)
  claim if result.best is none and round == 0 { no_one_tile_meets(aim) }
  claim length_of(result.best) >= length_of(old @best)

  var next = self
  tried = reworked(next.latest else aim.original, aim, edit next.tiles, edit next.rng)
  if tried is not none { next.latest = tried }
  found = next.latest else second_try(next.best, aim, seed, round)
  if length_of(found) >= length_of(next.best) { next.best = found }
  next
}

// Goes on from the best level so far, or else from one whose short ways are blocked.
fn second_try(take best: Puzzle?, aim: Aim, seed: Int, round: Int) -> Puzzle? {
  proved require aim.is_sound() and aim.has_room() and is_finished(best, aim)
  claim is_finished(result, aim)
  claim if result is none and old best is none and round == 0 { no_one_tile_meets(aim) }

  var tiles = spare_tiles(aim.original.level), rng = random.stream(seed, round)

  // Trying each tile alone always ends the same way, so only the first round does.
  one_tile = if round == 0 { remove_one_tile(aim) } else { none }
  draft = try (best else one_tile else block_at_random(aim.original, aim.max_moves, edit rng))
  reworked(draft, aim, edit tiles, edit rng) else draft.finished(aim, edit tiles, edit rng)
}

// Removes all the tiles that it can, and returns none if the level then doesn't count.
fn reworked(draft: Puzzle, aim: Aim, edit tiles: List<Tile>, edit rng: random.Rng) -> Puzzle? {
  proved require is_draft(draft, aim.original.level, aim.max_moves)
  proved require are_the_spare(tiles, aim.original.level)
  claim is_finished(result, aim) and are_the_spare(tiles, aim.original.level)

  var puzzle = draft
  rng.shuffle(edit tiles)
  for tile in tiles { puzzle.try_removing(tile, aim.max_moves) }

  puzzle.finished(aim, edit tiles, edit rng)
}

// If the level counts, puts back all the tiles that it can.
fn Puzzle.finished(self, aim: Aim, edit tiles: List<Tile>, edit rng: random.Rng) -> Puzzle? {
  proved require is_draft(self, aim.original.level, aim.max_moves)
  proved require are_the_spare(tiles, aim.original.level)
  claim is_finished(result, aim) and are_the_spare(tiles, aim.original.level)
  claim (result is not none) == meets(self, aim)

  is_counted = @counts(aim)

  // A plain round shuffles even if it found nothing. Changing that would change some seeds' levels.
  if is_counted or aim.kind is :plain { rng.shuffle(edit tiles) }
  if not is_counted { return none }
  @refilled(aim, tiles)
}
