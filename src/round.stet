// One round of the search.
//
// A round strips a draft of all the tiles that it can, in a random order, which forces a longer
// route. If the aim accepts what's left, the round refills it with every tile that opens no
// shortcut, or for a unique level, that lets in no rival. Those tiles make the side turnings, and
// give the next round room to find a still longer route.
part of generator

fn Progress.after_round(take self, aim: Aim, seed: Int, round: Int) -> Progress {
  proved require aim.is_sound() and aim.has_room() and @is_toward(aim)
  claim result.is_toward(aim)
  claim if result.best is none and round == 0 { no_one_tile_meets(aim) }
  claim length_of(result.best) >= length_of(old @best)

  var next = self

  // 1. Strip and refill the level that this step last gave, or the original until it has given one.
  //    Once it has, this step is the whole round.
  bare = stripped(next.latest else aim.original, aim, edit next.shuffler)
  if refilled_if_accepted(bare, aim, edit next.shuffler) is some(puzzle) { next.latest = puzzle }
  if next.latest is some(puzzle) {
    keep_harder(edit next.best, puzzle)
    return next
  }

  // 2. The longer a way around is, the likelier stripping is to cut it before the short way. So get
  //    a draft whose short ways are blocked on purpose. Its random numbers leave step 1's
  //    undisturbed.
  var shuffler = Shuffler(aim, random.stream(seed, round))
  blocked = blocked_draft(next.best, aim, round, edit shuffler.rng) else return next

  // 3. Strip and refill that draft.
  blocked_bare = stripped(blocked, aim, edit shuffler)
  if refilled_if_accepted(blocked_bare, aim, edit shuffler) is some(puzzle) {
    keep_harder(edit next.best, puzzle)
    return next
  }

  // 4. Stripping can force a route that has a rival, so refill the draft as it was before.
  if refilled_if_accepted(blocked, aim, edit shuffler) is some(puzzle) {
    keep_harder(edit next.best, puzzle)
  }

  next
}

// Goes on from the best level so far, if there is one. Otherwise it blocks the original's short
// ways, with one tile if it can, and else with several at random.
fn blocked_draft(best: Puzzle?, aim: Aim, round: Int, edit rng: random.Rng) -> Puzzle? {
  proved require aim.is_sound() and aim.has_room() and is_finished(best, aim)
  claim if result is some(draft) { is_draft(draft, aim.original.level, aim.max_moves) }

  // If one tile would do, the first round's draft meets the aim, so that round finds a level.
  claim if round == 0 and not (result is some(draft) and meets(draft, aim)) {
    no_one_tile_meets(aim)
  }

  if best is not none { return best }

  // Trying each tile alone always ends the same way, so only the first round does.
  if round == 0 and block_with_one_tile(aim) is some(draft) { return draft }
  block_at_random(aim.original, aim.max_moves, edit rng)
}

// Of two levels that are as hard, the later is kept.
fn keep_harder(edit best: Puzzle?, puzzle: Puzzle) {
  if puzzle.solution.size >= length_of(best) { best = puzzle }
}
