// Which levels a search accepts.
part of generator

// A level is accepted if its solution has at least `fewest` moves, and if unique, has no rival.
data Aim {
  original: Puzzle,
  kind: Kind,
  rival: List<Move>?,  // of the original's solution, if there's one that has to be closed
  fewest: Int,
  max_moves: Int?,
}

fn Aim.new(original: Puzzle, settings: Settings) -> Aim {
  rival = match settings.kind {
    :plain => none
    :unique => rivals.first_rival(original.level, original.solution)
  }

  fewest = original.solution.size + if rival is none { 1 } else { 0 }
  Aim { original, kind: settings.kind, rival, fewest, max_moves: settings.max_moves }
}

fn Aim.has_room(self) -> Bool { @fewest <= (@max_moves else @fewest) }

fn Aim.accepts(self, draft: Puzzle) -> Bool {
  if draft.solution.size < @fewest { return false }
  match @kind {
    :plain => true
    :unique => rivals.first_rival(draft.level, draft.solution) is none
  }
}

// It came from `Aim.new`, for a level that can be played.
spec fn Aim.is_sound(self) -> Bool {
  Puzzle { level, solution } = @original
  may_stay_as_long = @kind is :unique and not rivals.is_only_shortest(level, solution)
  solver.is_shortest(level, solution)
    and is_cut_from(level, level)
    and (if @rival is some(moves) { @kind is :unique and moves.size <= solution.size })
    and @fewest == solution.size + if may_stay_as_long { 0 } else { 1 }
}

// The rule that `Aim.accepts` is checked against.
spec fn meets(puzzle: Puzzle, aim: Aim) -> Bool {
  puzzle.solution.size >= aim.fewest
    and if aim.kind is :unique { rivals.is_only_shortest(puzzle.level, puzzle.solution) }
}

spec fn no_one_tile_meets(aim: Aim) -> Bool {
  no_one_tile_hardens(aim.original.level, aim.kind, aim.max_moves)
}
