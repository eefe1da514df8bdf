// Runs the rounds, and keeps the hardest level that any of them gave.
//
// A round never knows how many will follow it. So a longer search begins with all of a shorter one,
// and can't do worse.
part of generator

data Progress {
  shuffler: Shuffler,      // for step 1 of each round
  latest: Puzzle? = none,  // the last level that step 1 gave, which it starts from next time
  best: Puzzle? = none,
}

fn search(aim: Aim, seed: Int, rounds: Rounds) -> Puzzle? {
  proved require aim.is_sound()
  claim is_finished(result, aim)
  claim if result is none { no_one_tile_meets(aim) }
  claim if aim.has_room() {
    progress_after(aim, seed, rounds) is some(last) and identical(result, last.best)
  } else {
    result is none
  }

  if not aim.has_room() { return none }
  var progress = Progress(aim, seed)
  for round in 0..rounds {
    invariant progress.is_toward(aim)
    invariant round == 0 or progress.best is not none or no_one_tile_meets(aim)
    invariant progress_after(aim, seed, round) is some(same) and identical(same, progress)

    if progress.is_at_limit(aim) {
      proof stays_at_limit(aim, seed, round, rounds)
      break
    }

    progress = progress.after_round(aim, seed, round)
  }

  progress.best
}

fn Progress.new(aim: Aim, seed: Int) -> Progress {
  Progress { shuffler: Shuffler(aim, random.new(seed)) }
}

fn Progress.is_at_limit(self, aim: Aim) -> Bool {
  @best is some(puzzle) and puzzle.solution.size == aim.max_moves
}

// Finding nothing is worse than finding any level.
fn length_of(found: Puzzle?) -> Int { found?.solution.size else -1 }

spec fn Progress.is_toward(self, aim: Aim) -> Bool {
  are_the_spare(@shuffler.tiles, aim.original.level)
    and is_finished(@latest, aim)
    and is_finished(@best, aim)
}
