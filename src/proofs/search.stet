part of generator

// Where a search stands after this many rounds, or none if one of them would panic. This is how a
// proof can compare two searches.
spec fn progress_after(aim: Aim, seed: Int, rounds: Int) -> Progress? {
  if rounds <= 0 {
    return if Progress(aim, seed) returns _ { Progress(aim, seed) } else { none }
  }

  before = try progress_after(aim, seed, rounds - 1)
  if before.is_at_limit(aim) { return before }

  // These hold in every search, and are only here because `after_round` requires them.
  if rounds - 1 <= Int.max_value()
      and aim.is_sound()
      and aim.has_room()
      and before.is_toward(aim)
      and before.after_round(aim, seed, rounds - 1) returns _ {
    before.after_round(aim, seed, rounds - 1)
  } else {
    none
  }
}

proof fn stays_at_limit(aim: Aim, seed: Int, fewer: Int, more: Int) {
  require 0 <= fewer <= more
  require progress_after(aim, seed, fewer) is some(progress) and progress.is_at_limit(aim)
  claim identical(progress_after(aim, seed, more), progress_after(aim, seed, fewer))

  if fewer < more { stays_at_limit(aim, seed, fewer, more - 1) }
}

spec fn is_kept(aim: Aim, seed: Int, fewer: Int, more: Int) -> Bool {
  if progress_after(aim, seed, more) is some(later) {
    progress_after(aim, seed, fewer) is some(earlier)
      and length_of(earlier.best) <= length_of(later.best)
  }
}

proof fn progress_is_kept(aim: Aim, seed: Int, fewer: Int, more: Int) {
  require 0 <= fewer <= more
  claim is_kept(aim, seed, fewer, more)

  if fewer < more { progress_is_kept(aim, seed, fewer, more - 1) }
}
