// Makes a level harder by removing tiles, though never the goal or a fixed one.
//
// This file has what callers use, and what they're promised. The work is in its parts, each of
// which serves both kinds of level:
// - aim.stet says which levels will do.
// - search.stet runs the rounds, and keeps the hardest level.
// - round.stet is one round, from top to bottom.
// - draft.stet has a round's steps, which remove tiles and put them back.
part aim, search, round, draft, proofs/search

import random
import ./level { Level }
import ./rivals
import ./solver
import ./space { Move, Tile }

pub data Puzzle { level: Level, solution: List<Move> }

// A plain level has a longer shortest solution than the original. A unique one has just one
// shortest solution, which may be as long as before if the original had several.
pub table Kind | threat: rivals.Threat {
  plain        | :shortcut
  unique       | :rival
}

pub data Settings { kind: Kind, seed: Int, rounds: Rounds, max_moves: Int? }

pub type Rounds = Int where it >= 1

// Returns none if it found nothing that's harder than the original.
pub fn harden(original: Puzzle, settings: Settings) -> Puzzle? {
  proved require solver.is_shortest(original.level, original.solution)
  require original.level.stands(original.level.start)
  claim if result is some(puzzle) {
    is_generated(puzzle.level, puzzle.solution, original.level, settings.kind, settings.max_moves)
  }

  claim if result is none {
    no_one_tile_hardens(original.level, settings.kind, settings.max_moves)
  }

  aim = Aim(original, settings)
  found = search(aim, settings.seed, settings.rounds)
  match settings.kind {
    :plain => solved_afresh(try found)
    :unique => found else close_rivals(aim, settings)
  }
}

// This last search is what guarantees a plain level's solution, whatever the rounds did.
fn solved_afresh(puzzle: Puzzle) -> Puzzle {
  solution = solver.shortest_solution(puzzle.level) else panic("every change kept a solution")
  if solution.size != puzzle.solution.size { panic("a draft's solution is a shortest one") }
  Puzzle { level: puzzle.level, solution }
}

// Every longer route that the rounds took may have had a rival. So this is the very search that a
// limit at the original's own length would make, which only closes the rivals.
fn close_rivals(aim: Aim, settings: Settings) -> Puzzle? {
  proved require aim.is_sound()

  length = aim.original.solution.size
  if aim.max_moves is some(limit) and limit <= length { return none }
  search(Aim { ..aim, max_moves: length }, settings.seed, settings.rounds)
}

// More rounds never give a shorter solution, nor none where fewer gave one.
pub proof fn more_rounds_are_no_worse(original: Puzzle, fewer: Settings, more: Settings) {
  require solver.is_shortest(original.level, original.solution)
  require original.level.stands(original.level.start)
  require more == Settings { ..fewer, rounds: more.rounds }, more.rounds >= fewer.rounds
  claim if harden(original, fewer) returns some(before) and harden(original, more) returns after {
    after is some(puzzle) and puzzle.solution.size >= before.solution.size
  }

  prove every aim: Aim { is_kept(aim, fewer.seed, fewer.rounds, more.rounds) } by {
    progress_is_kept(aim, fewer.seed, fewer.rounds, more.rounds)
  }
}

// If a unique level is found with the limit at the original's own length, one is found with any
// higher limit, or with none.
pub proof fn higher_limit_finds_one(original: Puzzle, strict: Settings, max_moves: Int?) {
  require solver.is_shortest(original.level, original.solution)
  require original.level.stands(original.level.start)
  require strict.kind is :unique, strict.max_moves == original.solution.size
  require solver.is_allowed(original.solution.size, max_moves)
  claim if harden(original, strict) returns some(_)
      and harden(original, Settings { ..strict, max_moves }) returns found {
    found is not none
  }
}

// Whether the limit on moves allows any level that would count as harder.
pub fn has_room(original: Puzzle, settings: Settings) -> Bool { Aim(original, settings).has_room() }

// It's a tile that's drawn as #.
spec fn is_spare(level: Level, tile: Tile) -> Bool {
  level.floor.has(tile) and tile != level.goal and not level.floor.is_fixed(tile)
}

// It's the same level with some tiles gone, though not the goal. The same tiles are fixed, and the
// piece still stands at first.
pub spec fn is_cut_from(level: Level, original: Level) -> Bool {
  level.is_within(original)
    and level.floor.has(level.goal) == original.floor.has(level.goal)
    and level.floor.has_same_fixed(original.floor)
    and level.stands(level.start) returns _
    and level.stands(level.start)
}

// The moves are a shortest solution of the level, within the limit, and show that it's harder.
spec fn is_harder(
  level: Level,
  moves: [Move],
  original: Level,
  kind: Kind,
  max_moves: Int?,
) -> Bool {
  solver.is_allowed(moves.size, max_moves) and match kind {
    :plain => solver.is_shortest(level, moves)
      and any easier: List<Move> { original.is_solved_by(easier) and easier.size < moves.size }
    :unique => rivals.is_only_shortest(level, moves) and any before: List<Move> {
      solver.is_shortest(original, before)
        and (before.size < moves.size
          or (before.size == moves.size and not rivals.is_only_shortest(original, before)))
    }
  }
}

// All that's promised of a generated level and its solution.
pub spec fn is_generated(
  level: Level,
  moves: [Move],
  original: Level,
  kind: Kind,
  max_moves: Int?,
) -> Bool {
  is_cut_from(level, original)
    and is_harder(level, moves, original, kind, max_moves)
    and if kind is :unique { rivals.needs_every_gap(level, moves, original) }
}

// Removing several tiles may still make a harder level, or no removal may.
pub spec fn no_one_tile_hardens(level: Level, kind: Kind, max_moves: Int?) -> Bool {
  every tile: Tile {
    if is_spare(level, tile) { not is_answer(level.without(tile), level, kind, max_moves) }
  }
}

// It can be played, and it's harder than the original.
spec fn is_answer(level: Level, original: Level, kind: Kind, max_moves: Int?) -> Bool {
  level.stands(level.start) returns _
    and level.stands(level.start)
    and any moves: List<Move> { is_harder(level, moves, original, kind, max_moves) }
}
