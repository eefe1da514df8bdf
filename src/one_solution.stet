// Makes a harder level that has just one shortest solution.
//
// A round removes all the tiles that it can, as a plain one does, which most often leaves no rival.
// It only counts if there's none, and it then puts back every tile that lets none in.
part of generator

fn Puzzle.has_rival(self) -> Bool { rivals.first_rival(@level, @solution) is not none }

fn Puzzle.refilled(self, original: Level, tiles: [Tile]) -> Puzzle {
  proved require rivals.is_only_shortest(@level, @solution) and is_cut_from(@level, original)
  proved require are_the_spare(tiles, original)
  claim result.solution == @solution and rivals.is_only_shortest(result.level, @solution)
  claim is_cut_from(result.level, original)
  claim rivals.needs_every_gap(result.level, @solution, original)

  level = rivals.refilled(@level, @solution, tiles)
  if not level.stands(level.start) { panic("laying tiles never makes the piece fall") }
  Puzzle { level, solution: @solution }
}
