// Draws levels, and captures what's printed, for the tests of other modules.
import ./level { Level }
import ./level_file

// Three cubes in an L, marked on the end of one arm.
pub const ell_piece = "#E\n#."

// The piece of levels/tower.txt: a T with a cube on top of it.
pub const tower_piece = "### .U.\n.#. ..."

pub fn lines(texts: [Str]) -> Text { texts.join("\n") + "\n" }

// Returns a level with this piece and floor, as the program would write it.
pub fn level_text(piece: Str, rows: [Str], start: Str = "0 0") -> Text {
  "piece\n{piece}\n\nfloor\n{lines(rows)}\nstart {start}\n"
}

pub fn drawn_level(piece: Str, rows: [Str], start: Str = "0 0") -> Level {
  level_file.parse(level_text(piece, rows, start)).level
}

// Returns the rows of a floor with no gaps, whose goal is in its south-east corner.
pub fn open_rows(width: Int, height: Int) -> List<Text> {
  List.filled(height - 1, "#".repeat(width)) + ["{"#".repeat(width - 1)}G"]
}

// What a command or a report printed, in the pieces that it was printed in.
pub data Printout { pieces: List<Text> = [] }

pub fn Printout.add(edit self, piece: [u8]) { @pieces.push(piece.utf8() else panic("it's text")) }

pub fn Printout.text(self) -> Text { @pieces.join("") }

pub fn Printout.lines(self) -> List<Text> { @text().lines().map(line => copy line) }
