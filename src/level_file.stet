// Reads and writes levels as text. README.md describes the format.
import ./floor { Floor, Square }
import ./level { Level }
import ./piece { Mark, Piece }
import ./space { Cube, Move, Orientation, Pose, Side, Tile }

// The solution is only what the file says. Nothing has checked it.
pub data LevelFile { level: Level, solution: List<Move>? }

// `line` is none if the mistake is that something is missing.
pub data Mistake { line: Int?, message: Text }

type Keyword = piece | floor | start | solution

data Line { number: Int, text: Str }

// The rest of a keyword's line, and the rows that are drawn below it.
data Section { heading: Line, rows: List<Line> }

fn Line.mistake(self, message: Str) -> Mistake { Mistake { line: @number, message } }

pub fn parse(text: Str) -> LevelFile {
  // Play starts with the piece standing as it was drawn, and the goal is a tile.
  claim if succeeds {
    result.level.stands(result.level.start)
      and result.level.start.orientation == Orientation.as_drawn()
      and result.level.floor.has(result.level.goal)
  }

  sections = split_sections(text)
  piece = parse_piece(required(sections, :piece))
  (floor, goal) = parse_floor(required(sections, :floor))
  start_line = required(sections, :start).heading
  level = Level { piece, floor, start: parse_start(start_line), goal }
  if not starts_over_floor(level) or not level.stands(level.start) {
    fail start_line.mistake("the piece falls where it starts")
  }

  section = sections.get(:solution) else return LevelFile { level, solution: none }
  solution = parse_moves(section.heading.text) else fail section.heading.mistake(bad_moves)
  LevelFile { level, solution }
}

fn split_sections(text: Str) -> Map<Keyword, Section> {
  var sections = Map<Keyword, Section>()
  var drawing: Keyword? = none
  for index, whole_line in text.lines() {
    line = Line { number: index + 1, text: whole_line.trim_end() }
    (word, rest) = line.text.cut(' ')
    if line.text.trim_start().starts_with("//") { continue }

    // Skipping a blank row or an indent would silently move the squares after it.
    if line.text.is_empty() {
      drawing = none
    } else if line.text[0].is_space() {
      fail line.mistake("a line can't be indented; draw an empty square as .")
    } else if Keyword.from_name(word) is some(keyword) {
      if sections.has(keyword) { fail line.mistake("there's a second {word} line") }
      drawing = if keyword is :piece | :floor { keyword } else { none }
      if drawing is not none and rest is not none {
        fail line.mistake("draw the {word} on the lines below this one")
      }

      sections[keyword] = Section { heading: Line { ..line, text: rest else "" }, rows: [] }
    } else if drawing is some(keyword) {
      sections[keyword].rows.push(line)
    } else {
      fail line.mistake("expected piece, floor, start or solution")
    }
  }

  sections
}

fn required(sections: Map<Keyword, Section>, keyword: Keyword) -> read Section {
  sections.get(keyword) else fail Mistake { line: none, message: "there's no {keyword.name} line" }
}

table mark_letter(side: Side) -> u8 {
  :north => 'N'
  :south => 'S'
  :east  => 'E'
  :west  => 'W'
  :up    => 'U'
  :down  => 'D'
}

fn parse_piece(section: Section) -> Piece {
  var cubes = Set<Cube>(), marks = List<Mark>()
  for y, row in section.rows {
    if not lines_up(row.text, section.rows[0].text) { fail row.mistake(uneven_layers) }
    for z, layer in row.text.words().list() {
      for x, letter in layer.bytes {
        if letter == '.' { continue }
        cubes.add(Cube { x, y, z })
        if letter == '#' { continue }
        side = Side.all.first_where(side => mark_letter(side) == letter)
          else fail row.mistake("draw the piece with #, . and one of N, S, E, W, U and D")
        marks.push(Mark { cube: Cube { x, y, z }, side })
      }
    }
  }

  [mark] = marks else fail section.heading.mistake("the piece needs exactly one marked cube")
  Piece(cubes, mark) catch flaw { fail section.heading.mistake(flaw.message) }
}

const uneven_layers = "each row of the piece must show every layer, and every layer must be as "
  + "wide as the first, with exactly one space between layers; draw an empty square as ."

// If layers could differ in width, a space that's typed for a . would silently move cubes.
fn lines_up(row: Str, first_row: Str) -> Bool {
  layers = row.words().list()
  first_layers = first_row.words().list()
  if layers.size != first_layers.size { return false }
  if layers.size == 1 { return true }
  layers.join(" ") == row
    and layers.all(layer => layer.char_count() == first_layers[0].char_count())
}

fn parse_floor(section: Section) -> (Floor, Tile) {
  claim if succeeds { result.0.has(result.1) }
  claim if succeeds {
    every tile: Tile {
      result.0.is_fixed(tile)
        == (section.rows.get(tile.y) is some(row) and row.text.bytes.get(tile.x) == '+')
    }
  }

  var goals = List<Tile>()
  for y, row in section.rows {
    for x, letter in row.text.bytes {
      if letter is not '#' | '+' | '.' | 'G' {
        fail row.mistake("draw the floor with #, +, . and G")
      }

      if letter == 'G' { goals.push(Tile { x, y }) }
    }
  }

  [goal] = goals else fail section.heading.mistake("the floor needs exactly one goal, G")
  (Floor { rows: section.rows.map(row => row.text.bytes.map(letter => square_of(letter))) }, goal)
}

table square_of(letter: u8) -> Square {
  '.'  => :gap
  '+'  => :fixed
  else => :plain
}

fn parse_start(line: Line) -> Pose {
  [some(x), some(y)] = line.text.words().map(word => word.to_int())
    else fail line.mistake("expected a column and a row, as in start 0 2")
  Pose { x, y, orientation: Orientation.as_drawn() }
}

// This is asked before any arithmetic is done on the start, which may be any number.
fn starts_over_floor(level: Level) -> Bool {
  -level.piece.size.y < level.start.y < level.floor.rows.size
    and level.floor.rows.any(row => -level.piece.size.x < level.start.x < row.size)
}

pub table move_letter(move: Move) -> u8 {
  :north => 'N'
  :south => 'S'
  :east  => 'E'
  :west  => 'W'
}

pub const bad_moves = "moves are written with the letters N, S, E and W"

// Takes either case, and skips spaces.
pub fn parse_moves(text: Str) -> List<Move>? {
  claim every written: List<Move> {
    if spells(text.bytes, written) { result == written }
  }

  var moves = List<Move>()
  for letter in text.bytes {
    if letter.is_space() { continue }
    moves.push(try Move.all.first_where(move => move_letter(move) == letter.upper_ascii()))
  }

  moves
}

pub spec fn spells(letters: [u8], moves: [Move]) -> Bool {
  letters == moves.map(move => move_letter(move))
}

pub fn moves_text(moves: [Move]) -> Text {
  claim spells(result.bytes, moves)

  var text = ""
  for move in moves { text.push(move_letter(move)) }
  text
}

pub proof fn moves_read_back(moves: List<Move>) { claim parse_moves(moves_text(moves)) == moves }

pub fn LevelFile.text(self) -> Text {
  require @level.start.orientation == Orientation.as_drawn()

  var text = "piece\n{piece_text(@level.piece)}\nfloor\n{floor_text(@level)}\n"
  text.add("start {@level.start.x} {@level.start.y}\n")
  if @solution is some(moves) { text.add("solution {moves_text(moves)}".trim_end() + "\n") }
  text
}

// Returns the text below a comment, once it has been seen to read back as this file. The piece has
// to have come from a file, so that its cubes are in the order that they'll be read back in.
pub fn LevelFile.checked_text(self, comment: Str) -> Text {
  claim parse(result) == self

  text = "// {comment}\n{@text()}"
  if not reads_as(text, self) { panic("a level reads back as it was written") }
  text
}

fn reads_as(text: Str, file: LevelFile) -> Bool {
  (parse(text) == file) catch _ { false }
}

fn piece_text(piece: Piece) -> Text {
  cubes = Set.of(piece.cubes)
  var text = ""
  for y in 0..piece.size.y {
    for z in 0..piece.size.z {
      if z > 0 { text.push(' ') }
      for x in 0..piece.size.x {
        cube = Cube { x, y, z }
        solid = if cube == piece.mark.cube { mark_letter(piece.mark.side) } else { '#' }
        text.push(if cubes.has(cube) { solid } else { '.' })
      }
    }

    text.push('\n')
  }

  text
}

pub fn square_letter(level: Level, tile: Tile) -> u8 {
  if not level.floor.has(tile) { return '.' }
  if tile == level.goal { 'G' } else if level.floor.is_fixed(tile) { '+' } else { '#' }
}

fn floor_text(level: Level) -> Text {
  var text = ""
  for y, row in level.floor.rows {
    for x in 0..row.size { text.push(square_letter(level, Tile { x, y })) }
    text.push('\n')
  }

  text
}
