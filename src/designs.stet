// A scene as its file has it: a title line, a story line and a map. It may have no way to shelter.
import ./board { Board }
import ./grid { Grid, Square }
import ./maps { MapError }
import ./rules
import ./things { Thing }
import ./words { Word }

const max_columns = 14
const max_rows = 8

// Lines are numbered from 1.
const first_map_line = 3

// The two lines of text above the map.
pub table Prose | line: Int | min_size: Size | max_size: Size {
  title         | 1         | 1              | 17
  story         | 2         | 0              | 200
}

fn is_printable(text: [u8]) -> Bool { text.all(byte => byte is ' '..='~') }

pub type Design { pub readonly title: Text, pub readonly story: Text, pub readonly board: Board }

Design is Equal

pub fn Design.untitled() -> Design {
  grid = Grid { columns: max_columns, rows: max_rows }
  empty = Board.new(grid, [], Square { column: 0, row: max_rows - 1 }) catch _ {
    panic("the traveler can stand anywhere on an empty board")
  }

  Design { title: "Untitled", story: "", board: empty }
}

pub fn Design.text_of(self, prose: Prose) -> Str {
  match prose {
    :title => @title
    :story => @story
  }
}

pub fn Design.file_text(self) -> Text {
  "{@title}\n{@story}\n{maps.draw_rows(@board).join("\n")}\n"
}

// Why a file couldn't hold an edit. A file has one thing on a square, so this is stricter than
// play, in which a word or the traveler can stand on ground.
pub type BadEdit =
  | unlisted(Text)
  | off_board(Word)
  | overlap(Word, Word)
  | on_traveler(Word)
  | beside_fire
  | unprintable(Prose)
  | too_short(Prose)
  | too_long(Prose)

spec fn Design.has_same_setting(self, other: Design) -> Bool {
  @title == other.title and @story == other.story and @board.grid == other.board.grid
}

// `spelling` is in capitals.
pub fn Design.with_word(self, spelling: Str, start: Square) -> Design {
  // It adds that word there, and nothing else changes.
  claim if succeeds {
    @has_same_setting(result) and result.board.traveler == @board.traveler and every thing: Thing {
      result.board.things.has(thing)
        == (@board.things.has(thing)
          or (thing.start == start and thing.word.letters() == spelling.bytes))
    }
  }

  word = Word.find(spelling) else fail BadEdit.unlisted(spelling)
  thing = Thing { word, start }
  if not @board.grid.has(start) or not @board.grid.has(thing.last_square()) {
    fail BadEdit.off_board(word)
  }

  if @board.things.first_where(each => each.overlaps(thing)) is some(other) {
    fail BadEdit.overlap(word, other.word)
  }

  @with_board(@board.things + [thing], @board.traveler)
}

pub fn Design.without_word_at(self, square: Square) -> Design {
  claim if succeeds {
    @has_same_setting(result) and result.board.traveler == @board.traveler and every thing: Thing {
      result.board.things.has(thing)
        == (@board.things.has(thing) and not rules.lies_on(thing, square.column, square.row))
    }
  }

  @with_board(@board.things.filter(thing => not thing.covers(square)), @board.traveler)
}

pub fn Design.with_traveler(self, square: Square) -> Design {
  require @board.grid.has(square)

  claim if succeeds {
    @has_same_setting(result)
      and result.board.traveler == square
      and every thing: Thing { result.board.things.has(thing) == @board.things.has(thing) }
  }

  @with_board(@board.things, square)
}

pub fn Design.with_prose(self, prose: Prose, text: Str) -> Design {
  // It sets that text, and nothing else changes.
  claim if succeeds {
    identical(result.board, @board)
      and result.title == (if prose is :title { text } else { @title[..] })
      and result.story == (if prose is :story { text } else { @story[..] })
  }

  // It takes just what a file can have.
  claim succeeds
    == ((every byte in text.bytes { 32 <= byte <= 126 })
      and if prose is :title { 1 <= text.size <= 17 } else { text.size <= 200 })

  if not is_printable(text) { fail BadEdit.unprintable(prose) }
  if text.size < prose.min_size { fail BadEdit.too_short(prose) }
  if text.size > prose.max_size { fail BadEdit.too_long(prose) }
  match prose {
    :title => Design { ..self, title: text }
    :story => Design { ..self, story: text }
  }
}

// The words are kept in the order that a file gives them. The solver tries them in that order, so
// any other could give the workshop a different verdict from the saved file.
fn Design.with_board(self, things: [Thing], traveler: Square) -> Design {
  if things.first_where(thing => thing.covers(traveler)) is some(thing) {
    fail BadEdit.on_traveler(thing.word)
  }

  in_order = things.sorted_by(thing => (thing.start.row, thing.start.column))
  edited = Board.new(@board.grid, in_order, traveler) catch _ { fail BadEdit.beside_fire }
  Design { ..self, board: edited }
}

// What's wrong with a file.
pub data Mistake { line: Int?, problem: Text }

pub fn Mistake.text(self) -> Text {
  if @line is some(number) { "line {number}: {@problem}" } else { @problem }
}

pub fn read(file: [u8]) -> Design {
  if file.trim().is_empty() { fail Mistake { line: none, problem: "the file is empty" } }
  lines = lines_of(file)
  [title, story, _, ..] = lines else fail Mistake {
    line: none,
    problem: "there's no map, which has to follow a title line and a story line",
  }

  Design {
    title: read_prose(title, :title),
    story: read_prose(story, :story),
    board: read_map(lines[2..]),
  }
}

// Leaves out trailing blank lines, and stops at one line too many, however large the file is.
fn lines_of(file: [u8]) -> List<[u8]> {
  last_mark = file.trim_end().size
  var lines = List<[u8]>()
  for line in file[..last_mark + file[last_mark..].find_or_end('\n')].split('\n') {
    lines.push(line.strip_suffix("\r") else line)
    if lines.size == first_map_line + max_rows { break }
  }

  lines
}

fn read_prose(text: [u8], prose: Prose) -> Text {
  (line, name, min_size, max_size) = (prose.line, prose.name, prose.min_size, prose.max_size)
  if not is_printable(text) {
    fail Mistake { line, problem: "the {name} can only have printable ASCII characters" }
  }

  if not min_size <= text.size <= max_size {
    fail Mistake { line, problem: "the {name} has to have {min_size} to {max_size} characters" }
  }

  text.utf8_lossy()
}

fn read_map(rows: [[u8]]) -> Board {
  for row, squares in rows {
    if row_problem(row, squares) is some(problem) {
      fail Mistake { line: first_map_line + row, problem }
    }
  }

  maps.read_rows(rows) catch e {
    (row, problem) = explain(e)
    fail Mistake { line: row.map(index => first_map_line + index), problem }
  }
}

fn row_problem(row: Size, squares: [u8]) -> Text? {
  if row >= max_rows {
    "the map can't have more than {max_rows} rows"
  } else if not squares.all(byte => byte.is_letter() or byte is '.' | '@') {
    "the map can only have letters, dots and an @"
  } else if not 1 <= squares.size <= max_columns {
    "a row has to have 1 to {max_columns} squares"
  } else {
    none
  }
}

// Returns the row that's at fault, if there is one, and what's wrong.
fn explain(e: MapError) -> (Int?, Text) {
  match e {
    :uneven_row(row) => (row, "this row isn't as long as the first")
    :no_capital(square) => (square.row, "a word has to begin with a capital")
    :unlisted(square, spelling) => (square.row, "{spelling} isn't in the word list")
    :no_traveler => (none, "the map has no @ for the traveler")
    :second_traveler(square) => (square.row, "there's more than one traveler")
    :beside_fire(square) => (square.row, "the traveler is beside a fire")
  }
}
