// A scene as its file has it: a title line, a story line and a map. It may have no way to shelter.
import ./board { Board }
import ./maps { MapError }

const max_title_size = 17
const max_story_size = 200
const max_columns = 14
const max_rows = 8

// Lines are numbered from 1.
const first_map_line = 3

pub type Design { pub readonly title: Text, pub readonly story: Text, pub readonly board: Board }

Design is Equal

// What's wrong with a file.
pub data Mistake { line: Int?, problem: Text }

pub fn Mistake.text(self) -> Text {
  if @line is some(number) { "line {number}: {@problem}" } else { @problem }
}

pub fn read(file: [u8]) -> Design {
  lines = file.split('\n').map(line => line.strip_suffix("\r") else line)
  last = lines.find_last_where(line => not line.trim().is_empty())
    else fail Mistake { line: none, problem: "the file is empty" }
  [title, story, _, ..] = lines[..last + 1] else fail Mistake {
    line: none,
    problem: "there's no map, which has to follow a title line and a story line",
  }

  Design {
    title: read_prose(title, 1, "title", min_size: 1, max_size: max_title_size),
    story: read_prose(story, 2, "story", min_size: 0, max_size: max_story_size),
    board: read_map(lines[2..last + 1]),
  }
}

fn read_prose(text: [u8], line: Int, name: Str, min_size: Size, max_size: Size) -> Text {
  if not text.all(byte => byte is ' '..='~') {
    fail Mistake { line, problem: "the {name} can only have printable ASCII characters" }
  }

  if not min_size <= text.size <= max_size {
    fail Mistake { line, problem: "the {name} has to have {min_size} to {max_size} characters" }
  }

  text.utf8_lossy()
}

fn read_map(rows: [[u8]]) -> Board {
  for row, squares in rows {
    if row_problem(row, squares) is some(problem) {
      fail Mistake { line: first_map_line + row, problem }
    }
  }

  maps.read_rows(rows) catch e {
    (row, problem) = explain(e)
    fail Mistake { line: row.map(index => first_map_line + index), problem }
  }
}

fn row_problem(row: Size, squares: [u8]) -> Text? {
  if row >= max_rows {
    "the map can't have more than {max_rows} rows"
  } else if not squares.all(byte => byte.is_letter() or byte is '.' | '@') {
    "the map can only have letters, dots and an @"
  } else if not 1 <= squares.size <= max_columns {
    "a row has to have 1 to {max_columns} squares"
  } else {
    none
  }
}

// Returns the row that's at fault, if there is one, and what's wrong.
fn explain(e: MapError) -> (Int?, Text) {
  match e {
    :uneven_row(row) => (row, "this row isn't as long as the first")
    :no_capital(square) => (square.row, "a word has to begin with a capital")
    :unlisted(square, spelling) => (square.row, "{spelling} isn't in the word list")
    :no_traveler => (none, "the map has no @ for the traveler")
    :second_traveler(square) => (square.row, "there's more than one traveler")
    :beside_fire(square) => (square.row, "the traveler is beside a fire")
  }
}
