// Reads a scene file, or says what's wrong with it. It's a part of designs, so that no other module
// can make a Design that hasn't been checked.
part of designs

// Lines are numbered from 1.
const first_map_line = 3

// What's wrong with a file.
pub data Mistake { line: Int?, problem: Text }

pub fn Mistake.text(self) -> Text {
  if @line is some(number) { "line {number}: {@problem}" } else { @problem }
}

pub fn read(file: [u8]) -> Design {
  if file.all(byte => byte.is_space()) { fail Mistake { line: none, problem: "the file is empty" } }
  lines = lines_of(file)
  [title, story, _, ..] = lines else fail Mistake {
    line: none,
    problem: "there's no map, which has to follow a title line and a story line",
  }

  Design {
    title: read_prose(title, :title),
    story: read_prose(story, :story),
    board: read_map(lines[2..]),
  }
}

// Leaves out trailing blank lines, and stops at one line too many, however large the file is.
fn lines_of(file: [u8]) -> List<[u8]> {
  last_mark = file.trim_end().size
  var lines = List<[u8]>()
  for line in file[..last_mark + file[last_mark..].find_or_end('\n')].split('\n') {
    lines.push(line.strip_suffix("\r") else line)
    if lines.size == first_map_line + max_rows { break }
  }

  lines
}

fn read_prose(text: [u8], prose: Prose) -> Text {
  flaw = prose.flaw_in(text) else return text.utf8_lossy()
  rule = match flaw {
    :unprintable => "can only have printable ASCII characters"
    :too_short | :too_long => "has to have {prose.min_size} to {prose.max_size} characters"
  }

  fail Mistake { line: prose.line, problem: "the {prose.name} {rule}" }
}

fn read_map(rows: [[u8]]) -> Board {
  for row, squares in rows {
    if row_problem(row, squares) is some(problem) {
      fail Mistake { line: first_map_line + row, problem }
    }
  }

  maps.read_rows(rows) catch e {
    (row, problem) = explain(e)
    fail Mistake { line: row.map(index => first_map_line + index), problem }
  }
}

fn row_problem(row: Size, squares: [u8]) -> Text? {
  if row >= max_rows {
    "the map can't have more than {max_rows} rows"
  } else if not squares.all(byte => byte.is_letter() or byte is '.' | '@') {
    "the map can only have letters, dots and an @"
  } else if not 1 <= squares.size <= max_columns {
    "a row has to have 1 to {max_columns} squares"
  } else {
    none
  }
}

// Returns the row that's at fault, if there is one, and what's wrong.
fn explain(e: MapError) -> (Int?, Text) {
  match e {
    :uneven_row(row) => (row, "this row isn't as long as the first")
    :no_capital(square) => (square.row, "a word has to begin with a capital")
    :unlisted(square, spelling) => (square.row, "{spelling} isn't in the word list")
    :no_traveler => (none, "the map has no @ for the traveler")
    :second_traveler(square) => (square.row, "there's more than one traveler")
    :beside_fire(square) => (square.row, "the traveler is beside a fire")
  }
}
