// Reads the screen, for tests. Its layout is written out again here, apart from the code that draws
// it, so that a test fails if something moves.
import extra/tui { Frame }
import ./grid { Grid, Square }

const columns = 80
const rows = 24
pub const full_size = (columns, rows)

// The line on which each part begins. The panel is beside the board.
const heading_top = 0
const board_top = 2
const speech_top = 19
const help_top = 22

// The board and the speech have a margin on the left, and the speech has one on the right too.
const margin = 1
const panel_left = 59

// A square has a tile, and then a gap.
const square_width = 4
const square_height = 2
const tile_width = 3

// Returns what a terminal would show, if it were sent this.
pub fn frame_of(output: Str) -> Frame {
  var pane = tui.Pane.new(columns, rows, 0)
  _ = pane.push(output.bytes)
  pane.frame(0)
}

pub fn board_lines(screen: Str) -> List<Str> { copy screen.lines()[board_top..speech_top] }
fn speech_lines(screen: Str) -> List<Str> { copy screen.lines()[speech_top..help_top] }

// Returns the two rows that list the keys.
pub fn help_seen(screen: Str) -> List<Str> { screen.lines()[help_top..].map(line => line.trim()) }

// Returns the title in the workshop's heading.
pub fn title_seen(screen: Str) -> Text {
  heading = screen.lines()[heading_top].trim()
  heading.trim_prefix("ONE LETTER OUT OF PLACE").trim_suffix("Workshop").trim()
}

fn on_one_line(text: Str) -> Text { text.words().list().join(" ") }

// Returns what the traveler is saying, on one line.
pub fn speech_seen(screen: Str) -> Text { on_one_line(speech_lines(screen).join(" ")) }

// Returns the draft and its cursor just as they're drawn, with every space.
pub fn draft_seen(screen: Str) -> Text {
  lines = speech_lines(screen).map(line => "{line.pad_end(columns)[margin..columns - margin]}")
  lines.join("").trim_end()
}

// Returns what's beside the board, on one line.
pub fn panel_seen(screen: Str) -> Text {
  lines = board_lines(screen).map(line => cells_on(line)[panel_left..].map(c => "{c}").join(""))
  on_one_line(lines.join(" "))
}

fn cells_on(line: Str) -> List<Char> { line.pad_end(columns).char_list() }

// The cells of a square's tile. The upper row has its letter, and the lower has its pattern.
pub data Cells { upper: List<Char>, lower: List<Char> }

// These are a cell's place in one of those rows.
pub const left_cell = 0
pub const middle_cell = 1
pub const right_cell = 2

pub fn cells_seen(screen: Str, square: Square) -> Cells { cells_in(board_lines(screen), square) }

// The same, in the lines of a board.
pub fn cells_in(lines: [Str], square: Square) -> Cells {
  (top, first) = (square.row * square_height, margin + square.column * square_width)
  Cells {
    upper: cells_on(lines[top])[first..first + tile_width],
    lower: cells_on(lines[top + 1])[first..first + tile_width],
  }
}

// Returns the letters that can be seen on the board, large or small, in alphabetical order.
pub fn letters_seen(screen: Str, grid: Grid) -> List<u8> {
  var cells = List<Char>()
  for square in grid.squares() {
    Cells { upper, lower } = cells_seen(screen, square)
    cells.push(if upper == ['(', 'I', ')'] { lower[left_cell] } else { upper[middle_cell] })
    cells.push(lower[middle_cell])
  }

  letters = cells.filter(cell => cell is 'A'..='Z' | 'a'..='z')
  letters.map(letter => u8(Int(letter))).upper_ascii().sorted()
}

// Returns the row of squares whose letters are drawn as this text.
pub fn row_seen(screen: Str, text: Str) -> Size? {
  line = try board_lines(screen).find_where(each => each.contains(text))
  if line % square_height == 0 { line / square_height } else { none }
}

pub fn traveler_seen(screen: Str) -> Square? { traveler_in(board_lines(screen)) }

// Returns the square that has the only pair of parentheses in these lines of a board.
pub fn traveler_in(lines: [Str]) -> Square? {
  drawing = lines.join("\n")
  if drawing.count("(") != 1 or drawing.count(")") != 1 { return none }
  line = try lines.find_where(each => each.contains("("))
  cells = cells_on(lines[line])
  middle = ((try cells.find('(')) + (try cells.find(')'))) / 2
  if line % square_height == 0 and middle % square_width == margin + middle_cell {
    Square { column: middle / square_width, row: line / square_height }
  } else {
    none
  }
}
