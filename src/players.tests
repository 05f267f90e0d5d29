// A player for tests, who types keys and reads the screen. A Session runs the view with no
// terminal.
import extra/term_ui as ui
import extra/tui { Color, Style }
import ./app { App }
import ./built_in
import ./grid { Grid, Square }
import ./view

pub data Player { app: App, session: ui.Session = ui.Session.new((80, 24)) }

pub fn Player.new() -> Player { Player { app: App.new(built_in.all_scenes()) } }

// Returns the text on the screen after these keys are typed, as if with a pause after each Esc.
pub fn Player.press(edit self, keys: Str) -> Text {
  @session.send_keys(keys, uses_alt: false)
  @session.render((edit provider) => with ui.View = edit provider { view.show(edit @app) }).text()
}

pub fn screen_after(keys: Str) -> Text {
  var player = Player.new()
  player.press(keys)
}

// Returns the three cells of a square's upper row, and the three of its lower row. The board begins
// on the third line of the screen.
pub fn cells_of(screen: Str, square: Square) -> (List<Char>, List<Char>) {
  lines = screen.lines()
  (cells_in(lines[2 + square.row * 2], square), cells_in(lines[3 + square.row * 2], square))
}

fn cells_in(line: Str, square: Square) -> List<Char> {
  first = square.column * 4 + 1
  copy line.pad_end(80).char_list()[first..first + 3]
}

// Returns what the traveler is saying, on one line.
pub fn speech(screen: Str) -> Text { screen.lines()[19..22].join(" ").words().list().join(" ") }

// Returns the letters that can be seen on the board, large or small, in alphabetical order.
pub fn letters_seen(screen: Str, grid: Grid) -> List<u8> {
  var cells = List<Char>()
  for square in grid.squares() {
    (upper, lower) = cells_of(screen, square)
    cells += if upper == ['(', 'I', ')'] { [lower[0], lower[1]] } else { [upper[1], lower[1]] }
  }

  letters = cells.filter(cell => cell is 'A'..='Z' | 'a'..='z')
  letters.map(letter => u8(Int(letter))).upper_ascii().sorted()
}

// Returns the square that has the only pair of parentheses in these lines of a board.
pub fn traveler_seen(lines: [Str]) -> Square? {
  drawing = lines.join("\n")
  if drawing.count("(") != 1 or drawing.count(")") != 1 { return none }
  line = try lines.find_where(each => each.contains("("))
  cells = lines[line].char_list()
  middle = ((try cells.find('(')) + (try cells.find(')'))) / 2
  if line % 2 == 0 and middle % 4 == 2 {
    Square { column: middle / 4, row: line / 2 }
  } else {
    none
  }
}

fn color_number(color: Color) -> Int? {
  if color is :numbered(number) { return Int(number) }
  [Color.black, :red, :green, :yellow, :blue, :magenta, :cyan, :white].find(color)
}

// Some terminals show bold text in the bright form of its color, which is 8 further on.
fn may_be_invisible(style: Style) -> Bool {
  color = color_number(style.color) else return false
  background = color_number(style.background)
  background == color or (style.bold and background == color + 8)
}

// Returns the letters that a terminal with 16 colors might not show, if it were sent this.
pub fn invisible_letters(output: Str) -> Text {
  var pane = tui.Pane.new(80, 24, 0)
  _ = pane.push(output.bytes)
  runs = pane.frame(0).runs().flat_map(row => row.filter(run => may_be_invisible(run.style)))
  runs.flat_map(run => run.text.bytes.filter(byte => byte.is_letter())).utf8_lossy()
}
