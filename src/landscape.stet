// Draws a board. Each square has a row for its letter, and below that a row whose pattern shows how
// the word behaves, so that the game can be played without colors.
import extra/tui { Color, Frame, Style }
import ./board { Board }
import ./fire
import ./grid { Direction, Grid, Square }
import ./things { Thing }
import ./tiles { Tile }
import ./words { Family }

// A tile is three cells wide, and the fourth joins it to the next letter or parts it from the next
// word.
const square_width = 4
const square_height = 2

pub data Look { color: Color, pattern: Str }

// With 16 colors, a darker stone would be bright black, which is how bold ink is often shown.
pub table look(family: Family) -> Look {
  :stone    => Look { color: :rgb(152, 154, 162), pattern: "▀▀▀" }
  :tree     => Look { color: :rgb(84, 160, 92), pattern: "▀█▀" }
  :creature => Look { color: :rgb(198, 156, 122), pattern: "▛▀▜" }
  :sweet    => Look { color: :rgb(244, 164, 200), pattern: "▀▀▀" }
  :goods    => Look { color: :rgb(240, 234, 214), pattern: "═══" }
  :roller   => Look { color: :rgb(200, 164, 250), pattern: "o o" }
  :vessel   => Look { color: :rgb(128, 226, 220), pattern: "╰─╯" }
  :flame    => Look { color: :rgb(255, 112, 56), pattern: "^^^" }
  :tinder   => Look { color: :rgb(176, 172, 72), pattern: "\\|/" }
  :water    => Look { color: :rgb(48, 108, 196), pattern: "~ ~" }
  :ground   => Look { color: :rgb(204, 178, 112), pattern: ". ." }
  :shelter  => Look { color: :rgb(255, 216, 72), pattern: "▌∩▐" }
}

// Water ripples and fire flickers, by showing this pattern on every other beat.
table other_pattern(family: Family) -> Str? {
  :water => " ~ "
  :flame => "^'^"
  else   => none
}

const ink = Color.rgb(20, 22, 26)
const white = Color.rgb(255, 255, 255)
const grass = Color.rgb(26, 44, 34)
const faint = Color.rgb(70, 98, 78)
const marker = Color.rgb(176, 32, 200)
const scorched = Color.rgb(84, 30, 22)
const hot_style = Style { color: look(:flame).color, background: scorched }
const marker_style = Style { color: white, background: marker, bold: true }
const traveler_style = Style { color: white, background: :rgb(214, 40, 72), bold: true }

pub fn size(grid: Grid) -> (Size, Size) {
  (grid.columns * square_width + 1, grid.rows * square_height)
}

// The marked tiles are drawn in brackets, on top of whatever covers them.
pub fn draw(position: Board, marked: [Tile], beat: Int) -> Frame {
  var frame = Frame.new(size(position.grid))
  alight = fire.burning(position.things)
  for square in position.grid.squares() {
    draw_earth(edit frame, square, is_hot: fire.heating(alight, square) is not none)
  }

  for thing in position.things.sorted_by(thing => not thing.kind().is_flat) {
    family = if alight.has(thing) { Family.flame } else { thing.word.family() }
    for offset in 0..thing.word.size() {
      var tile = look(family)
      if (beat + offset) % 2 == 1 and other_pattern(family) is some(pattern) {
        tile.pattern = pattern
      }

      draw_tile(edit frame, thing, offset, tile, backdrop(position, thing.square_at(offset)))
    }
  }

  for square in position.grid.squares() {
    if fire.heating(alight, square) is not none { scorch_tile(edit frame, position, square) }
  }

  draw_traveler(edit frame, position.traveler, backdrop(position, position.traveler))
  for tile in marked { mark_tile(edit frame, position, tile) }
  for square in position.grid.squares() {
    draw_covered_letters(edit frame, position, marked, square)
  }

  frame
}

fn mark_tile(edit frame: Frame, position: Board, tile: Tile) {
  square = tile.square(position)

  // The traveler's parentheses move out to make room for the letter, as in ([E]).
  if square == position.traveler { put(edit frame, square, (-1, 0), "(   )", traveler_style) }
  put(edit frame, square, (0, 0), "[{Char(tile.letter(position))}]", marker_style)
}

// Puts brackets around whatever is on a square.
pub fn mark_square(edit frame: Frame, position: Board, square: Square) {
  (left, right) = if square == position.traveler { (-1, 3) } else { (0, 2) }
  put(edit frame, square, (left, 0), "[", marker_style)
  put(edit frame, square, (right, 0), "]", marker_style)
}

// Draws a word that's being typed, and the place for its next letter.
pub fn mark_typing(edit frame: Frame, start: Square, typed: Str) {
  for offset, letter in "{typed}_".bytes {
    square = Square { ..start, column: start.column + offset }
    put(edit frame, square, (0, 0), "[{Char(letter)}]", marker_style)
  }
}

table arrow(direction: Direction) -> Str {
  :up    => "↑"
  :down  => "↓"
  :left  => "←"
  :right => "→"
}

// Draws an arrow in the lower row, where it hides no tile.
pub fn mark_step(edit frame: Frame, square: Square, direction: Direction) {
  put(edit frame, square, (2, 1), arrow(direction), marker_style)
}

// Writes at a place inside a square, where (0, 0) is the top left of its tile.
fn put(edit frame: Frame, square: Square, at: (Int, Int), text: Str, style: Style) {
  frame.put(square.column * square_width + 1 + at.0, square.row * square_height + at.1, text, style)
}

fn backdrop(position: Board, square: Square) -> Color {
  flat = position.things.first_where(thing => thing.kind().is_flat and thing.covers(square))
  if flat is some(thing) { look(thing.word.family()).color } else { grass }
}

fn lettering(thing: Thing) -> Color {
  if thing.kind() is :water { white } else { ink }
}

fn draw_earth(edit frame: Frame, square: Square, is_hot: Bool) {
  plain = Style { color: faint, background: grass }
  put(edit frame, square, (-1, 0), "  ·  ", plain)
  put(edit frame, square, (-1, 1), "     ", plain)
  if is_hot {
    put(edit frame, square, (0, 0), " ^ ", hot_style)
    put(edit frame, square, (0, 1), "   ", hot_style)
  }
}

// Marks a tile that could be walked or sailed onto but for the heat. The marks go down its right
// side, which no letter uses, and the lower one still shows under the cursor.
fn scorch_tile(edit frame: Frame, position: Board, square: Square) {
  top = tiles.on_square(position, square).last() else return
  thing = position.things[top.thing]
  if thing.kind() is not :water and not thing.gives_footing(position.things) { return }
  put(edit frame, square, (2, 0), "^", hot_style)
  put(edit frame, square, (2, 1), "^", hot_style)
}

fn draw_tile(edit frame: Frame, thing: Thing, offset: Size, tile: Look, below: Color) {
  square = thing.square_at(offset)
  is_flat = thing.kind().is_flat
  face = Style { color: lettering(thing), background: tile.color, bold: true }
  base = Style { color: if is_flat { lettering(thing) } else { tile.color }, background: below }
  put(edit frame, square, (0, 0), " {Char(thing.word.letters()[offset])} ", face)
  put(edit frame, square, (0, 1), tile.pattern, base)
  if offset > 0 {
    seam = Style { color: faint, background: tile.color }
    put(edit frame, square, (-1, 0), if is_flat { " " } else { "│" }, seam)
    put(edit frame, square, (-1, 1), " ", base)
  } else {
    // Without colors, nothing else would show where a word begins.
    put(edit frame, square, (0, 0), "▏", Style { ..face, color: tile.color })
  }
}

// The traveler is made of a name too.
fn draw_traveler(edit frame: Frame, square: Square, below: Color) {
  put(edit frame, square, (0, 0), "(I)", traveler_style)
  put(edit frame, square, (0, 1), "/ \\", Style { ..traveler_style, background: below })
}

// A letter that's under another word, the traveler or a marked tile shows in the lower row, so none
// seems lost. A square has at most two, and the lower one goes in the middle.
fn draw_covered_letters(edit frame: Frame, position: Board, marked: [Tile], square: Square) {
  var covered = tiles.on_square(position, square)
  if marked.last_where(tile => covered.has(tile)) is some(mark) {
    covered.retain(tile => tile != mark)
  } else if square != position.traveler {
    _ = covered.pop()
  }

  for layer, tile in covered {
    thing = position.things[tile.thing]
    style = Style { color: lettering(thing), background: look(thing.word.family()).color }
    put(edit frame, square, (1 - layer, 1), "{Char(tile.letter(position).lower_ascii())}", style)
  }
}
