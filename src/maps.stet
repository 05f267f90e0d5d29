// Reads a board from a picture of it, such as "Cat.@.OakElm". A capital begins a word, a dot is an
// empty square, and @ is the traveler.
import ./board { Board }
import ./grid { Grid, Square }
import ./things { Thing }
import ./words { Word }

pub type MapError =
  | uneven_row(Size)
  | no_capital(Square)
  | unlisted(Square, Text)
  | no_traveler
  | second_traveler(Square)
  | beside_fire(Square)

// The rows are parted by spaces or line ends.
pub fn read(map: Str) -> Board { read_rows(map.bytes.words().list()) }

pub fn read_rows(rows: [[u8]]) -> Board {
  grid = Grid { columns: rows.first()?.size else 0, rows: rows.size }
  var things = List<Thing>(), traveler: Square? = none
  for row, line in rows {
    if line.size != grid.columns { fail MapError.uneven_row(row) }
    var column = 0
    while column < line.size {
      start = Square { column, row }
      column += 1
      match line[start.column] {
        '.' => {}
        '@' if traveler is none => traveler = start
        '@' => fail MapError.second_traveler(start)
        'A'..='Z' => {
          column = line.skip(column, small_letters)
          letters = line[start.column..column].upper_ascii()
          word = Word.find(letters) else fail MapError.unlisted(start, letters.utf8_lossy())
          things.push(Thing { word, start })
        }
        else => fail MapError.no_capital(start)
      }
    }
  }

  // A picture has one thing on each square, so that leaves just one rule to break.
  square = traveler else fail MapError.no_traveler
  Board.new(grid, things, square) catch _ { fail MapError.beside_fire(square) }
}

// Returns the rows of a board that has at most one thing on each square.
pub fn draw_rows(position: Board) -> List<Text> {
  var rows = List.filled(position.grid.rows, List.filled(position.grid.columns, u8('.')))
  for thing in position.things {
    for offset, letter in thing.word.letters() {
      square = thing.square_at(offset)
      rows[square.row][square.column] = if offset == 0 { letter } else { letter.lower_ascii() }
    }
  }

  rows[position.traveler.row][position.traveler.column] = '@'
  rows.map(row => row.utf8_lossy())
}

const small_letters = ascii_set_where(letter => letter is 'a'..='z')
