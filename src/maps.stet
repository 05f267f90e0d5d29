// Reads a board from a picture of it, such as "Cat.@.OakElm". A capital begins a word, a dot is an
// empty square, and @ is the traveler.
import ./board { Board }
import ./grid { Grid, Square }
import ./things { Thing }
import ./words { Word }

pub type MapError = uneven_rows | not_one_traveler | unlisted(Square)

pub fn read(map: Str) -> Board {
  rows = map.words().list()
  grid = Grid { columns: rows.first()?.size else 0, rows: rows.size }
  if rows.any(line => line.size != grid.columns) { fail MapError.uneven_rows }

  var things = List<Thing>(), travelers = List<Square>()
  for row, line in rows {
    var column = 0
    while column < line.size {
      start = Square { column, row }
      column += 1
      match line[start.column] {
        '.' => {}
        '@' => travelers.push(start)
        else => {
          column = line.bytes.skip(column, small_letters)
          letters = line.bytes[start.column..column].upper_ascii()
          things.push(Thing { word: Word.find(letters) else fail MapError.unlisted(start), start })
        }
      }
    }
  }

  [traveler] = travelers else fail MapError.not_one_traveler
  Board.new(grid, things, traveler)
}

const small_letters = ascii_set_where(letter => letter is 'a'..='z')
