import ./board { Board }
import ./words { Word }

pub fn word(text: Str) -> Word { Word.find(text) else panic("{text} isn't listed") }

// Draws a board as maps.read takes it, with a space between rows. Only the top layer shows.
pub fn picture(position: Board) -> Text {
  var rows = List.filled(position.grid.rows, List.filled(position.grid.columns, u8('.')))
  for thing in position.things.sorted_by(thing => not thing.kind().is_flat) {
    for offset, letter in thing.word.letters() {
      square = thing.square_at(offset)
      rows[square.row][square.column] = if offset == 0 { letter } else { letter.lower_ascii() }
    }
  }

  rows[position.traveler.row][position.traveler.column] = '@'
  rows.map(row => row.utf8_lossy()).join(" ")
}
