// One letter on the board, and how a cursor moves among them.
import ./board { Board }
import ./grid { Direction, Square }

pub data Tile { thing: Size, offset: Size }

pub fn Tile.square(self, position: Board) -> Square { position.things[@thing].square_at(@offset) }
pub fn Tile.letter(self, position: Board) -> u8 { position.things[@thing].word.letters()[@offset] }

pub fn of_word(position: Board, thing: Size) -> List<Tile> {
  List.filled_by(position.things[thing].word.size(), offset => Tile { thing, offset })
}

// Returns the tiles on a square, from the bottom up.
pub fn on_square(position: Board, square: Square) -> List<Tile> {
  var tiles = List<Tile>()
  for index, thing in position.things {
    if thing.covers(square) {
      tiles.push(Tile { thing: index, offset: square.column - thing.start.column })
    }
  }

  tiles.sorted_by(tile => not position.things[tile.thing].kind().is_flat)
}

// A word's tiles stay together, even where another word lies on it.
fn in_reading_order(position: Board) -> List<Tile> {
  var tiles = List<Tile>()
  for thing in 0..position.things.size { tiles += of_word(position, thing) }
  tiles.sorted_by(tile => {
    start = position.things[tile.thing].start
    (start.row, start.column)
  })
}

// Returns all the tiles, beginning after this one and wrapping around to end with it.
fn Tile.following(self, position: Board) -> List<Tile> {
  tiles = in_reading_order(position)
  after = (tiles.find(self) else panic("the cursor is on a tile")) + 1
  tiles[after..] + tiles[..after]
}

pub fn nearest(position: Board, square: Square) -> Tile? {
  in_reading_order(position).min_by(tile => {
    other = tile.square(position)
    (other.row - square.row).abs() + (other.column - square.column).abs()
  })
}

// Left and right follow the reading order. Up and down go to the nearest row that has a word.
pub fn Tile.toward(self, position: Board, direction: Direction) -> Tile {
  tiles = @following(position)
  here = @square(position)
  match direction {
    :right => tiles[0]
    :left => tiles[(tiles.size - 2).floor_mod(tiles.size)]
    :up | :down => {
      beyond = tiles.filter(tile => (tile.square(position).row - here.row).sign() == direction.rows)
      beyond.min_by(tile => {
        there = tile.square(position)
        ((there.row - here.row).abs(), (there.column - here.column).abs())
      }) else self
    }
  }
}

pub fn Tile.next_with_letter(self, position: Board, letter: u8) -> Tile? {
  @following(position).first_where(tile => tile.letter(position) == letter)
}
