// An object in the landscape: a row of letter tiles.
import ./grid { Direction, Square }
import ./rules
import ./words { Kind, Word }

// `start` is the square of its first letter.
pub data Thing { word: Word, start: Square }

pub fn Thing.kind(self) -> Kind { @word.kind() }

pub fn Thing.square_at(self, offset: Int) -> Square {
  Square { column: @start.column + offset, row: @start.row }
}

pub fn Thing.last_square(self) -> Square { @square_at(@word.size() - 1) }
pub fn Thing.square_past_end(self) -> Square { @square_at(@word.size()) }

// The column just past its last letter.
fn Thing.end(self) -> Int { @start.column + @word.size() }

pub fn Thing.covers(self, square: Square) -> Bool {
  // A word covers one square for each of its letters.
  claim result
    == (square.row == @start.row and @word.letters().get(square.column - @start.column) is not none)

  square.row == @start.row and @start.column <= square.column < @end()
}

pub fn Thing.overlaps(self, other: Thing) -> Bool {
  claim result == rules.shares_a_square(self, other)

  spec first = max(@start.column, other.start.column)
  prove if @start.row == other.start.row and first < other.start.column + other.word.size() {
    rules.lies_on(other, first, @start.row)
  }

  @start.row == other.start.row and @start.column < other.end() and other.start.column < @end()
}

// Corners don't count, here or in `touches`.
pub fn Thing.is_beside(self, square: Square) -> Bool {
  claim result
    == (rules.borders(self, square.column, square.row)
      and not rules.lies_on(self, square.column, square.row))

  if square.row == @start.row {
    square.column == @start.column - 1 or square.column == @end()
  } else {
    (square.row - @start.row).abs() == 1 and @start.column <= square.column < @end()
  }
}

pub fn Thing.touches(self, other: Thing) -> Bool {
  claim result == rules.adjoins(self, other)

  Direction.all.any(direction => @moved(direction).overlaps(other))
}

pub fn Thing.moved(self, direction: Direction) -> Thing {
  Thing { word: @word, start: @start.toward(direction) }
}

table can_rest_on(top: Kind, bottom: Kind) -> Bool {
  :ground or :water | _       => false
  _                 | :ground => true
  :floats           | :water  => true
  _                 | _       => false
}

pub fn Thing.clashes_with(self, other: Thing) -> Bool {
  @overlaps(other)
    and not can_rest_on(@kind(), other.kind())
    and not can_rest_on(other.kind(), @kind())
}

// A word that floats is afloat as soon as one of its tiles is on water.
pub fn Thing.is_afloat(self, things: [Thing]) -> Bool {
  claim result == rules.is_afloat(things, self)

  @kind() is :floats and things.any(thing => thing.kind() is :water and thing.overlaps(self))
}

// Whether the traveler can stand on this word, where nothing is on top of it and no fire is near.
pub fn Thing.gives_footing(self, things: [Thing]) -> Bool {
  @kind() is :ground | :shelter or @is_afloat(things)
}
