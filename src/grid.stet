// Squares and directions. Row 0 is at the top.

pub table Direction | columns: Int | rows: Int {
  up                | 0            | -1
  down              | 0            | 1
  left              | -1           | 0
  right             | 1            | 0
}

pub data Square { column: Int, row: Int }

pub fn Square.toward(self, direction: Direction) -> Square {
  Square { column: @column + direction.columns, row: @row + direction.rows }
}

pub fn Square.before_step(self, direction: Direction) -> Square {
  Square { column: @column - direction.columns, row: @row - direction.rows }
}

pub data Grid { columns: Size, rows: Size }

pub fn Grid.has(self, square: Square) -> Bool {
  0 <= square.column < @columns and 0 <= square.row < @rows
}

pub fn Grid.area(self) -> Size { @columns * @rows }

// Numbers the squares in reading order.
pub fn Grid.index_of(self, square: Square) -> Size { square.row * @columns + square.column }

// Returns every square, in reading order.
pub fn Grid.squares(self) -> List<Square> {
  List.filled_by(@area(), index => Square { column: index % @columns, row: index / @columns })
}
