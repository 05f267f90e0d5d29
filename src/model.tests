// Compares the board with a slow model of the rules, which works square by square on plain
// spellings. All that it shares with the game is the word list.
import random
import ./board { Action, Board }
import ./built_in { BuiltIn }
import ./helpers { every_action, random_board, solution }
import ./landscape
import ./screens { cells_in, middle_cell }
import ./words { Kind, Word }

data Piece { spelling: Text, x: Int, y: Int }
data Model { width: Int, height: Int, pieces: List<Piece>, x: Int, y: Int }

fn model_of(position: Board) -> Model {
  Model {
    width: position.grid.columns,
    height: position.grid.rows,
    pieces: position.things.map(thing => Piece {
      spelling: thing.word.text(),
      x: thing.start.column,
      y: thing.start.row,
    }),
    x: position.traveler.column,
    y: position.traveler.row,
  }
}

fn Piece.kind(self) -> Kind? { Word.find(@spelling).map(word => word.kind()) }
fn Piece.cells(self) -> List<(Int, Int)> { List.filled_by(@spelling.size, i => (@x + i, @y)) }

fn Model.has_cell(self, x: Int, y: Int) -> Bool { 0 <= x < @width and 0 <= y < @height }

fn Model.kinds_at(self, x: Int, y: Int) -> List<Kind> {
  @pieces
    .filter(piece => piece.y == y and piece.cells().has((x, y)))
    .filter_map(piece => piece.kind())
}

fn Model.is_afloat(self, piece: Piece) -> Bool {
  piece.kind() == :floats and piece.cells().any(((x, y)) => @kinds_at(x, y).has(:water))
}

fn Model.boat_at(self, x: Int, y: Int) -> Size? {
  @pieces.find_where(piece => piece.cells().has((x, y)) and @is_afloat(piece))
}

fn Model.has_room_for(self, piece: Piece) -> Bool {
  piece.cells().all(
    ((x, y)) => @has_cell(x, y) and match @kinds_at(x, y) {
      [_] | [:floats, :water] | [:water, :floats] => true
      [:ground, top] | [top, :ground] => top != :ground and top != :water
      else => false
    }
  )
}

fn Model.hot_cells(self) -> Set<(Int, Int)> {
  var hot = Set<(Int, Int)>()
  for _ in @pieces {
    for piece in @pieces {
      has_caught = piece.kind() == :kindles and piece.cells().any(cell => hot.has(cell))
      if piece.kind() == :burns or has_caught {
        for (x, y) in piece.cells() { hot.extend([(x - 1, y), (x + 1, y), (x, y - 1), (x, y + 1)]) }
      }
    }
  }

  hot
}

fn Model.is_legal(self) -> Bool {
  is_dry = @kinds_at(@x, @y).all(kind => kind == :ground or kind == :shelter)
  @pieces.all(piece => piece.kind() is not none)
    and @pieces.all(piece => @has_room_for(piece))
    and @has_cell(@x, @y)
    and (is_dry or @boat_at(@x, @y) is not none)
    and not @hot_cells().has((@x, @y))
}

fn Model.slid(self, index: Size, dx: Int, dy: Int) -> Model? {
  var next = self
  next.pieces[index].x += dx
  next.pieces[index].y += dy
  if next.has_room_for(next.pieces[index]) { next } else { none }
}

fn Model.stepped(self, dx: Int, dy: Int) -> Model? {
  var next = Model { ..self, x: @x + dx, y: @y + dy }
  loose = @pieces.find_where(
    piece => piece.cells().has((next.x, next.y))
      and piece.kind() is some(:slides | :rolls | :floats)
      and not @is_afloat(piece)
  )
  if loose is some(index) {
    next = try next.slid(index, dx, dy)
    while @pieces[index].kind() == :rolls and next.slid(index, dx, dy) is some(further) {
      next = further
    }
  } else if @kinds_at(next.x, next.y) == [:water] {
    next = try next.slid(try @boat_at(@x, @y), dx, dy)
  }

  next
}

fn Model.shifted(self, shift: board.Shift) -> Model? {
  if shift.giver == shift.receiver { return none }
  var next = self
  from = @pieces[shift.giver].spelling
  to = @pieces[shift.receiver]
  next.pieces[shift.giver].spelling = from[..shift.offset] + from[shift.offset + 1..]
  if next.pieces[shift.giver].kind() is none { return none }

  needed = (to.x + to.spelling.size, to.y)
  if needed == (@x, @y) or next.pieces.any(piece => piece.cells().has(needed)) { return none }
  next.pieces[shift.receiver].spelling =
    "{to.spelling[..shift.gap]}{Char(from[shift.offset])}{to.spelling[shift.gap..]}"
  next
}

fn Model.after(self, action: Action) -> Model? {
  next = try match action {
    :step(:up) => @stepped(0, -1)
    :step(:down) => @stepped(0, 1)
    :step(:left) => @stepped(-1, 0)
    :step(:right) => @stepped(1, 0)
    :shift(shift) => @shifted(shift)
  }

  if next.is_legal() { next } else { none }
}

// Compares every possible action, and returns the boards that the allowed ones lead to.
fn compare_actions(position: Board) -> List<Board> {
  model = model_of(position)
  var allowed = List<Board>()
  for action in every_action(position) {
    next = position.play(action) catch _ {
      expect model.after(action) is none
      continue
    }

    expect model.after(action) == model_of(next)
    expect position.is_move(action) == (next.things != position.things)
    allowed.push(next)
  }

  allowed
}

test "on crowded boards, the game allows just what the model does, with the same result" {
  set_time_limit(120s)
  var rng = random.new(1)
  for _ in 0..200 {
    var position = random_board(edit rng, columns: 7, rows: 5)
    for _ in 0..20 { position = rng.choice(compare_actions(position)) else break }
  }
}

test "the game agrees with the model all along each scene's solution" {
  set_time_limit(120s)
  var position = each(BuiltIn.all).scene().start
  for action in solution(position) else panic("no solution") {
    _ = compare_actions(position)
    position = position.play(action)
  }
}

test "an empty square is drawn hot just when the model says that it is" {
  var rng = random.new(2), hot_squares = 0
  for _ in 0..300 {
    position = random_board(edit rng, columns: 9, rows: 6)
    model = model_of(position)
    hot = model.hot_cells()
    lines = landscape.draw(position, [], 0).text().split('\n').list()
    for square in position.grid.squares() {
      (x, y) = (square.column, square.row)
      if square == position.traveler or not model.kinds_at(x, y).is_empty() { continue }
      expect cells_in(lines, square).upper[middle_cell] == if hot.has((x, y)) { '^' } else { '·' }
      if hot.has((x, y)) { hot_squares += 1 }
    }
  }

  expect hot_squares > 100
}
