// Finds a way to shelter with the fewest moves, by a breadth-first search.
//
// Walking is free and can always be reversed, so the search treats all the squares that the
// traveler can walk between as one position. It has no limit, so when it finds nothing, there's no
// way.
import ./board { Action, Board }
import ./grid { Direction, Square }
import ./rules { leads_to, wins }
import ./things { Thing }

// How a position was reached: in the position at `parent`, walk to `from`, and do `action`.
type Origin { parent: Size, from: Square, action: Action }

type Position { board: Board, origin: Origin? }

type Search {
  start: Board,
  positions: List<Position> = [],
  // For each arrangement of the words, the squares from which the traveler has already seen it.
  seen: Map<List<Thing>, List<Bool>> = Map(),
}
  claim every i, position in @positions {
    is_origin(@start, @positions[..i], position.origin, position.board)
  }

// Whether `origin` is a legal way to reach this board from one of the earlier positions.
spec fn is_origin(start: Board, earlier: [Position], origin: Origin?, position: Board) -> Bool {
  way = origin else return position == start
  way.parent < earlier.size
    and leads_to(earlier[way.parent].board.with_traveler(way.from), way.action, position)
}

// Returns every step and shift on the way, or none if there's no way.
pub fn solve(start: Board) -> List<Action>? {
  claim if result is some(plan) { wins(start, plan) }

  var search = Search { start }, next = 0
  search.add(start, none)
  while next < search.positions.size {
    invariant search.start == start

    position = search.positions[next].board
    squares = position.walks().keys()
    if squares.first_where(square => position.is_shelter(square)) is some(shelter) {
      return search.actions_to(next, shelter)
    }

    search.add_shifts(next, position, squares)
    search.add_pushes(next, position, squares)
    next += 1
  }

  none
}

// A search only adds positions.
spec fn Search.extends(self, earlier: Search) -> Bool {
  @start == earlier.start and earlier.positions.is_prefix_of(@positions)
}

fn Search.has_seen(self, things: [Thing], index: Size) -> Bool {
  @seen.get(things) is some(marks) and marks[index]
}

fn Search.add(edit self, take position: Board, origin: Origin?) {
  proved require is_origin(@start, @positions, origin, position)
  claim @extends(old self)

  grid = position.grid
  if @has_seen(position.things, grid.index_of(position.traveler)) { return }
  edit marks = @seen.get_or_insert(position.things, List.filled(grid.area(), false))
  for square, _ in position.walks() { marks[grid.index_of(square)] = true }
  @positions.push(Position { board: position, origin })
}

fn Search.add_pushes(edit self, parent: Size, position: Board, squares: [Square]) {
  proved require parent < @positions.size and @positions[parent].board == position
  claim @extends(old self)

  for from in squares {
    for direction in Direction.all {
      if position.moved_by_step(from, direction) is none { continue }
      pushed = walked_to(position, from).step(direction) catch _ { continue }
      @add(pushed, Origin { parent, from, action: :step(direction) })
    }
  }
}

fn Search.add_shifts(edit self, parent: Size, position: Board, squares: [Square]) {
  proved require parent < @positions.size and @positions[parent].board == position
  claim @extends(old self)

  for giver, thing in position.things {
    for offset in 0..thing.word.size() {
      for shift in position.shifts_of(giver, offset) {
        @add_shift(parent, position, squares, shift)
      }
    }
  }
}

// A shift can close a gap or light a fire, so it matters where the traveler is at the time.
fn Search.add_shift(
  edit self,
  parent: Size,
  position: Board,
  squares: [Square],
  shift: board.Shift,
) {
  proved require parent < @positions.size and @positions[parent].board == position
  claim @extends(old self)

  var respelled: List<Thing>? = none
  for from in squares {
    if respelled is some(things) and @has_seen(things, position.grid.index_of(from)) { continue }
    shifted = walked_to(position, from).shift(shift) catch refusal {
      if refusal is :traveler_in_the_way(_) | :no_footing(_) | :too_hot(_) { continue }
      return  // Standing elsewhere wouldn't help.
    }

    respelled = shifted.things
    @add(shifted, Origin { parent, from, action: :shift(shift) })
  }
}

fn walked_to(position: Board, square: Square) -> Board {
  claim result == position.with_traveler(square) and result.traveler == square

  Board.new(position.grid, position.things, square) catch _ {
    panic("the traveler can stand wherever a walk leads")
  }
}

// Returns the actions that lead from the start to this square of this position.
fn Search.actions_to(self, last: Size, end: Square) -> List<Action> {
  proved require last < @positions.size and rules.is_sheltered(@positions[last].board.things, end)
  claim wins(@start, result)

  var backward = List<Action>(), index = last, square = end
  loop {
    invariant index < @positions.size
      and wins_from(@positions[index].board, square, backward.reversed())

    position = @positions[index]
    walks = position.board.walks()
    while walks[square] is some(direction) {
      invariant wins_from(position.board, square, backward.reversed())

      proof board.walking_is_legal(position.board, square.before_step(direction), direction, square)
      proof wins_after(
        position.board.with_traveler(square.before_step(direction)),
        :step(direction),
        position.board.with_traveler(square),
        backward,
      )
      backward.push(:step(direction))
      square = square.before_step(direction)
    }

    origin = position.origin else return backward.reversed()
    proof wins_after(
      @positions[origin.parent].board.with_traveler(origin.from),
      origin.action,
      position.board,
      backward,
    )
    backward.push(origin.action)
    (index, square) = (origin.parent, origin.from)
  }
}

spec fn wins_from(position: Board, square: Square, plan: [Action]) -> Bool {
  not rules.can_stand(position.grid, position.things, square)
    or wins(position.with_traveler(square), plan)
}

proof fn wins_after(before: Board, action: Action, after: Board, backward: [Action]) {
  require leads_to(before, action, after) and wins(after, backward.reversed())

  claim wins(before, (backward + [action]).reversed())

  prove (backward + [action]).reversed()[1..] == backward.reversed()
}
