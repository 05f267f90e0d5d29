// Finds a way to shelter with the fewest moves, by a breadth-first search.
//
// Walking is free and can always be reversed, so the search treats all the squares that the
// traveler can walk between as one position. It says that there's no way only once it has tried
// every position. If it reaches its limit before that, it can't tell.
part proofs/solver

import ./board { Action, Board, Shift, is_enclosure }
import ./grid { Direction, Grid, Square }
import ./rules { leads_to, wins, wins_in }
import ./things { Thing }
import ./work

// `plan` has every step and shift on the way to shelter, and `moves` of them are moves.
pub data Way { plan: List<Action>, moves: Size }

pub type Verdict = way(Way) | no_way | cannot_tell

pub data Report { verdict: Verdict, work_done: Int }

// How a position was reached: in the position at `parent`, walk to `from`, and do `action`.
type Origin { parent: Size, from: Square, action: Action }

// `squares` are those that the traveler can walk to, nearest first. It took `moves` to get here.
type Position { board: Board, squares: List<Square>, origin: Origin?, moves: Size }
  claim is_enclosure(@board, @squares)

type Search {
  start: Board,
  positions: List<Position> = [],
  // For each arrangement of the words, the squares from which the traveler has already seen it.
  seen: Map<List<Thing>, List<Bool>> = Map(),
  // How many moves it takes to reach the positions that are being added.
  moves: Size = 0,
  work_done: Int = 0,
}
  claim every i, position in @positions {
    is_origin(@start, @positions[..i], position.origin, position.board, position.moves)
  }
  claim every j, position in @positions {
    position.moves <= @moves and every i in 0..j { @positions[i].moves <= position.moves }
  }
  claim every position in @positions { position.board.grid == @start.grid }
  claim every each: Board {
    if is_marked(@seen, @start.grid, each) { is_among(@positions, each) }
  }

pub fn solve(start: Board, work_limit: Int = work.limit) -> Report {
  claim if result.verdict is :way(way) { wins_in(start, way.plan, way.moves) }
  claim if result.verdict is :way(way) { rules.needs_at_least(start, way.moves) }
  claim if result.verdict is :no_way { not rules.can_be_won(start) }

  // It never gives up early.
  claim if result.verdict is :cannot_tell { result.work_done >= work_limit }

  var search = Search { start }, next = 0, checked = 0
  search.add(start, none)
  while next < search.positions.size {
    // Nothing leads out of the positions that are done, except to others that have been found.
    invariant every i in 0..next { is_explored(search.positions, search.positions[i]) }

    // The positions that are waiting are at most one move behind those that are being added.
    invariant every i in next..search.positions.size {
      search.positions[i].moves + 1 >= search.moves
    }

    invariant every i in 0..checked { has_no_shelter(search.positions[i]) }

    // Looking for shelter is cheap, so it runs ahead, and a way that's been reached is never
    // missed.
    while checked < search.positions.size {
      invariant every i in 0..checked { has_no_shelter(search.positions[i]) }

      if search.way_to(checked) is some(way) {
        proof is_fewest(search, way.moves)
        return search.report(:way(way))
      }

      checked += 1
    }

    if search.work_done >= work_limit { return search.report(:cannot_tell) }
    position = search.positions[next].board
    squares = search.positions[next].squares
    search.moves = search.positions[next].moves + 1
    spec before = search
    search.add_shifts(next, position, squares)
    search.add_pushes(next, position, squares)
    proof has_explored(search.positions, before.positions[next])

    next += 1
  }

  prove every plan: List<Action> { not wins(start, plan) } by { cannot_win(search, start, plan) }
  search.report(:no_way)
}

fn Search.report(self, take verdict: Verdict) -> Report {
  Report { verdict, work_done: @work_done }
}

// Returns the way to shelter through this position, if the traveler can walk to one from it.
fn Search.way_to(self, index: Size) -> Way? {
  proved require index < @positions.size
  claim if result is some(way) {
    wins_in(@start, way.plan, way.moves) and way.moves == @positions[index].moves
  } else {
    has_no_shelter(@positions[index])
  }

  position = @positions[index]
  shelter = try position.squares.first_where(square => position.board.is_shelter(square))
  Way { plan: @actions_to(index, shelter), moves: position.moves }
}

fn Search.has_seen(self, things: [Thing], index: Size) -> Bool {
  @seen.get(things) is some(marks) and marks[index]
}

fn Search.add(edit self, take position: Board, origin: Origin?) {
  proved require is_origin(@start, @positions, origin, position, @moves)
  proved require position.grid == @start.grid
  claim @extends(old self) and is_among(@positions, old position)

  grid = position.grid
  if @has_seen(position.things, grid.index_of(position.traveler)) { return }
  squares = position.walks().keys()
  mark(edit @seen.get_or_insert(position.things, List.filled(grid.area(), false)), grid, squares)
  @work_done += work.of_walking(position.things, squares.size)
  @positions.push(Position { board: position, squares, origin, moves: @moves })
}

fn mark(edit marks: List<Bool>, grid: Grid, squares: [Square]) {
  proved require every square in squares { rules.is_on_board(grid, square.column, square.row) }
  claim every square: Square {
    if has_mark(marks, grid, square) { has_mark(old marks, grid, square) or squares.has(square) }
  }

  for square in squares { marks[grid.index_of(square)] = true }
}

fn Search.add_pushes(edit self, parent: Size, position: Board, squares: [Square]) {
  proved require parent < @positions.size and @positions[parent].board == position
  proved require @positions[parent].squares == squares and @positions[parent].moves + 1 == @moves
  claim @extends(old self)
  claim every from in squares { has_pushes(@positions, position, from, Direction.all) }

  for i, from in squares {
    invariant @extends(old self)
    invariant every done in squares[..i] { has_pushes(@positions, position, done, Direction.all) }

    for j, direction in Direction.all {
      invariant @extends(old self)
      invariant every done in squares[..i] { has_pushes(@positions, position, done, Direction.all) }
      invariant has_pushes(@positions, position, from, Direction.all[..j])

      if position.moved_by_step(from, direction) is none { continue }
      @work_done += work.of_moving(position.things)
      pushed = walked_to(position, from).step(direction) catch _ { continue }
      @add(pushed, Origin { parent, from, action: :step(direction) })
    }
  }
}

fn Search.add_shifts(edit self, parent: Size, position: Board, squares: [Square]) {
  proved require parent < @positions.size and @positions[parent].board == position
  proved require @positions[parent].squares == squares and @positions[parent].moves + 1 == @moves
  claim @extends(old self)
  claim every shift: Shift { has_shift(@positions, position, squares, shift) }

  @work_done += work.of_listing_shifts(position.things)
  for giver, thing in position.things {
    // Each shift from an earlier word has been tried.
    invariant every shift: Shift {
      if shift.giver < giver { has_shift(@positions, position, squares, shift) }
    }

    for offset in 0..thing.word.size() {
      invariant every shift: Shift {
        if shift.giver < giver or (shift.giver == giver and shift.offset < offset) {
          has_shift(@positions, position, squares, shift)
        }
      }

      shifts = position.shifts_of(giver, offset)
      for i, shift in shifts {
        invariant every done in shifts[..i] { has_shift(@positions, position, squares, done) }

        @add_shift(parent, position, squares, shift)
      }

      prove every shift: Shift {
        if shift.giver == giver and shift.offset == offset {
          has_shift(@positions, position, squares, shift)
        }
      }
    }
  }
}

// A shift can close a gap or light a fire, so it matters where the traveler is at the time.
fn Search.add_shift(edit self, parent: Size, position: Board, squares: [Square], shift: Shift) {
  proved require parent < @positions.size and @positions[parent].board == position
  proved require @positions[parent].squares == squares and @positions[parent].moves + 1 == @moves
  claim @extends(old self) and has_shift(@positions, position, squares, shift)

  var respelled: List<Thing>? = none
  for i, from in squares {
    invariant @extends(old self) and has_shift(@positions, position, squares[..i], shift)
    invariant if respelled is some(things) {
      every after: Board {
        if after.grid == position.grid and rules.respells(position.things, shift, after.things) {
          after.things == things
        }
      }
    }

    @work_done += work.of_looking_up(position.things)
    if respelled is some(things) and @has_seen(things, position.grid.index_of(from)) { continue }
    @work_done += work.of_moving(position.things)
    shifted = walked_to(position, from).shift(shift) catch refusal {
      if refusal.is_about_traveler() { continue }
      return  // Standing elsewhere wouldn't help.
    }

    respelled = shifted.things
    @add(shifted, Origin { parent, from, action: :shift(shift) })
  }
}

fn walked_to(position: Board, square: Square) -> Board {
  claim result == position.with_traveler(square) and result.traveler == square

  Board.new(position.grid, position.things, square) catch _ {
    panic("the traveler can stand wherever a walk leads")
  }
}

// Returns the actions that lead from the start to this square of this position.
fn Search.actions_to(self, last: Size, end: Square) -> List<Action> {
  proved require last < @positions.size and rules.is_sheltered(@positions[last].board.things, end)
  claim wins_in(@start, result, @positions[last].moves)

  var plan = List<Action>(), index = last, square = end
  loop {
    invariant index < @positions.size
      and wins_from(
        @positions[index].board,
        square,
        plan,
        @positions[last].moves - @positions[index].moves,
      )

    position = @positions[index]
    plan = after_walk(position.board, square, plan)
    origin = position.origin else return plan
    plan.insert(0, origin.action)
    (index, square) = (origin.parent, origin.from)
  }
}

// Returns a plan that takes a shortest walk to `end`, and then goes on with `rest`.
pub fn after_walk(position: Board, end: Square, rest: [Action]) -> List<Action> {
  claim if wins(position.with_traveler(end), rest) { wins(position, result) }
  claim every moves: Int {
    if wins_from(position, end, rest, moves) { wins_in(position, result, moves) }
  }

  walks = position.walks()
  var plan = copy rest, square = end
  while walks[square] is some(direction) {
    invariant if wins(position.with_traveler(end), rest) {
      wins(position.with_traveler(square), plan)
    }

    invariant every moves: Int {
      if wins_from(position, end, rest, moves) { wins_from(position, square, plan, moves) }
    }

    proof board.walking_is_legal(position, square.before_step(direction), direction, square)
    plan.insert(0, :step(direction))
    square = square.before_step(direction)
  }

  plan
}
