// The terms and lemmas that the solver's proofs use.
part of solver

// Whether `origin` is a legal way to reach this board from one of the earlier positions, in
// `moves` from the start.
spec fn is_origin(
  start: Board,
  earlier: [Position],
  origin: Origin?,
  position: Board,
  moves: Int,
) -> Bool {
  way = origin else return position == start and moves == 0
  way.parent < earlier.size
    and leads_to(earlier[way.parent].board.with_traveler(way.from), way.action, position)
    and position.things != earlier[way.parent].board.things
    and moves == earlier[way.parent].moves + 1
}

pub spec fn wins_from(position: Board, square: Square, plan: [Action], moves: Int) -> Bool {
  not rules.can_stand(position.grid, position.things, square)
    or wins_in(position.with_traveler(square), plan, moves)
}

// Whether a position has these words, and the traveler's square is one of its squares.
spec fn is_among(positions: [Position], position: Board) -> Bool {
  any each in positions {
    each.board.things == position.things and each.squares.has(position.traveler)
  }
}

// The same, for a position that took no more than this many moves.
spec fn is_reached(positions: [Position], position: Board, moves: Int) -> Bool {
  any each in positions {
    each.board.things == position.things
      and each.squares.has(position.traveler)
      and each.moves <= moves
  }
}

// A search only adds positions.
spec fn Search.extends(self, earlier: Search) -> Bool {
  @start == earlier.start
    and @moves == earlier.moves
    and earlier.positions.is_prefix_of(@positions)
    and every each: Board {
      if is_among(earlier.positions, each) { is_among(@positions, each) }
    }
}

spec fn number_of(grid: Grid, square: Square) -> Int { square.row * grid.columns + square.column }

spec fn has_mark(marks: [Bool], grid: Grid, square: Square) -> Bool {
  rules.is_on_board(grid, square.column, square.row) and marks.get(number_of(grid, square)) == true
}

spec fn is_marked(seen: Map<List<Thing>, List<Bool>>, grid: Grid, position: Board) -> Bool {
  seen.get(position.things) is some(marks) and has_mark(marks, grid, position.traveler)
}

// Whether the search has whatever these steps from this square lead to, if they move a word.
spec fn has_pushes(
  positions: [Position],
  position: Board,
  from: Square,
  directions: [Direction],
) -> Bool {
  every direction in directions {
    every after: Board {
      if rules.is_step(position.with_traveler(from), direction, after) {
        after.things == position.things or is_among(positions, after)
      }
    }
  }
}

// Whether the search has whatever this shift leads to, from each of these squares.
spec fn has_shift(positions: [Position], position: Board, squares: [Square], shift: Shift) -> Bool {
  every from in squares {
    every after: Board {
      if rules.is_shift(position.with_traveler(from), shift, after) { is_among(positions, after) }
    }
  }
}

spec fn has_no_shelter(position: Position) -> Bool {
  every square in position.squares { not rules.is_sheltered(position.board.things, square) }
}

// None of the position's squares is a shelter, and the search has whatever any action leads to,
// in at most one more move.
spec fn is_explored(positions: [Position], position: Position) -> Bool {
  every from in position.squares {
    not rules.is_sheltered(position.board.things, from) and every action: Action {
      every after: Board {
        if leads_to(position.board.with_traveler(from), action, after) {
          is_reached(positions, after, position.moves + 1)
        }
      }
    }
  }
}

// A step that moves no word is a walk, which stays in the same position.
proof fn has_explored(positions: [Position], position: Position) {
  require positions.has(position)
  require every each in positions { each.moves <= position.moves + 1 }
  require every from in position.squares {
    not rules.is_sheltered(position.board.things, from)
      and has_pushes(positions, position.board, from, Direction.all)
  }

  require every shift: Shift {
    has_shift(positions, position.board, position.squares, shift)
  }

  claim is_explored(positions, position)
}

// Once every position is explored, no plan can leave them, and none of them is won.
proof fn cannot_win(search: Search, position: Board, plan: [Action]) {
  require every each in search.positions { is_explored(search.positions, each) }
  require position.grid == search.start.grid and is_among(search.positions, position)
  decreases plan.size

  claim not wins(position, plan)

  prove every each in search.positions {
    if each.board.things == position.things {
      each.board.with_traveler(position.traveler) == position
    }
  }

  if plan.first() is some(action) {
    prove every next: Board {
      if leads_to(position, action, next) { not wins(next, plan[1..]) }
    } by {
      cannot_win(search, next, plan[1..])
    }
  }
}

// No position that took fewer moves has a shelter, and none is missing.
spec fn is_searched_below(positions: [Position], fewest: Int) -> Bool {
  every each in positions {
    (each.moves >= fewest or has_no_shelter(each))
      and (each.moves + 1 >= fewest or is_explored(positions, each))
  }
}

proof fn is_fewest(search: Search, fewest: Int) {
  require is_searched_below(search.positions, fewest)
  require is_reached(search.positions, search.start, 0)

  claim rules.needs_at_least(search.start, fewest)

  prove every plan: List<Action> {
    every moves: Int {
      if wins_in(search.start, plan, moves) { moves >= fewest }
    }
  } by {
    cannot_win_sooner(search, fewest, search.start, 0, plan, moves)
  }
}

// However a plan goes on, the search has reached each of its boards in as few moves.
proof fn cannot_win_sooner(
  search: Search,
  fewest: Int,
  position: Board,
  so_far: Int,
  plan: [Action],
  moves: Int,
) {
  require is_searched_below(search.positions, fewest) and position.grid == search.start.grid
  require so_far >= fewest or is_reached(search.positions, position, so_far)
  decreases plan.size

  claim if wins_in(position, plan, moves) { so_far + moves >= fewest }

  if so_far < fewest and plan.first() is some(action) {
    prove every each in search.positions {
      if each.board.things == position.things {
        each.board.with_traveler(position.traveler) == position
      }
    }

    prove every next: Board {
      if leads_to(position, action, next)
          and next.things == position.things
          and wins_in(next, plan[1..], moves) {
        so_far + moves >= fewest
      }
    } by {
      if leads_to(position, action, next) and next.things == position.things {
        cannot_win_sooner(search, fewest, next, so_far, plan[1..], moves)
      }
    }

    prove every next: Board {
      if leads_to(position, action, next) and wins_in(next, plan[1..], moves - 1) {
        so_far + moves >= fewest
      }
    } by {
      if leads_to(position, action, next) {
        cannot_win_sooner(search, fewest, next, so_far + 1, plan[1..], moves - 1)
      }
    }
  }
}
