// The terms and lemmas that the board's claims and proofs use.
part of board

// How many tiles of this letter there are.
pub spec fn letter_count(things: [Thing], letter: u8) -> Int {
  things.sum(thing => thing.word.letters().count(each => each == letter))
}

pub spec fn has_same_letters(a: Board, b: Board) -> Bool {
  every letter: u8 {
    letter_count(a.things, letter) == letter_count(b.things, letter)
  }
}

// Whether a walk can end on this square with this step, or with none.
pub spec fn is_walk_to(position: Board, square: Square, last_step: Direction?) -> Bool {
  rules.can_stand(position.grid, position.things, square) and match last_step {
    none => square == position.traveler
    some(direction) => any from: Square {
      rules.is_along(from, direction, 1, square)
        and rules.can_stand(position.grid, position.things, from)
    }
  }
}

spec fn has_steps(
  position: Board,
  walks: Map<Square, Direction?>,
  from: Square,
  directions: [Direction],
) -> Bool {
  every direction in directions {
    every to: Square {
      if rules.is_along(from, direction, 1, to)
          and rules.can_stand(position.grid, position.things, to) {
        walks.has(to)
      }
    }
  }
}

// The traveler is on one of these squares, can stand on each, and can't walk out of them.
pub spec fn is_enclosure(position: Board, squares: [Square]) -> Bool {
  squares.has(position.traveler) and every from in squares {
    rules.can_stand(position.grid, position.things, from) and every direction: Direction {
      every to: Square {
        if rules.is_along(from, direction, 1, to)
            and rules.can_stand(position.grid, position.things, to) {
          squares.has(to)
        }
      }
    }
  }
}

// The same board with the traveler on another square, if that can be stood on.
pub spec fn Board.with_traveler(self, square: Square) -> Board {
  if rules.can_stand(@grid, @things, square) { Board { ..self, traveler: square } } else { self }
}

// A step between two squares that can be stood on is legal, and moves nothing.
pub proof fn walking_is_legal(position: Board, from: Square, direction: Direction, to: Square) {
  require rules.can_stand(position.grid, position.things, from)
  require rules.can_stand(position.grid, position.things, to)
  require rules.is_along(from, direction, 1, to)

  claim rules.is_step(position.with_traveler(from), direction, position.with_traveler(to))
}

// Whether there's a shift for each word that the letter could make of this one.
spec fn has_each_gap(
  shifts: [Shift],
  giver: Int,
  offset: Int,
  receiver: Int,
  word: Word,
  letter: u8,
) -> Bool {
  every gap in 0..=word.size() {
    every longer: Word {
      if has_inserted(longer, word, letter, gap) {
        any shift in shifts {
          shift.giver == giver
            and shift.offset == offset
            and shift.receiver == receiver
            and has_inserted(longer, word, letter, shift.gap)
        }
      }
    }
  }
}
