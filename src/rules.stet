// The rules as the claims state them, a tile at a time. Nothing here runs, and it shares only the
// types, the word list and the directions with the code that it judges.
import ./board { Action, Board, Shift }
import ./grid { Direction, Grid, Square }
import ./things { Thing }
import ./words { Kind }

// The columns of a word's tiles run from its start up to this one.
spec fn end_of(thing: Thing) -> Int { thing.start.column + thing.word.size() }

pub spec fn lies_on(thing: Thing, column: Int, row: Int) -> Bool {
  row == thing.start.row and thing.start.column <= column < end_of(thing)
}

// Whether the word has a tile above, below or to one side of this square.
pub spec fn borders(thing: Thing, column: Int, row: Int) -> Bool {
  lies_on(thing, column, row - 1)
    or lies_on(thing, column, row + 1)
    or lies_on(thing, column - 1, row)
    or lies_on(thing, column + 1, row)
}

pub spec fn adjoins(thing: Thing, other: Thing) -> Bool {
  any column in thing.start.column..end_of(thing) { borders(other, column, thing.start.row) }
}

pub spec data Links { count: Int }

// Whether fire reaches this word through a chain of at most `links` dry words.
pub spec fn fire_reaches(things: [Thing], thing: Thing, links: Int) -> Bool {
  decreases links

  things.has(thing)
    and (thing.kind() is :burns
      or (links > 0 and thing.kind() is :kindles and any source in things {
        adjoins(thing, source) and fire_reaches(things, source, links - 1)
      }))
}

// A word is on fire if it burns, or if it kindles and adjoins one that's on fire.
pub spec fn is_on_fire(things: [Thing], thing: Thing) -> Bool {
  any links: Links { fire_reaches(things, thing, links.count) }
}

pub spec fn is_hot(things: [Thing], square: Square) -> Bool {
  any thing in things {
    is_on_fire(things, thing) and borders(thing, square.column, square.row)
  }
}

pub spec fn is_on_board(grid: Grid, column: Int, row: Int) -> Bool {
  0 <= column < grid.columns and 0 <= row < grid.rows
}

// Two words share a square only if one stands on ground or floats on water.
pub spec fn can_share(one: Kind, other: Kind) -> Bool {
  (one, other) is (:floats, :water) | (:water, :floats)
    or (one is :ground and other is not :ground | :water)
    or (other is :ground and one is not :ground | :water)
}

// Whether the word at `index` would have room among the others, if its first tile were here.
pub spec fn has_room(grid: Grid, things: [Thing], index: Int, start: Int, row: Int) -> Bool {
  things.get(index) is some(thing) and every column in start..start + thing.word.size() {
    is_on_board(grid, column, row) and every j, other in things {
      j == index or not lies_on(other, column, row) or can_share(thing.kind(), other.kind())
    }
  }
}

pub spec fn shares_a_square(thing: Thing, other: Thing) -> Bool {
  any column in thing.start.column..end_of(thing) { lies_on(other, column, thing.start.row) }
}

pub spec fn is_afloat(things: [Thing], thing: Thing) -> Bool {
  thing.kind() is :floats
    and any water in things { water.kind() is :water and shares_a_square(water, thing) }
}

// Nothing here is solid or open water.
pub spec fn has_footing(things: [Thing], square: Square) -> Bool {
  (every thing in things {
    not lies_on(thing, square.column, square.row) or thing.kind() is :ground | :shelter
  })
    or any boat in things {
      lies_on(boat, square.column, square.row) and is_afloat(things, boat)
    }
}

pub spec fn can_stand(grid: Grid, things: [Thing], square: Square) -> Bool {
  is_on_board(grid, square.column, square.row)
    and has_footing(things, square)
    and not is_hot(things, square)
}

pub spec fn all_have_room(grid: Grid, things: [Thing]) -> Bool {
  every i, thing in things {
    has_room(grid, things, i, thing.start.column, thing.start.row)
  }
}

// A step pushes a loose word that's on the square ahead.
pub spec fn is_pushed(things: [Thing], thing: Thing, from: Square, direction: Direction) -> Bool {
  thing.kind() is :slides | :rolls | :floats
    and not is_afloat(things, thing)
    and lies_on(thing, from.column + direction.columns, from.row + direction.rows)
}

spec fn is_open_water(things: [Thing], column: Int, row: Int) -> Bool {
  (any thing in things { lies_on(thing, column, row) })
    and every thing in things { not lies_on(thing, column, row) or thing.kind() is :water }
}

// A step toward open water sails the word that's underfoot.
pub spec fn is_sailed(things: [Thing], thing: Thing, from: Square, direction: Direction) -> Bool {
  is_afloat(things, thing)
    and lies_on(thing, from.column, from.row)
    and is_open_water(things, from.column + direction.columns, from.row + direction.rows)
}

pub spec fn is_moved(things: [Thing], thing: Thing, from: Square, direction: Direction) -> Bool {
  is_pushed(things, thing, from, direction) or is_sailed(things, thing, from, direction)
}

// How far it is from one square to another, going this way.
pub spec fn distance(from: Square, direction: Direction, to: Square) -> Int {
  (to.column - from.column) * direction.columns + (to.row - from.row) * direction.rows
}

pub spec fn is_along(from: Square, direction: Direction, squares: Int, to: Square) -> Bool {
  to.column == from.column + squares * direction.columns
    and to.row == from.row + squares * direction.rows
}

pub spec fn has_room_along(before: Board, index: Int, direction: Direction, squares: Int) -> Bool {
  before.things.get(index) is some(thing)
    and has_room(
      before.grid,
      before.things,
      index,
      thing.start.column + squares * direction.columns,
      thing.start.row + squares * direction.rows,
    )
}

// A word that's moved goes straight ahead, and passes through nothing. One that rolls goes on until
// it has no room, and any other goes one square.
pub spec fn comes_to_rest(before: Board, index: Int, direction: Direction, start: Square) -> Bool {
  thing = before.things.get(index) else return false
  squares = distance(thing.start, direction, start)
  squares >= 1
    and is_along(thing.start, direction, squares, start)
    and (every n in 1..=squares { has_room_along(before, index, direction, n) })
    and if thing.kind() is :rolls {
      not has_room_along(before, index, direction, squares + 1)
    } else {
      squares == 1
    }
}

// The traveler goes one square, and nothing else changes but the place of a word that's moved.
pub spec fn is_step(before: Board, direction: Direction, after: Board) -> Bool {
  after.grid == before.grid
    and is_along(before.traveler, direction, 1, after.traveler)
    and after.things.size == before.things.size
    and every i, thing in before.things {
      after.things[i].word == thing.word
        and if is_moved(before.things, thing, before.traveler, direction) {
          comes_to_rest(before, i, direction, after.things[i].start)
        } else {
          after.things[i].start == thing.start
        }
    }
}

// One letter goes from one word to another, which grows into a square that no word is on. No other
// word changes. Both are listed afterward, since a Thing can hold no others.
pub spec fn respells(before: [Thing], shift: Shift, after: [Thing]) -> Bool {
  giver = before.get(shift.giver) else return false
  receiver = before.get(shift.receiver) else return false
  from = giver.word.letters()
  to = receiver.word.letters()
  shift.giver != shift.receiver
    and shift.offset < from.size
    and shift.gap <= to.size
    and after.size == before.size
    and after[shift.giver].word.letters() == from[..shift.offset] + from[shift.offset + 1..]
    and after[shift.receiver].word.letters()
      == to[..shift.gap] + [from[shift.offset]] + to[shift.gap..]
    and every i, thing in before {
      after[i].start == thing.start
        and (i == shift.giver or i == shift.receiver or after[i] == thing)
        and (i == shift.receiver or not lies_on(after[i], end_of(receiver), receiver.start.row))
    }
}

// The traveler stays put, and isn't on the square that the word grows into.
pub spec fn is_shift(before: Board, shift: Shift, after: Board) -> Bool {
  receiver = before.things.get(shift.receiver) else return false
  respells(before.things, shift, after.things)
    and after.grid == before.grid
    and after.traveler == before.traveler
    and not (before.traveler.column == end_of(receiver)
      and before.traveler.row == receiver.start.row)
}

// Whether this action is legal, with this result.
pub spec fn leads_to(before: Board, action: Action, after: Board) -> Bool {
  match action {
    :step(direction) => is_step(before, direction, after)
    :shift(shift) => is_shift(before, shift, after)
  }
}

pub spec fn is_sheltered(things: [Thing], square: Square) -> Bool {
  any thing in things {
    thing.kind() is :shelter and lies_on(thing, square.column, square.row)
  }
}

// Whether each action of the plan is legal in its turn, and the traveler ends in a shelter.
pub spec fn wins(position: Board, plan: [Action]) -> Bool {
  action = plan.first() else return is_sheltered(position.things, position.traveler)
  any next: Board { leads_to(position, action, next) and wins(next, plan[1..]) }
}

pub spec fn can_be_won(position: Board) -> Bool {
  any plan: List<Action> { wins(position, plan) }
}

// Whether the plan wins, and just this many of its actions change a word or its place.
pub spec fn wins_in(position: Board, plan: [Action], moves: Int) -> Bool {
  claim if result { moves >= 0 and wins(position, plan) }

  action = plan.first() else return moves == 0 and is_sheltered(position.things, position.traveler)
  any next: Board {
    leads_to(position, action, next)
      and wins_in(next, plan[1..], if next.things == position.things { moves } else { moves - 1 })
  }
}

pub spec fn needs_at_least(position: Board, fewest: Int) -> Bool {
  every plan: List<Action> {
    every moves: Int {
      if wins_in(position, plan, moves) { moves >= fewest }
    }
  }
}
