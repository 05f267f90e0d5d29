// Turns the solver's plan into advice about the next move.
import ./board { Action, Board, Shift }
import ./game { Game }
import ./grid { Direction, Square }
import ./rules { can_be_won, wins }
import ./solver

pub type Advice =
  | finish                 // The walk ends in a shelter.
  | push(Size, Direction)  // a word's index, and where it's to go
  | sail(Size, Direction)
  | shift(Shift)
  | undo(Size)  // There's no way on. This many moves back, there was.

// `walk` comes first, and has each square that's left with the step that's taken from it.
pub data Hint { walk: List<(Square, Direction)> = [], advice: Advice }

// Whether the hint's path begins under the traveler, and each arrow points at the next.
spec fn is_joined_up(traveler: Square, walk: [(Square, Direction)]) -> Bool {
  every i, arrow in walk {
    if i == 0 {
      arrow.0 == traveler
    } else {
      rules.is_along(walk[i - 1].0, walk[i - 1].1, 1, arrow.0)
    }
  }
}

spec fn moves_nothing(position: Board, walk: [(Square, Direction)]) -> Bool {
  every arrow in walk {
    every thing in position.things { not rules.is_moved(position.things, thing, arrow.0, arrow.1) }
  }
}

// Whether the plan begins with the hint's walk, and goes on to do as it advises.
spec fn begins_with(position: Board, plan: [Action], hint: Hint) -> Bool {
  walk = hint.walk
  walk.size <= plan.size
    and (every i, arrow in walk { plan[i] == :step(arrow.1) })
    and match hint.advice {
      :finish => moves_nothing(position, walk) and plan.size == walk.size
      :shift(shift) => moves_nothing(position, walk) and plan.get(walk.size) == :shift(shift)
      :push(index, direction) | :sail(index, direction) => {
        walk.last() is some((from, last_step))
          and position.things.get(index) is some(thing)
          and moves_nothing(position, walk[..walk.size - 1])
          and last_step == direction
          and if hint.advice is :push(_, _) {
            rules.is_pushed(position.things, thing, from, direction)
          } else {
            rules.is_sailed(position.things, thing, from, direction)
          }
      }
      :undo(_) => false
    }
}

pub fn find(current: Game) -> Hint {
  // If there's a way to shelter, the hint is the beginning of one.
  claim if can_be_won(current.board) {
    any plan: List<Action> {
      wins(current.board, plan) and begins_with(current.board, plan, result)
    }
  }

  claim is_joined_up(current.board.traveler, result.walk)

  // If there's none, it says so, and taking back that many moves leads to a board that has one.
  claim if not can_be_won(current.board) {
    result.advice is :undo(count)
      and 1 <= count <= current.history.size
      and can_be_won(current.history[current.history.size - count])
      and (count == 1 or not can_be_won(current.history[current.history.size - count + 1]))
  }

  position = current.board
  plan = plan_from(position) else return Hint { advice: :undo(moves_to_undo(current.history)) }
  var walk = List<(Square, Direction)>(), square = position.traveler
  for i, action in plan {
    invariant walk.size == i and every j, arrow in walk { plan[j] == :step(arrow.1) }
    invariant is_joined_up(position.traveler, walk) and moves_nothing(position, walk)
    invariant if walk.last() is some(last) {
      rules.is_along(last.0, last.1, 1, square)
    } else {
      square == position.traveler
    }

    match action {
      :shift(shift) => return Hint { walk, advice: :shift(shift) }
      :step(direction) => {
        walk.push((square, direction))
        if position.moved_by_step(square, direction) is some(index) {
          is_aboard = position.things[index].covers(square)
          return Hint {
            walk,
            advice: if is_aboard { :sail(index, direction) } else { :push(index, direction) },
          }
        }

        square = square.toward(direction)
      }
    }
  }

  Hint { walk, advice: :finish }
}

// Each board in the history leads to the next, so those that can be solved all come first. The
// binary search is written out, since a proof can't see what `partition_point` learns from `solve`.
fn moves_to_undo(history: [Board]) -> Size {
  claim 1 <= result <= history.size and can_be_won(history[history.size - result])
  claim result == 1 or not can_be_won(history[history.size - result + 1])

  var solvable = 0, first_lost = history.size
  while solvable < first_lost {
    invariant 0 <= solvable <= first_lost <= history.size
    invariant solvable == 0 or can_be_won(history[solvable - 1])

    middle = (solvable + first_lost) / 2
    if plan_from(history[middle]) is none { first_lost = middle } else { solvable = middle + 1 }
  }

  if solvable == 0 { panic("every scene can be solved from its start") }
  history.size - solvable + 1
}

fn plan_from(position: Board) -> List<Action>? {
  match solver.solve(position).verdict {
    :way(way) => way.plan
    :no_way => none
    :cannot_tell => panic("the seven scenes are small enough to search")
  }
}
