// Turns the solver's plan into advice about the next move.
import ./board { Shift }
import ./game { Game }
import ./grid { Direction, Square }
import ./solver

pub type Advice =
  | finish                 // The walk ends in a shelter.
  | push(Size, Direction)  // a word's index, and where it's to go
  | sail(Size, Direction)
  | shift(Shift)
  | undo(Size)  // There's no way on. This many moves back, there was.

// `walk` comes first, and has each square that's left with the step that's taken from it.
pub data Hint { walk: List<(Square, Direction)> = [], advice: Advice }

pub fn find(current: Game) -> Hint {
  position = current.board
  plan = solver.solve(position) else return Hint { advice: :undo(moves_to_undo(current)) }
  var walk = List<(Square, Direction)>(), square = position.traveler
  for action in plan {
    match action {
      :shift(shift) => return Hint { walk, advice: :shift(shift) }
      :step(direction) => {
        walk.push((square, direction))
        if position.moved_by_step(square, direction) is some(index) {
          is_aboard = position.things[index].covers(square)
          return Hint {
            walk,
            advice: if is_aboard { :sail(index, direction) } else { :push(index, direction) },
          }
        }

        square = square.toward(direction)
      }
    }
  }

  Hint { walk, advice: :finish }
}

// Each board in the history leads to the next, so those that can be solved all come first.
fn moves_to_undo(current: Game) -> Size {
  solvable = current.history.partition_point(earlier => solver.solve(earlier) is not none)
  if solvable == 0 { panic("every scene can be solved from its start") }
  current.moves() - solvable + 1
}
