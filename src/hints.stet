// Turns the solver's plan into advice about the next move.
import ./board { Action, Board, Shift }
import ./game { Game }
import ./grid { Direction, Square }
import ./rules { can_be_won, wins }
import ./scenes { Scene }
import ./solver
import ./ways { Ways }
import ./work

pub type Advice =
  | finish                 // The walk ends in a shelter.
  | push(Size, Direction)  // a word's index, and where it's to go
  | sail(Size, Direction)
  | shift(Shift)
  | undo(Size)  // There's no way to show from here. This many moves back, there is.

// What a hint to undo couldn't tell, because a search gave up.
pub type Doubt =
  | about_way    // There may be a way from here.
  | about_count  // There's none, but taking back fewer moves might do.

// `walk` comes first, and has each square that's left with the step that's taken from it.
pub data Hint { walk: List<(Square, Direction)> = [], advice: Advice, doubt: Doubt? = none }

// Gives the hints for one attempt at a scene. `work_limit` is the most that one search may do.
pub type Hinter { pub readonly work_limit: Int, ways: Ways }

pub fn Hinter.new(scene: Scene, work_limit: Int = work.limit) -> Hinter {
  var known = Ways.new()
  known.remember(scene.start, scene.solution)
  Hinter { work_limit, ways: known }
}

// Whether the hint's path begins under the traveler, and each arrow points at the next.
spec fn is_joined_up(traveler: Square, walk: [(Square, Direction)]) -> Bool {
  every i, arrow in walk {
    if i == 0 {
      arrow.0 == traveler
    } else {
      rules.is_along(walk[i - 1].0, walk[i - 1].1, 1, arrow.0)
    }
  }
}

spec fn moves_nothing(position: Board, walk: [(Square, Direction)]) -> Bool {
  every arrow in walk {
    every thing in position.things { not rules.is_moved(position.things, thing, arrow.0, arrow.1) }
  }
}

// Whether the plan begins with the hint's walk, and goes on to do as it advises.
spec fn begins_with(position: Board, plan: [Action], hint: Hint) -> Bool {
  walk = hint.walk
  walk.size <= plan.size
    and (every i, arrow in walk { plan[i] == :step(arrow.1) })
    and match hint.advice {
      :finish => moves_nothing(position, walk) and plan.size == walk.size
      :shift(shift) => moves_nothing(position, walk) and plan.get(walk.size) == :shift(shift)
      :push(index, direction) | :sail(index, direction) => {
        walk.last() is some((from, last_step))
          and position.things.get(index) is some(thing)
          and moves_nothing(position, walk[..walk.size - 1])
          and last_step == direction
          and if hint.advice is :push(_, _) {
            rules.is_pushed(position.things, thing, from, direction)
          } else {
            rules.is_sailed(position.things, thing, from, direction)
          }
      }
      :undo(_) => false
    }
}

pub fn Hinter.find(edit self, current: Game) -> Hint {
  // Unless it says to undo, the hint is the beginning of a way to shelter.
  claim result.advice is :undo(_) or any plan: List<Action> {
    wins(current.board, plan) and begins_with(current.board, plan, result)
  }

  claim is_joined_up(current.board.traveler, result.walk)

  // It says that there's no way only if there's none, and that it can't tell only if a search with
  // the whole limit gives up.
  claim if result.advice is :undo(_) {
    if result.doubt == :about_way {
      solver.solve(current.board, @work_limit).verdict is :cannot_tell
    } else {
      not can_be_won(current.board)
    }
  }

  // Taking back that many moves leads to a board whose way is known. One fewer wouldn't do, unless
  // the hint has a doubt.
  claim if result.advice is :undo(count) {
    1 <= count <= current.history.size
      and can_be_won(current.history[current.history.size - count])
      and (count == 1
        or result.doubt is not none
        or not can_be_won(current.history[current.history.size - count + 1]))
  }

  claim if result.advice is :undo(count) and 1 <= count <= current.history.size {
    if @ways.knows(current.history[current.history.size - count]) returns is_known { is_known }
  }

  // A way that's known is always shown, and never forgotten.
  claim if (old @ways).knows(current.board) { result.advice is not :undo(_) }
  claim @ways.keeps(old @ways)

  // If a way is known, a quick search may still find one that begins nearer to the traveler. It has
  // to be quick, since a hint that's showing is found again at every step.
  position = current.board
  limit = if @ways.knows(position) { work.for_second_look(@work_limit) } else { @work_limit }
  report = solver.solve(position, limit)
  if report.verdict is :way(way) { @ways.remember(position, way.plan) }
  if @ways.recall(position) is some(plan) { return first_move(position, plan) }

  (count, is_fewest) =
    @moves_to_undo(current.history, work.for_hint(@work_limit) - report.work_done)
  doubt: Doubt? = if report.verdict is :cannot_tell {
    :about_way
  } else if is_fewest {
    none
  } else {
    :about_count
  }

  Hint { advice: :undo(count), doubt }
}

fn first_move(position: Board, plan: [Action]) -> Hint {
  claim begins_with(position, plan, result) and is_joined_up(position.traveler, result.walk)

  var walk = List<(Square, Direction)>(), square = position.traveler
  for i, action in plan {
    invariant walk.size == i and every j, arrow in walk { plan[j] == :step(arrow.1) }
    invariant is_joined_up(position.traveler, walk) and moves_nothing(position, walk)
    invariant if walk.last() is some(last) {
      rules.is_along(last.0, last.1, 1, square)
    } else {
      square == position.traveler
    }

    match action {
      :shift(shift) => return Hint { walk, advice: :shift(shift) }
      :step(direction) => {
        walk.push((square, direction))
        if position.moved_by_step(square, direction) is some(index) {
          is_aboard = position.things[index].covers(square)
          return Hint {
            walk,
            advice: if is_aboard { :sail(index, direction) } else { :push(index, direction) },
          }
        }

        square = square.toward(direction)
      }
    }
  }

  Hint { walk, advice: :finish }
}

// Returns how many moves back there's a way to show, and whether it's certain that no fewer would
// do. Each board in the history leads to the next, so those that can be solved all come first, and
// a binary search finds the last. Its searches share `work_limit`.
fn Hinter.moves_to_undo(edit self, history: [Board], work_limit: Int) -> (Size, Bool) {
  claim 1 <= result.0 <= history.size and can_be_won(history[history.size - result.0])
  claim @ways.knows(history[history.size - result.0])
  claim result.0 == 1 or not result.1 or not can_be_won(history[history.size - result.0 + 1])
  claim @ways.keeps(old @ways) and @work_limit == old @work_limit

  var known = history.find_last_where(earlier => @ways.recall(earlier) is not none)
    else panic("every scene's way is known from its start")
  var unknown = history.size, is_lost = true, work_left = work_limit
  while known + 1 < unknown {
    invariant known < unknown <= history.size and @ways.keeps(old @ways)

    // There's a way to show from `known`. If `is_lost`, there's certainly none from `unknown`.
    invariant @ways.knows(history[known]) and can_be_won(history[known])
    invariant unknown == history.size or not is_lost or not can_be_won(history[unknown])

    middle = (known + unknown) / 2
    report = solver.solve(history[middle], work_left / halvings(unknown - known))
    work_left -= report.work_done
    if report.verdict is :way(way) {
      @ways.remember(history[middle], way.plan)
      known = middle
    } else {
      (unknown, is_lost) = (middle, report.verdict is :no_way)
    }
  }

  (history.size - known, is_lost)
}

// The most times that a gap of two or more has to be halved before it's one.
fn halvings(gap: Int) -> Int {
  if gap <= 2 { 1 } else { 1 + halvings(gap.ceil_div(2)) }
}
