import random
import ./helpers { every_action }
import ./scenes { Scene }

// Does the first thing that a hint says, as a player would who asks again at every step.
fn follow_hint(edit current: Game) {
  hint = find(current)
  if hint.walk.first() is some((_, direction)) { return current.play(:step(direction)) }
  match hint.advice {
    :shift(shift) => current.play(:shift(shift))
    :undo(count) => {
      for _ in 0..count {
        expect solver.solve(current.board) is none
        expect current.undo()
      }

      expect solver.solve(current.board) is not none
    }
    :finish | :push(_, _) | :sail(_, _) => panic("that advice needs a step")
  }
}

fn follow_hints(edit current: Game) {
  for _ in 0..200 {
    if current.board.is_won() { return }
    follow_hint(edit current)
  }

  panic("the hints go around in circles")
}

test "following the hints solves each scene at par" {
  set_time_limit(120s)
  var current = Game.new(each(Scene.all))
  follow_hints(edit current)
  expect current.moves() == current.scene.fewest_moves
}

test "the hints lead to shelter after any wandering" {
  set_time_limit(120s)
  var current = Game.new(each(Scene.all)), rng = random.new(each(1, 2, 3))
  for _ in 0..12 {
    actions = every_action(current.board).filter(action => action is :shift(_))
    allowed = actions.filter(
      action => {
        _ = current.board.play(action)
        true
      } catch _ {
        false
      }
    )
    if rng.choice(allowed) is some(action) { current.play(action) }
    for _ in 0..20 {
      current.play(:step(Direction.all[rng.below(4)])) catch _ {}
    }
  }

  follow_hints(edit current)
}

test "a dead end is reported, with the number of moves to take back" {
  // The NAIL is pushed to the edge, where it can never grow.
  var current = Game.new(:desert)
  for _ in 0..4 { current.play(:step(:right)) }
  expect find(current).advice == :undo(1)
}

test "moves that were made after the mistake are counted too" {
  // The PLAN is pushed into a corner, and only then made a PLANK.
  var current = Game.new(:castle)
  for direction in [Direction.right, :up, :left] { current.play(:step(direction)) }
  current.play(:step(:right))
  peak = current.board.things.find_where(thing => thing.word.text() == "PEAK") else panic("no PEAK")
  current.play(:shift(current.board.shifts_of(peak, 3)[0]))
  expect find(current).advice == :undo(2)
}
