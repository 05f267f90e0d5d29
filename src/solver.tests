import random
import ./helpers { every_action, moves_to_win, random_board, solution }
import ./maps
import ./samples { design, shut_yard, yard }

fn fewest_moves(map: Str) -> Size? {
  start = maps.read(map)
  moves_to_win(start, try solution(start))
}

test fewest_moves {
  "@..Hut"                   => 0
  "@OakHut"                  => none
  "Hut.. Brook Cat.@"        => 1
  "Hut.. Brook Oak.@"        => none
  "Hut. Lake Pond Boat @..." => 2
  "Hut.. River Bat.. Coat@"  => 2
}

test "the traveler goes through a gap before the shift that closes it" {
  expect fewest_moves("Hut..... BrookElm ........ Cat.Tree @.......") == 1
}

// Tries every action from every position, a square at a time, with none of the solver's shortcuts.
fn plain_fewest_moves(start: Board) -> Size? {
  var seen = Set<Board>(), level: List<Board> = [start], moves = 0
  while not level.is_empty() {
    var next_level = List<Board>()
    while level.pop() is some(position) {
      if seen.has(position) { continue }
      if position.is_won() { return moves }
      seen.add(position)
      for action in every_action(position) {
        next = position.play(action) catch _ { continue }
        if next.things == position.things { level.push(next) } else { next_level.push(next) }
      }
    }

    level = next_level
    moves += 1
  }

  none
}

test "the solver agrees with a plain search" {
  set_time_limit(120s)
  var rng = random.new(1), answers = Map<Size?, Int>()
  for _ in 0..3000 {
    start = random_board(edit rng, columns: 5, rows: 5)
    answer = solution(start).map(plan => moves_to_win(start, plan))
    expect answer == plain_fewest_moves(start)
    answers.increment(answer)
  }

  // The boards have to include dead ends and solutions of several moves, or this would show little.
  expect answers.has(none) and answers.has(3)
}

test "a limit can make the solver give up, but never changes any other answer" {
  var rng = random.new(2), gave_up = Set<Bool>()
  for _ in 0..500 {
    start = random_board(edit rng, columns: 5, rows: 5)
    full = solve(start)
    expect solve(start, full.work_done) == full

    work_limit = rng.below(full.work_done)
    limited = solve(start, work_limit)
    expect limited == full or (limited.verdict is :cannot_tell and limited.work_done >= work_limit)
    if limited != full { gave_up.add(full.verdict is :no_way) }
  }

  // It has to have given up both on boards that have a way and on boards that don't.
  expect gave_up.size == 2
}

test "a roomy scene is given up soon after the limit" {
  report = solve(design(shut_yard).board, 20_000_000)
  expect report.verdict is :cannot_tell and 20_000_000 <= report.work_done < 21_000_000
}

test "a way that needs no moves is found whatever the limit" {
  expect solve(design(yard).board, 0).verdict is :way(Way { moves: 0, .. })
}
