import random
import ./helpers { moves_to_win, random_board, solution }
import ./maps

test "a way can be picked up from any square of any position along it" {
  var rng = random.new(1), longest = 0
  for _ in 0..600 {
    var current = random_board(edit rng, columns: 5, rows: 5), ways = Ways.new()
    plan = solution(current) else continue
    expect ways.recall(current) is none
    ways.remember(current, plan)
    expect ways.recall(current) == plan

    var moves = moves_to_win(current, plan)
    longest = max(longest, moves)
    for action in plan {
      for square, _ in current.walks() {
        strayed = Board.new(current.grid, current.things, square)
        expect moves_to_win(strayed, ways.recall(strayed) else panic("it's forgotten")) == moves
      }

      if current.is_move(action) { moves -= 1 }
      current = current.play(action)
    }
  }

  expect longest >= 3
}

test "a way is no use to a traveler who's cut off from it" {
  near = maps.read("Hut@Oak.")
  var ways = Ways.new()
  ways.remember(near, [:step(:left)])
  expect ways.knows(near) and not ways.knows(maps.read("Hut.Oak@"))
}
