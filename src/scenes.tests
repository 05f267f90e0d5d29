import ./helpers { moves_to_win, solution }

test "each scene can be solved in the moves that it shows, and no fewer" {
  set_time_limit(120s)
  scene = each(Scene.all)
  plan = solution(scene.start()) else panic("{scene.name} has no solution")
  expect moves_to_win(scene.start(), plan) == scene.fewest_moves
  expect plan.any(action => action is :shift(_))
}

test "the scenes run from the first to the last" {
  expect Scene.brook.next() == :desert
  expect Scene.home.next() is none
}
