import ./helpers { moves_to_win, solution }

test "each scene can be solved in the moves that it shows, and no fewer" {
  set_time_limit(120s)
  scene = each(BuiltIn.all).scene()
  plan = solution(scene.start) else panic("{scene.title} has no solution")
  expect moves_to_win(scene.start, plan) == scene.fewest_moves
  expect plan.any(action => action is :shift(_))
}

test "the scenes run from the first to the last, each with its par" {
  expect all_scenes().map(scene => scene.title) == BuiltIn.all.map(scene => "{scene.title}")
  expect all_scenes().map(scene => scene.fewest_moves) == [2, 3, 6, 3, 8, 7, 8]
}
