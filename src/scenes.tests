import ./helpers { moves_to_win }
import ./samples { design, ford, no_boat, shut_yard }

test "a board is a scene only if it has a par" {
  scene = Scene.new("The Ford", "", design(ford).board)
  expect scene.fewest_moves == 3 and moves_to_win(scene.start, scene.solution) == 3
  expect Scene.new("Dry", "", design(no_boat).board) fails :no_way
  expect Scene.new("Shut", "", design(shut_yard).board, work_limit: 10_000_000) fails :cannot_tell
}
