import ./built_in { BuiltIn }
import ./helpers { solution }

test "each move of a solution can be taken back, and walking isn't counted" {
  scene = each(BuiltIn.all).scene()
  var current = Game.new(scene), before_moves = List<Board>()
  for action in solution(current.board) else panic("no solution") {
    before = copy current.board
    current.play(action)
    if current.board.things != before.things { before_moves.push(before) }
  }

  expect current.moves() == scene.fewest_moves
  for earlier in reverse before_moves { expect current.undo() and current.board == earlier }
  expect not current.undo() and current.board.things == scene.start.things
}

test "an action that's refused changes nothing" {
  var current = Game.new(BuiltIn.brook.scene())
  expect current.play(:step(:up)) fails :no_footing(_)
  expect current.board == BuiltIn.brook.scene().start and current.moves() == 0
}
