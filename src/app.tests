import ./built_in
import ./helpers { solution }

fn App.said(self) -> Text {
  if @note is some(note) { note.text } else { "" }
}

fn App.solve(edit self) {
  for action in solution(@game.board) else panic("no solution") { _ = @play(action) }
}

test "the traveler says why a step is refused, until the next step" {
  var app = App.new(built_in.all_scenes())
  app.go(:up)
  expect app.said() == "I can't swim in the BROOK."
  app.go(:right)
  expect app.said() == ""
}

test "a win ends the scene, and the best one is kept" {
  var app = App.new(built_in.all_scenes())
  app.solve()
  expect app.said() == "Shelter at last, in 2 moves! It can't be done in fewer."

  won = copy app.game.board
  app.go(each(Direction.all))
  expect app.game.board == won

  app.open(0)
  _ = app.play(:shift(app.game.board.shifts_of(12, 1)[0]))
  expect app.said() == "BOOK slides when it's pushed. CART rolls until something stops it."
  _ = app.play(:shift(app.game.board.shifts_of(5, 2)[0]))
  app.solve()
  expect app.said() == "Shelter at last, in 4 moves! It can be done in 2."
  expect app.best == Map.of_pairs([(0, 2)])
}

test "undo says so if there's nothing to take back" {
  var app = App.new(built_in.all_scenes())
  app.undo()
  expect app.said() == "There's no move to take back."
}
