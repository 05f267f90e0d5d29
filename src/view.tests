// A Session runs the view with no terminal.

const up = "\x1b[A"
const down = "\x1b[B"
const right = "\x1b[C"
const left = "\x1b[D"

type Player { app: App = App.new(), session: ui.Session = ui.Session.new((80, 24)) }

// Returns the text on the screen after these keys are typed.
fn Player.press(edit self, keys: Str) -> Text {
  @session.send_keys(keys, uses_alt: false)
  @session.render((edit provider) => with ui.View = edit provider { show(edit @app) }).text()
}

fn screen_after(keys: Str) -> Text {
  var player = Player {}
  player.press(keys)
}

test "the first screen has the scene, its story and the keys" {
  screen = screen_after("")
  expect screen.contains("The Brook") and screen.contains("Moves 0  Par 2")
  expect screen.contains("B   R   O   O   K") and screen.contains("(I)")
  expect screen.contains("I want to get HOME") and screen.contains("q quit")
}

test "every scene fits the screen, with nothing cut off" {
  scene = each(Scene.all)
  (columns, rows) = landscape.size(scene.start().grid)
  expect columns <= board_columns and rows <= board_rows
  expect not screen_after("{Int(scene) + 1}").contains("…")
}

test "a push counts as a move, and can be undone or restarted" {
  push = "2{right}{right}"
  expect screen_after(push).contains("Moves 1")
  expect screen_after("{push}u") == screen_after("2{right}")
  expect screen_after("{push}r") == screen_after("2")
}

test "a screen of any size can be drawn, and q quits it" (columns: u8, rows: u8) {
  var player = Player { session: ui.Session.new((Int(columns), Int(rows))) }
  _ = player.press("q")
  expect player.session.has_quit()
}
