// What the game shows, and what each of its keys does.
import extra/term_ui as ui
import extra/tui { Frame }
import ./app { App, Note }
import ./guide
import ./landscape
import ./layout { bold, dim, key_row }
import ./pressed

const roll_time = 50ms  // for each square

// This runs again after every key or timer, so it changes the state only inside a handler.
pub fn show(edit app: App) {
  layout.centered(() => {
    game_page(edit app)
    numbers = if app.scenes.size == 1 { "1" } else { "1-{app.scenes.size}" }
    key_help(app, way_out: (numbers, "scene"), farewell: "Can you earn a ★ in every scene?")
  })

  if ui.is_pressed(:char('q')) { ui.quit() }
}

// Shows a game and takes its keys. It leaves room below for `key_help`.
pub fn game_page(edit app: App) {
  if app.is_guide_open { guide_page(edit app) } else { scene_page(edit app) }
}

fn guide_page(edit app: App) {
  ui.panel("Rules and word list", height: :fill, () => guide.show())
  if is_canceled() or ui.is_pressed(:char('?')) { app.is_guide_open = false }
}

fn scene_page(edit app: App) {
  if app.roll is not none and ui.every("roll", roll_time) { app.roll_on() }

  scene = app.game.scene
  layout.heading(scene.title, "Moves {app.game.moves()}  Par {scene.fewest_moves}")
  layout.board_row((edit frame, beat) => draw_board(edit frame, app, beat), () => side_panel(app))
  layout.speech(app.note else Note { text: scene.story })

  if pressed.arrow() is some(direction) { app.go(direction) }
  match app.mode {
    :walking => walking_keys(edit app)
    :choosing(_) => choosing_keys(edit app)
    :placing(_) => placing_keys(edit app)
  }
}

fn draw_board(edit frame: Frame, app: App, beat: Int) {
  (position, marked) = app.shown()
  frame.put_frame(0, 0, landscape.draw(position, marked, beat))
  if app.mode is :walking and app.help is :showing(hint) {
    for (square, direction) in hint.walk { landscape.mark_step(edit frame, square, direction) }
  }
}

fn side_panel(app: App) {
  for index, scene in app.scenes {
    best = app.best.get(index)
    mark = if best is none { " " } else if best == scene.fewest_moves { "★" } else { "✓" }
    ui.label(
      "{index + 1} {scene.title} {mark}",
      style: if index == app.current { bold } else { dim },
    )
  }

  ui.label("")
  layout.legend()
}

fn is_confirmed() -> Bool { ui.is_pressed(:char(' ')) or ui.is_pressed(:enter) }
fn is_canceled() -> Bool { ui.is_pressed(:escape) or ui.is_pressed(:backspace) }

fn walking_keys(edit app: App) {
  if ui.is_pressed(:char('h')) { app.ask_for_hint() }
  if ui.is_pressed(:char('?')) { app.is_guide_open = true }
  if ui.is_pressed(:char('u')) { app.undo() }
  if ui.is_pressed(:char('r')) { app.open(app.current) }
  for index in 0..app.scenes.size {
    if ui.is_pressed(:char(Char(u8('1' + index)))) { app.open(index) }
  }

  if not app.game.board.is_won() {
    if is_confirmed() { app.confirm() }
  } else if app.current + 1 < app.scenes.size {
    if is_confirmed() { app.open(app.current + 1) }
  }
}

fn choosing_keys(edit app: App) {
  if pressed.letter() is some(letter) { app.jump_to(letter) }
  if is_confirmed() { app.confirm() }
  if is_canceled() { app.cancel() }
}

fn placing_keys(edit app: App) {
  if is_confirmed() { app.confirm() }
  if is_canceled() { app.cancel() }
}

// Lists the game's keys. `way_out` is the key that leaves this scene and what it does, and
// `farewell` is said once the last scene is won.
pub fn key_help(app: App, way_out: (Str, Str), farewell: Str = "") {
  if app.is_guide_open {
    return key_row([("Up and Down", "scroll"), ("Esc", "go back")])
  }

  match app.mode {
    :walking => {
      if not app.game.board.is_won() {
        key_row([("Arrows", "walk and push"), ("Space", "move a letter"), ("h", "hint")])
      } else if app.scenes.get(app.current + 1) is some(next) {
        key_row([("Enter", "go on to {next.title}")])
      } else {
        key_row([("The end.", farewell)])
      }

      key_row([
        ("u", "undo"),
        ("r", "restart"),
        way_out,
        ("?", "rules and word list"),
        ("q", "quit"),
      ])
    }
    :choosing(_) => {
      key_row([("Arrows", "choose a letter"), ("Space", "lift it")])
      key_row([("a-z", "jump to that letter"), ("Esc", "go back to walking")])
    }
    :placing(lifted) => {
      place = "choose a place ({lifted.chosen + 1} of {lifted.shifts.size})"
      key_row([("Arrows", place), ("Space", "put it here")])
      key_row([("Esc", "put it back")])
    }
  }
}
