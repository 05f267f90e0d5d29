// What the screen shows, and what each key does.
import extra/term_ui as ui
import extra/tui { Frame, Key, Run, Style }
import ./app { App, Lifted, Note }
import ./grid { Direction }
import ./guide
import ./landscape
import ./words { Family }

// The screen is laid out for this size, and centered in a terminal that's larger.
const screen_columns = 80
const screen_rows = 24
const board_columns = 57
pub const board_rows = 16
const speech_columns = 78
const speech_rows = 3

const beat_time = 600ms
const roll_time = 50ms  // for each square

const dim = Style { dim: true }
const bold = Style { bold: true }

// This runs again after every key or timer, so it changes the state only inside a handler.
pub fn show(edit app: App) {
  centered(() => game_page(edit app, is_trial: false))
  if ui.is_pressed(:char('q')) { ui.quit() }
}

// Shows a page, if the terminal has room for it.
pub fn centered(page: fn()) {
  ui.with_size((columns, rows) => {
    if columns < screen_columns or rows < screen_rows {
      ui.text("Make the terminal at least {screen_columns} by {screen_rows}, or press q to quit.")
    } else {
      margins = ((columns - screen_columns) / 2, (rows - screen_rows) / 2)
      ui.column(height: :fill, padding: margins, page)
    }
  })
}

// A trial is a design that's being played from the workshop.
pub fn game_page(edit app: App, is_trial: Bool) {
  if app.is_guide_open { guide_page(edit app) } else { scene_page(edit app, is_trial) }
}

fn guide_page(edit app: App) {
  ui.panel("Rules and word list", height: :fill, () => guide.show())
  key_row([("Up and Down", "scroll"), ("Esc", "go back")])
  if is_canceled() or ui.is_pressed(:char('?')) { app.is_guide_open = false }
}

fn scene_page(edit app: App, is_trial: Bool) {
  if app.roll is not none and ui.every("roll", roll_time) { app.roll_on() }

  scene = app.game.scene
  heading(scene.title, "Moves {app.game.moves()}  Par {scene.fewest_moves}")
  board_row((edit frame, beat) => draw_board(edit frame, app, beat), () => side_panel(app))
  speech(app.note else Note { text: scene.story })

  if pressed_arrow() is some(direction) { app.go(direction) }
  match app.mode {
    :walking => walking_keys(edit app, is_trial)
    :choosing(_) => choosing_keys(edit app)
    :placing(lifted) => placing_keys(edit app, lifted)
  }
}

fn draw_board(edit frame: Frame, app: App, beat: Int) {
  (position, marked) = app.shown()
  frame.put_frame(0, 0, landscape.draw(position, marked, beat))
  if app.mode is :walking and app.help is :showing(hint) {
    for (square, direction) in hint.walk { landscape.mark_step(edit frame, square, direction) }
  }
}

pub fn heading(title: Str, status: Str) {
  ui.row(gap: 3, padding: (1, 0), () => {
    ui.label("ONE LETTER OUT OF PLACE", style: Style { color: :yellow, bold: true })
    ui.label(title, style: bold)
    ui.spacer()
    ui.label(status)
  })

  ui.label("")
}

// Has a board on the left, which is drawn again on each beat, and a panel on the right.
pub fn board_row(draw: fn(edit Frame, Int), panel: fn()) {
  _ = ui.every("beat", beat_time)
  beat = ui.elapsed().ms() / beat_time.ms()
  ui.row(height: :fixed(board_rows + 1), gap: 2, () => {
    ui.canvas(width: :fixed(board_columns), (edit frame) => draw(edit frame, beat))
    ui.column(width: :fill, panel)
  })
}

fn side_panel(app: App) {
  for index, scene in app.scenes {
    best = app.best.get(index)
    mark = if best is none { " " } else if best == scene.fewest_moves { "★" } else { "✓" }
    ui.label(
      "{index + 1} {scene.title} {mark}",
      style: if index == app.current { bold } else { dim },
    )
  }

  ui.label("")
  legend()
}

pub fn legend() {
  for family in Family.all {
    // Stone stands for all that blocks.
    if family.kind is not :blocks or family is :stone { legend_line(family) }
  }
}

fn legend_line(family: Family) {
  look = landscape.look(family)
  ui.styled_text([
    Run { text: look.pattern, style: Style { color: look.color } },
    Run { text: " {family.kind.name}" },
  ])
}

pub fn speech(note: Note) {
  style = match note.tone {
    :plain => Style {}
    :refusal => Style { color: :red }
    :hint => Style { color: :cyan }
    :triumph => Style { color: :green, bold: true }
  }

  ui.column(height: :fixed(speech_rows), padding: (1, 0), () => ui.text(fitted(note.text), style))
}

// A story with very long words may not fit if it's broken between them, so it's broken anywhere.
fn fitted(text: Str) -> Text {
  if tui.wrap([Run { text }], speech_columns).size <= speech_rows { return text }
  in_full_rows(text)
}

// Breaks ASCII text wherever a row of speech is full, so that no space is lost at a row's end.
pub fn in_full_rows(text: Str) -> Text {
  text.bytes.chunks(speech_columns).map(row => row.utf8_lossy()).join("\n")
}

// Lists keys and what they do, on one row.
pub fn key_row(keys: [(Str, Str)]) {
  var runs = List<Run>()
  for (key, action) in keys {
    runs.push(Run { text: " {key}", style: bold })
    runs.push(Run { text: " {action} ", style: dim })
  }

  ui.styled_text(runs, wraps: false)
}

table arrow(direction: Direction) -> Key {
  :up    => :up
  :down  => :down
  :left  => :left
  :right => :right
}

pub fn pressed_arrow() -> Direction? {
  Direction.all.first_where(direction => ui.is_pressed(arrow(direction)))
}

// Returns a capital, whichever case was typed.
pub fn pressed_letter() -> u8? {
  "ABCDEFGHIJKLMNOPQRSTUVWXYZ".bytes.first_where(letter => {
    ui.is_pressed(:char(Char(letter))) or ui.is_pressed(:char(Char(letter.lower_ascii())))
  })
}

fn is_confirmed() -> Bool { ui.is_pressed(:char(' ')) or ui.is_pressed(:enter) }
fn is_canceled() -> Bool { ui.is_pressed(:escape) or ui.is_pressed(:backspace) }

fn walking_keys(edit app: App, is_trial: Bool) {
  if ui.is_pressed(:char('h')) { app.ask_for_hint() }
  if ui.is_pressed(:char('?')) { app.is_guide_open = true }
  if ui.is_pressed(:char('u')) { app.undo() }
  if ui.is_pressed(:char('r')) { app.open(app.current) }
  for index in 0..app.scenes.size {
    if ui.is_pressed(:char(Char(u8('1' + index)))) { app.open(index) }
  }

  if not app.game.board.is_won() {
    key_row([("Arrows", "walk and push"), ("Space", "move a letter"), ("h", "hint")])
    if is_confirmed() { app.confirm() }
  } else if app.scenes.get(app.current + 1) is some(next) {
    key_row([("Enter", "go on to {next.title}")])
    if is_confirmed() { app.open(app.current + 1) }
  } else {
    key_row([("The end.", if is_trial { "" } else { "Can you earn a ★ in every scene?" })])
  }

  numbers = if app.scenes.size == 1 { "1" } else { "1-{app.scenes.size}" }
  key_row([
    ("u", "undo"),
    ("r", "restart"),
    if is_trial { ("Esc", "back to the design") } else { (numbers, "scene") },
    ("?", "rules and word list"),
    ("q", "quit"),
  ])
}

fn choosing_keys(edit app: App) {
  key_row([("Arrows", "choose a letter"), ("Space", "lift it")])
  key_row([("a-z", "jump to that letter"), ("Esc", "go back to walking")])
  if pressed_letter() is some(letter) { app.jump_to(letter) }
  if is_confirmed() { app.confirm() }
  if is_canceled() { app.cancel() }
}

fn placing_keys(edit app: App, lifted: Lifted) {
  place = "choose a place ({lifted.chosen + 1} of {lifted.shifts.size})"
  key_row([("Arrows", place), ("Space", "put it here")])
  key_row([("Esc", "put it back")])
  if is_confirmed() { app.confirm() }
  if is_canceled() { app.cancel() }
}
