// The parts of the screen that the game and the workshop share.
import extra/term_ui as ui
import extra/tui { Frame, Run, Style }
import ./app { Note }
import ./landscape
import ./words { Family }

// The screen is laid out for this size, and centered in a terminal that's larger.
const screen_columns = 80
const screen_rows = 24
pub const board_columns = 57
pub const board_rows = 16
const speech_columns = 78
const speech_rows = 3

const beat_time = 600ms

pub const dim = Style { dim: true }
pub const bold = Style { bold: true }

// Shows a page, if the terminal has room for it.
pub fn centered(page: fn()) {
  ui.with_size((columns, rows) => {
    if columns < screen_columns or rows < screen_rows {
      ui.text("Make the terminal at least {screen_columns} by {screen_rows}, or press q to quit.")
    } else {
      margins = ((columns - screen_columns) / 2, (rows - screen_rows) / 2)
      ui.column(height: :fill, padding: margins, page)
    }
  })
}

pub fn heading(title: Str, status: Str) {
  ui.row(gap: 3, padding: (1, 0), () => {
    ui.label("ONE LETTER OUT OF PLACE", style: Style { color: :yellow, bold: true })
    ui.label(title, style: bold)
    ui.spacer()
    ui.label(status)
  })

  ui.label("")
}

// Has a board on the left, which is drawn again on each beat, and a panel on the right.
pub fn board_row(draw: fn(edit Frame, Int), panel: fn()) {
  _ = ui.every("beat", beat_time)
  beat = ui.elapsed().ms() / beat_time.ms()
  ui.row(height: :fixed(board_rows + 1), gap: 2, () => {
    ui.canvas(width: :fixed(board_columns), (edit frame) => draw(edit frame, beat))
    ui.column(width: :fill, panel)
  })
}

pub fn legend() {
  for family in Family.all {
    // Stone stands for all that blocks.
    if family.kind is not :blocks or family is :stone { legend_line(family) }
  }
}

fn legend_line(family: Family) {
  look = landscape.look(family)
  ui.styled_text([
    Run { text: look.pattern, style: Style { color: look.color } },
    Run { text: " {family.kind.name}" },
  ])
}

pub fn speech(note: Note) {
  style = match note.tone {
    :plain => Style {}
    :refusal => Style { color: :red }
    :hint => Style { color: :cyan }
    :triumph => Style { color: :green, bold: true }
  }

  ui.column(height: :fixed(speech_rows), padding: (1, 0), () => ui.text(fitted(note.text), style))
}

// A story with very long words may not fit if it's broken between them, so it's broken anywhere.
fn fitted(text: Str) -> Text {
  if tui.wrap([Run { text }], speech_columns).size <= speech_rows { return text }
  in_full_rows(text)
}

// Breaks ASCII text wherever a row of speech is full, so that no space is lost at a row's end.
pub fn in_full_rows(text: Str) -> Text {
  text.bytes.chunks(speech_columns).map(row => row.utf8_lossy()).join("\n")
}

// Lists keys and what they do, on one row.
pub fn key_row(keys: [(Str, Str)]) {
  var runs = List<Run>()
  for (key, action) in keys {
    runs.push(Run { text: " {key}", style: bold })
    runs.push(Run { text: " {action} ", style: dim })
  }

  ui.styled_text(runs, wraps: false)
}
