// Reads the keys that the game and the workshop both take.
import extra/term_ui as ui
import extra/tui { Key }
import ./grid { Direction }

table arrow_key(direction: Direction) -> Key {
  :up    => :up
  :down  => :down
  :left  => :left
  :right => :right
}

pub fn arrow() -> Direction? {
  Direction.all.first_where(direction => ui.is_pressed(arrow_key(direction)))
}

// Returns a capital, whichever case was typed.
pub fn letter() -> u8? {
  "ABCDEFGHIJKLMNOPQRSTUVWXYZ".bytes.first_where(capital => {
    ui.is_pressed(:char(Char(capital))) or ui.is_pressed(:char(Char(capital.lower_ascii())))
  })
}
