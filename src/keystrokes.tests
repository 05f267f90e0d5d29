// What a terminal sends for each key that tests press by name.
import ./grid { Direction }

pub const up = "\x1b[A"
pub const down = "\x1b[B"
pub const right = "\x1b[C"
pub const left = "\x1b[D"
pub const escape = "\x1b"
pub const enter = "\r"
pub const backspace = "\x7f"
pub const tab = "\t"
pub const delete = "\x1b[3~"
pub const ctrl_c = "\x03"
pub const ctrl_h = "\x08"
pub const ctrl_s = "\x13"

pub table arrow_key(direction: Direction) -> Str {
  :up    => up
  :down  => down
  :left  => left
  :right => right
}

pub fn alt(key: Str) -> Text { escape + key }
pub fn paste(text: Str) -> Text { "\x1b[200~{text}\x1b[201~" }
