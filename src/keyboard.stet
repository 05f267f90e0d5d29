// Mends the keys that term_ui would misread, on their way from the terminal to every screen.
import screen_io { ScreenIo }

const escape: u8 = 0x1b
const ctrl_h = "\x08"
const backspace = "\x7f"

// This is how kitty's protocol sends it, which can't be taken for Esc.
const alt_escape = "\x1b[27;3u"

pub data Keyboard {}

pub Keyboard is ScreenIo {
  forward size, palette, is_full_screen, hold, release, draw, write, wait_for_resize, suspend

  fn read(self, max_bytes: Size) -> ScreenIo.read {
    match ScreenIo.read(max_bytes) {
      :bytes(typed) => :bytes(mended(typed))
      ending => ending
    }
  }
}

fn mended(typed: [u8]) -> List<u8> { with_alt_mended(with_backspace_mended(typed)) }

// Some terminals send Ctrl-H for Backspace.
fn with_backspace_mended(typed: [u8]) -> List<u8> { typed.replace(ctrl_h, backspace) }

// An Esc that's followed at once by another key is Alt. But if that key is Esc too, as in Alt-Esc,
// term_ui would act on both. So a run of Escs, with any key that ends it, becomes one key with Alt.
fn with_alt_mended(typed: [u8]) -> List<u8> {
  var keys = List<u8>(), escapes = 0
  for byte in typed {
    if byte == escape {
      escapes += 1
    } else {
      // A key such as an arrow has an Esc of its own, after the one for Alt.
      keys.grow_by(min(escapes, if byte is '[' | 'O' { 2 } else { 1 }), escape)
      keys.push(byte)
      escapes = 0
    }
  }

  if escapes == 1 { keys.push(escape) }
  if escapes > 1 { keys.extend(alt_escape) }
  keys
}
