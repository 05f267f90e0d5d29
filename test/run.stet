// Types into the built program, PROGRAM, on a terminal of its own, and checks what it draws.
import exec
import net
import settings
import tasks
import extra/tui

// Plays the program's output on `screen`, which is a terminal emulator, until that shows `text`.
fn wait_for(terminal: net.Conn, edit screen: tui.Pane, text: Str) {
  while not screen.frame(0).text().contains(text) {
    output = tasks.limit_waits(10s, () => terminal.next()) catch _ { none }
    _ = screen.push(output else panic("it didn't show {text}, but {screen.frame(0).text()}"))
  }
}

// Starts the program, has `session` type into it, and then quits it.
fn with_program<E>(command: exec.Command, session: fn(net.Conn, edit tui.Pane) fails E) {
  options = exec.Start {
    input: :terminal,
    output: :terminal,
    rows: 24,
    columns: 80,
    input_permit: exec.any_input(),
  }

  :started(child) = exec.start(command, options) else panic("it didn't start")
  terminal = Exec.stream(child, :input) else panic("it has no terminal")
  var screen = tui.Pane.new(80, 24, 0)
  session(terminal, edit screen)
  terminal.add("q".bytes)

  // Read to the end, since it can't end while the terminal's buffer is full.
  while tasks.limit_waits(10s, () => terminal.next()) is not none {}
  if not exec.wait_for_end(child) is :exited(0) { panic("it didn't end cleanly") }
}

fn play(terminal: net.Conn, edit screen: tui.Pane) {
  wait_for(terminal, edit screen, "The Brook")
  terminal.add("\x1b[A".bytes)
  wait_for(terminal, edit screen, "I can't swim in the BROOK.")

  // Move the R, roll the CART and walk HOME.
  terminal.add(" r  ".bytes)
  terminal.add("CCCCAADAAADDDA".bytes.flat_map(arrow => [u8(0x1b), '[', arrow]))
  wait_for(terminal, edit screen, "Shelter at last, in 2 moves!")

  // This is the longest search, from the start of the largest scene.
  terminal.add("7hh".bytes)
  wait_for(terminal, edit screen, "move the S from STEAM to POOL")
}

// Types more than a title or a story can hold, and pastes far more.
fn write_longest(terminal: net.Conn, edit screen: tui.Pane) {
  wait_for(terminal, edit screen, "Untitled")
  terminal.add(" hut\rt{"q".repeat(20)}\rw\x1b[200~{"x".repeat(1_000_000)}\x1b[201~".bytes)
  wait_for(terminal, edit screen, "more than 200")
  terminal.add("{"s".repeat(196)}end.sssss\rs".bytes)
  wait_for(terminal, edit screen, "Saved.")
}

fn read_longest(terminal: net.Conn, edit screen: tui.Pane) {
  wait_for(terminal, edit screen, "1 Untitled{"q".repeat(9)}")
  wait_for(terminal, edit screen, " {"s".repeat(40)}end.\n")
}

fn main() {
  program = settings.program("PROGRAM") else panic("PROGRAM isn't set")
  with_program(program, play)
  with_program(exec.any_command(program.words() + ["--edit", "longest.txt"]), write_longest)
  with_program("{program} longest.txt", read_longest)
}
