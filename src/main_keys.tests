// Tests how a terminal's bytes become keys, through the real main.
import server/scenarios { HostProcess, read_file, start_command, write_file }
import ./keystrokes { alt, backspace, ctrl_c, ctrl_h, down, enter, escape, left, right, up }
import ./machine { screen_of, type_and_pause, type_until, with_samples }
import ./samples

// Each screen that has keys of its own, how to reach it with something to lose, and what it shows.
table Screen | command: Str          | keys: Str       | sign: Str {
  walking    | "still.txt"           | " oo  "         | "walk and push"
  guide      | "still.txt"           | "?"             | "scroll"
  choosing   | "still.txt"           | " oo   "        | "lift it"
  placing    | "still.txt"           | " oo "          | "put it here"
  won        | "still.txt still.txt" | " oo  {up}{up}" | "go on to"
  design     | "--edit still.txt"    | "t II{enter}"   | "Still II"
  word       | "--edit still.txt"    | "x elm"         | "ELM_"
  title      | "--edit still.txt"    | "t II"          | "II_"
  story      | "--edit still.txt"    | "wOnce"         | "Once_"
  trial      | "--edit still.txt"    | "p oo  "        | "Moves 1"
  quitting   | "--edit still.txt"    | "xq"            | "Quit without"
  replacing  | "--edit still.txt"    | "xs"            | "Replace the file"
}

fn Screen.open(self) -> HostProcess {
  write_file("still.txt", samples.still)
  program = start_command(@command, has_terminal: true)
  type_until(program, "", "Still")
  if self is :replacing { write_file("still.txt", samples.ford) }
  expect type_and_pause(program, @keys).contains(@sign)
  program
}

test "Alt-Backspace and Alt-B leave a story being written, and Esc gives it up" with scenarios {
  with_samples(() => {
    workshop = start_command("--edit ford.txt", has_terminal: true)
    type_until(workshop, "w I see two cars", "cars_")
    screen = type_and_pause(workshop, "{alt(backspace)}{alt("b")}axes")
    expect read_file("ford.txt") == samples.ford and screen.contains("[H]│ U │ T")
    expect screen.contains("I need something that floats. I see two carsaxes_")
    expect not type_and_pause(workshop, escape).contains("cars")
    workshop.type_text("q")
    expect workshop.wait_for_exit(1s) == 0
  })
}

test "Alt-R doesn't restart a scene while a letter is being chosen" with scenarios {
  with_samples(() => {
    game = start_command("", has_terminal: true)
    type_until(game, " r  ", "Moves 1")
    screen = type_and_pause(game, " {alt("r")}")
    expect screen.contains("choose a letter") and screen.contains("Moves 1")
  })
}

test "while a letter is being chosen, q quits only after Esc and a pause" with scenarios {
  with_samples(() => {
    game = start_command("", has_terminal: true)
    type_until(game, " r   q", "There's no Q here.")
    type_until(game, "u", "There's no U here.")
    screen = type_and_pause(game, "2")
    for text in ["choose a letter", "PLACE   The Brook", "Moves 1"] { expect screen.contains(text) }

    _ = type_and_pause(game, escape)
    game.type_text("q")
    expect game.wait_for_exit(1s) == 0
  })
}

test "a key that's pressed with Alt does nothing, on any screen" with scenarios {
  set_time_limit(120s)
  with_samples(() => {
    program = each(Screen.all).open()
    (screen, file) = (screen_of(program), read_file("still.txt"))
    ascii = List.filled_by(128, code => "{Char(u8(code))}")
    prefixed = (ascii + ["é", up, down, left, right]).map(key => alt(key))

    // Some terminals put the Alt inside an arrow's sequence.
    for key in prefixed + ["\x1b[1;3A", "\x1b[1;3B", "\x1b[1;3C", "\x1b[1;3D"] {
      expect (key, type_and_pause(program, key)) == (key, screen)
    }

    expect program.exit_code() is none and read_file("still.txt") == file
  })
}

test "Ctrl-H erases the last character of a story" with scenarios {
  with_samples(() => {
    workshop = start_command("--edit ford.txt", has_terminal: true)
    type_until(workshop, "w I see two carsaxes{ctrl_h}", "I see two carsaxe_")
  })
}

test "Ctrl-H does what Backspace does, on every screen" with scenarios {
  with_samples(() => {
    screen = each(Screen.all)
    expect type_and_pause(screen.open(), ctrl_h) == type_and_pause(screen.open(), backspace)
  })
}

test "Ctrl-C ends the workshop without asking, even while a title is being written" with scenarios {
  with_samples(() => {
    workshop = start_command("--edit ford.txt", has_terminal: true)
    type_until(workshop, "xt II", "The Ford II_")
    workshop.type_text(ctrl_c)
    expect workshop.wait_for_exit(1s) == 130 and read_file("ford.txt") == samples.ford
  })
}
