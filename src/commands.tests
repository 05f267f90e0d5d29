// These tests run the real main on a simulated machine, which has a disk.
import random
import server/scenarios {
  CommandResult, HostProcess, read_file, remove_file, run_command, start_command, write_file,
}
import ./built_in { BuiltIn }
import ./keystrokes { alt, backspace, ctrl_c, ctrl_h, down, enter, escape, left, right, up }
import ./machine { screen_of, type_and_pause, type_until, with_samples }
import ./samples
import ./screens { invisible_letters }

test "--check prints each file's par" with scenarios {
  with_samples(() => {
    expect run_command("--check ford.txt yard.txt")
      == CommandResult { stdout: "ford.txt: par 3\nyard.txt: par 0\n" }
  })
}

test "--check says why a file has no par, and goes on to the next" with scenarios {
  set_time_limit(120s)
  with_samples(() => {
    result = run_command("--check no_boat.txt shut_yard.txt bad_word.txt bad_start.txt ford.txt")
    expect result.exit_code == 1 and result.stderr == ""
    expect result.stdout.lines() == [
      "no_boat.txt: no way",
      "shut_yard.txt: can't tell",
      "bad_word.txt: line 7: COLT isn't in the word list",
      "bad_start.txt: line 4: the traveler is beside a fire",
      "ford.txt: par 3",
    ]
  })
}

test "--check gives one line to a file that it can't read, whatever its name" with scenarios {
  with_samples(() => {
    result = run_command("--check 'a\nb.txt' folder folder/empty.txt")
    expect result.exit_code == 1
      and result.stdout.lines() == [
        "a\u{fffd}b.txt: can't read it: no such file or folder",
        "folder: can't read it: it's a folder",
        "folder/empty.txt: the file is empty",
      ]
  })
}

test "--check takes any number of files but none" with scenarios {
  with_samples(() => {
    expect run_command("--check {"hot_sand.txt ".repeat(8)}").stdout
      == "hot_sand.txt: par 0\n".repeat(8)
    refused = run_command("--check")
    expect refused.exit_code == 2 and refused.stderr.contains("--check needs a file")
  })
}

test "files are played in the order that they're given, up to seven" with scenarios {
  with_samples(() => {
    game = start_command("ford.txt {"hot_sand.txt ".repeat(5)} yard.txt", has_terminal: true)
    type_until(game, "", "I need something that floats.")
    type_until(game, "7", "PLACE   The Yard")
    game.type_text("q")
    expect game.wait_for_exit(1s) == 0

    refused = run_command("hot_sand.txt ".repeat(8))
    expect refused.exit_code == 2 and refused.stderr.contains("at most 7 files")
  })
}

test "nothing is played if a file has no par" with scenarios {
  with_samples(() => {
    expect run_command("ford.txt no_boat.txt")
      == CommandResult { exit_code: 1, stderr: "no_boat.txt: no way\n" }

    game = start_command("bad_word.txt ford.txt no_boat.txt", has_terminal: true)
    expect game.wait_for_exit(1s) == 1
    expect game.terminal_output().lines()
      == ["bad_word.txt: line 7: COLT isn't in the word list", "no_boat.txt: no way"]
  })
}

test "--edit opens a well-formed file whatever its verdict, or begins a new one" with scenarios {
  with_samples(() => {
    (file, title) =
      each(("no_boat.txt", "The Ford"), ("shut_yard.txt", "The Yard"), ("new.txt", "Untitled"))
    workshop = start_command("--edit {file}", has_terminal: true)
    type_until(workshop, "", title)
    workshop.type_text("q")
    expect workshop.wait_for_exit(1s) == 0
  })
}

test "--edit refuses a bad or unreadable file, and any other argument" with scenarios {
  with_samples(() => {
    expect run_command("--edit bad_word.txt") == CommandResult {
      exit_code: 1,
      stderr: "bad_word.txt: line 7: COLT isn't in the word list\n",
    }

    expect run_command("--edit folder")
      == CommandResult { exit_code: 1, stderr: "folder: can't read it: it's a folder\n" }
    for rest in ["hot_sand.txt", "--check", "--check hot_sand.txt", "--edit hot_sand.txt"] {
      expect run_command("--edit ford.txt {rest}").exit_code == 2
    }
  })
}

test "a new scene is designed, saved and checked" with scenarios {
  with_samples(() => {
    workshop = start_command("--edit new.txt", has_terminal: true)
    type_until(workshop, " hut{enter}", "[H]")
    expect read_file("new.txt") is none
    workshop.type_text("sq")
    expect workshop.wait_for_exit(1s) == 0
    expect read_file("new.txt")
      == "Untitled\n\nHut...........\n{"..............\n".repeat(6)}@.............\n"
    expect run_command("--check new.txt") == CommandResult { stdout: "new.txt: par 0\n" }
  })
}

test "a scene can't be saved in a folder that's missing" with scenarios {
  with_samples(() => {
    workshop = start_command("--edit missing/new.txt", has_terminal: true)
    type_until(workshop, " hut{enter}s", "I couldn't save: no such file or folder.")
    expect screen_of(workshop).contains("[H]│ U │ T")
    type_until(workshop, "q", "Quit without saving?")
    workshop.type_text("y")
    expect workshop.wait_for_exit(1s) == 0 and read_file("missing/new.txt") is none
  })
}

test "a new scene is given a title and a story, saved and played" with scenarios {
  with_samples(() => {
    story = "I just want a quiet, dry spot by 6."
    workshop = start_command("--edit new.txt", has_terminal: true)
    type_until(workshop, " hut{enter}t", "Untitled_")
    type_until(workshop, "{backspace.repeat(8)}Squatter's Hut{enter}", "PLACE   Squatter's Hut")
    type_until(workshop, "w{story}{enter}", "{story}\n")
    expect read_file("new.txt") is none
    workshop.type_text("sq")
    expect workshop.wait_for_exit(1s) == 0
    expect read_file("new.txt")
      == "Squatter's Hut\n{story}\nHut...........\n{"..............\n".repeat(6)}@.............\n"

    game = start_command("new.txt", has_terminal: true)
    for text in ["PLACE   Squatter's Hut", "1 Squatter's Hut", story, "Par 0"] {
      type_until(game, "", text)
    }

    game.type_text("q")
    expect game.wait_for_exit(1s) == 0
  })
}

test "a story that's erased is saved as an empty line" with scenarios {
  with_samples(() => {
    workshop = start_command("--edit ford.txt", has_terminal: true)
    type_until(workshop, "w{backspace.repeat(29)}{enter}s", "Saved.")
    workshop.type_text("q")
    expect workshop.wait_for_exit(1s) == 0
    expect read_file("ford.txt") == samples.ford.replace("I need something that floats.", "")
    expect run_command("--check ford.txt") == CommandResult { stdout: "ford.txt: par 3\n" }
  })
}

test "Ctrl-C ends the workshop without asking, even while a title is being written" with scenarios {
  with_samples(() => {
    workshop = start_command("--edit ford.txt", has_terminal: true)
    type_until(workshop, "xt II", "The Ford II_")
    workshop.type_text(ctrl_c)
    expect workshop.wait_for_exit(1s) == 130 and read_file("ford.txt") == samples.ford
  })
}

test "Alt-Backspace and Alt-B leave a story being written, and Esc gives it up" with scenarios {
  with_samples(() => {
    workshop = start_command("--edit ford.txt", has_terminal: true)
    type_until(workshop, "w I see two cars", "cars_")
    screen = type_and_pause(workshop, "{alt(backspace)}{alt("b")}axes")
    expect read_file("ford.txt") == samples.ford and screen.contains("[H]│ U │ T")
    expect screen.contains("I need something that floats. I see two carsaxes_")
    expect not type_and_pause(workshop, escape).contains("cars")
    workshop.type_text("q")
    expect workshop.wait_for_exit(1s) == 0
  })
}

test "Alt-R doesn't restart a scene while a letter is being chosen" with scenarios {
  with_samples(() => {
    game = start_command("", has_terminal: true)
    type_until(game, " r  ", "Moves 1")
    screen = type_and_pause(game, " {alt("r")}")
    expect screen.contains("choose a letter") and screen.contains("Moves 1")
  })
}

// Each screen that has keys of its own, how to reach it with something to lose, and what it shows.
table Screen | command: Str          | keys: Str       | sign: Str {
  walking    | "still.txt"           | " oo  "         | "walk and push"
  guide      | "still.txt"           | "?"             | "scroll"
  choosing   | "still.txt"           | " oo   "        | "lift it"
  placing    | "still.txt"           | " oo "          | "put it here"
  won        | "still.txt still.txt" | " oo  {up}{up}" | "go on to"
  design     | "--edit still.txt"    | "t II{enter}"   | "Still II"
  word       | "--edit still.txt"    | "x elm"         | "ELM_"
  title      | "--edit still.txt"    | "t II"          | "II_"
  story      | "--edit still.txt"    | "wOnce"         | "Once_"
  trial      | "--edit still.txt"    | "p oo  "        | "Moves 1"
  quitting   | "--edit still.txt"    | "xq"            | "Quit without"
  replacing  | "--edit still.txt"    | "xs"            | "Replace the file"
}

fn Screen.open(self) -> HostProcess {
  write_file("still.txt", samples.still)
  program = start_command(@command, has_terminal: true)
  type_until(program, "", "Still")
  if self is :replacing { write_file("still.txt", samples.ford) }
  expect type_and_pause(program, @keys).contains(@sign)
  program
}

test "a key that's pressed with Alt does nothing, on any screen" with scenarios {
  set_time_limit(120s)
  with_samples(() => {
    program = each(Screen.all).open()
    (screen, file) = (screen_of(program), read_file("still.txt"))
    ascii = List.filled_by(128, code => "{Char(u8(code))}")
    prefixed = (ascii + ["é", up, down, left, right]).map(key => alt(key))

    // Some terminals put the Alt inside an arrow's sequence.
    for key in prefixed + ["\x1b[1;3A", "\x1b[1;3B", "\x1b[1;3C", "\x1b[1;3D"] {
      expect (key, type_and_pause(program, key)) == (key, screen)
    }

    expect program.exit_code() is none and read_file("still.txt") == file
  })
}

test "Ctrl-H erases the last character of a story" with scenarios {
  with_samples(() => {
    workshop = start_command("--edit ford.txt", has_terminal: true)
    type_until(workshop, "w I see two carsaxes{ctrl_h}", "I see two carsaxe_")
  })
}

test "Ctrl-H does what Backspace does, on every screen" with scenarios {
  with_samples(() => {
    screen = each(Screen.all)
    expect type_and_pause(screen.open(), ctrl_h) == type_and_pause(screen.open(), backspace)
  })
}

test "s asks before it replaces a row that was added elsewhere" with scenarios {
  with_samples(() => {
    longer = "{samples.ford}.........\n"
    workshop = start_command("--edit ford.txt", has_terminal: true)
    type_until(workshop, "x", "Workshop")
    write_file("ford.txt", longer)
    asking = type_and_pause(workshop, "ss")
    expect read_file("ford.txt") == longer and asking.contains("Replace the file?")
    type_until(workshop, "nq", "Quit without saving?")
    expect read_file("ford.txt") == longer

    type_until(workshop, "nsy", "Saved.")
    expect read_file("ford.txt") == samples.ford.replace("Hut", "...")
    expect type_and_pause(workshop, "us").contains("Saved.")
      and read_file("ford.txt") == samples.ford
  })
}

test "a new scene's s asks about a file that has appeared, until that's deleted" with scenarios {
  with_samples(() => {
    workshop = start_command("--edit new.txt", has_terminal: true)
    type_until(workshop, "", "Untitled")
    write_file("new.txt", samples.ford)
    type_until(workshop, "s", "Replace the file?")
    expect not type_and_pause(workshop, escape).contains("Replace the file?")
    expect read_file("new.txt") == samples.ford

    remove_file("new.txt")
    type_until(workshop, "s", "Saved.")
    expect read_file("new.txt") == "Untitled\n\n{"..............\n".repeat(7)}@.............\n"
  })
}

test "thirty presses of p cost one search, which the screen announces" with scenarios {
  set_time_limit(120s)  // That's several times what one search takes, and far less than thirty.
  with_samples(() => {
    workshop = start_command("--edit shut_yard.txt", has_terminal: true)
    workshop.type_text("{"p".repeat(30)}{ctrl_c}")
    expect workshop.wait_for_exit(1s) == 130
    expect workshop.terminal_output().count("Searching") == 1
  })
}

fn saved_map(path: Str) -> Text {
  file = read_file(path) else panic("{path} is missing")
  file.lines()[2..].join("\n")
}

test "after any edits p agrees with --check, and searches just if the map differs" with scenarios {
  set_time_limit(120s)
  edits = ["", "x", "u", "u", "@", " hut{enter}", "tI{enter}", "w!{enter}", up, down, down, right]
  with_samples(() => {
    workshop = start_command("--edit ford.txt", has_terminal: true)
    var rng = random.new(each(1, 2)), searched = "", searches = 0, verdicts = Set<Text>()
    for _ in 0..40 {
      _ = type_and_pause(workshop, edits[rng.below(edits.size)] + escape)
      screen = type_and_pause(workshop, "spp")
      if saved_map("ford.txt") != searched { searches += 1 }
      searched = saved_map("ford.txt")
      expect workshop.terminal_output().count("Searching") == searches

      verdict = "{run_command("--check ford.txt").stdout.trim().trim_prefix("ford.txt: ")}"
      expect screen.lower_ascii().contains(verdict)
      verdicts.add(verdict)
      _ = type_and_pause(workshop, escape)
    }

    expect verdicts.size > 1
  })
}

test "with TERM=xterm, no letter in the seven scenes has its background's color" with scenarios {
  with_samples(() => {
    game = start_command("", has_terminal: true)
    for index, scene in BuiltIn.all {
      type_until(game, "{index + 1}", "PLACE   {scene.title}")
      expect invisible_letters(game.terminal_output()) == ""
    }
  })
}
