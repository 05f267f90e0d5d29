// Tests the files that the workshop saves, through the real main.
import server/scenarios {
  CommandResult, read_file, remove_file, run_command, start_command, write_file,
}
import ./keystrokes { backspace, enter, escape }
import ./machine { screen_of, type_and_pause, type_until, with_samples }
import ./samples

test "a new scene is designed, saved and checked" with scenarios {
  with_samples(() => {
    workshop = start_command("--edit new.txt", has_terminal: true)
    type_until(workshop, " hut{enter}", "[H]")
    expect read_file("new.txt") is none
    workshop.type_text("sq")
    expect workshop.wait_for_exit(1s) == 0
    expect read_file("new.txt")
      == "Untitled\n\nHut...........\n{"..............\n".repeat(6)}@.............\n"
    expect run_command("--check new.txt") == CommandResult { stdout: "new.txt: par 0\n" }
  })
}

test "a new scene is given a title and a story, saved and played" with scenarios {
  with_samples(() => {
    story = "I just want a quiet, dry spot by 6."
    workshop = start_command("--edit new.txt", has_terminal: true)
    type_until(workshop, " hut{enter}t", "Untitled_")
    type_until(workshop, "{backspace.repeat(8)}Squatter's Hut{enter}", "PLACE   Squatter's Hut")
    type_until(workshop, "w{story}{enter}", "{story}\n")
    expect read_file("new.txt") is none
    workshop.type_text("sq")
    expect workshop.wait_for_exit(1s) == 0
    expect read_file("new.txt")
      == "Squatter's Hut\n{story}\nHut...........\n{"..............\n".repeat(6)}@.............\n"

    game = start_command("new.txt", has_terminal: true)
    for text in ["PLACE   Squatter's Hut", "1 Squatter's Hut", story, "Par 0"] {
      type_until(game, "", text)
    }

    game.type_text("q")
    expect game.wait_for_exit(1s) == 0
  })
}

test "a story that's erased is saved as an empty line" with scenarios {
  with_samples(() => {
    workshop = start_command("--edit ford.txt", has_terminal: true)
    type_until(workshop, "w{backspace.repeat(29)}{enter}s", "Saved.")
    workshop.type_text("q")
    expect workshop.wait_for_exit(1s) == 0
    expect read_file("ford.txt") == samples.ford.replace("I need something that floats.", "")
    expect run_command("--check ford.txt") == CommandResult { stdout: "ford.txt: par 3\n" }
  })
}

test "a scene can't be saved in a folder that's missing" with scenarios {
  with_samples(() => {
    workshop = start_command("--edit missing/new.txt", has_terminal: true)
    type_until(workshop, " hut{enter}s", "I couldn't save: no such file or folder.")
    expect screen_of(workshop).contains("[H]│ U │ T")
    type_until(workshop, "q", "Quit without saving?")
    workshop.type_text("y")
    expect workshop.wait_for_exit(1s) == 0 and read_file("missing/new.txt") is none
  })
}

test "s asks before it replaces a row that was added elsewhere" with scenarios {
  with_samples(() => {
    longer = "{samples.ford}.........\n"
    workshop = start_command("--edit ford.txt", has_terminal: true)
    type_until(workshop, "x", "Workshop")
    write_file("ford.txt", longer)
    asking = type_and_pause(workshop, "ss")
    expect read_file("ford.txt") == longer and asking.contains("Replace the file?")
    type_until(workshop, "nq", "Quit without saving?")
    expect read_file("ford.txt") == longer

    type_until(workshop, "nsy", "Saved.")
    expect read_file("ford.txt") == samples.ford.replace("Hut", "...")
    expect type_and_pause(workshop, "us").contains("Saved.")
      and read_file("ford.txt") == samples.ford
  })
}

test "s writes Unix line ends, and asks if the Windows ones are put back" with scenarios {
  with_samples(() => {
    windows = "{samples.ford}\n\n".replace("\n", "\r\n")
    write_file("ford.txt", windows)
    workshop = start_command("--edit ford.txt", has_terminal: true)
    type_until(workshop, "s", "Saved.")
    expect read_file("ford.txt") == samples.ford

    write_file("ford.txt", windows)
    type_until(workshop, "s", "Replace the file?")
    workshop.type_text("nq")
    expect workshop.wait_for_exit(1s) == 0 and read_file("ford.txt") == windows
  })
}

test "a new scene's s asks about a file that has appeared, until that's deleted" with scenarios {
  with_samples(() => {
    workshop = start_command("--edit new.txt", has_terminal: true)
    type_until(workshop, "", "Untitled")
    write_file("new.txt", samples.ford)
    type_until(workshop, "s", "Replace the file?")
    expect not type_and_pause(workshop, escape).contains("Replace the file?")
    expect read_file("new.txt") == samples.ford

    remove_file("new.txt")
    type_until(workshop, "s", "Saved.")
    expect read_file("new.txt") == "Untitled\n\n{"..............\n".repeat(7)}@.............\n"
  })
}
