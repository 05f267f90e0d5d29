// Tests the command line, through the real main.
import server/scenarios { CommandResult, run_command, start_command }
import ./machine { type_until, with_samples }

test "--check prints each file's par" with scenarios {
  with_samples(() => {
    expect run_command("--check ford.txt yard.txt")
      == CommandResult { stdout: "ford.txt: par 3\nyard.txt: par 0\n" }
  })
}

test "--check says why a file has no par, and goes on to the next" with scenarios {
  set_time_limit(120s)
  with_samples(() => {
    result = run_command("--check no_boat.txt shut_yard.txt bad_word.txt bad_start.txt ford.txt")
    expect result.exit_code == 1 and result.stderr == ""
    expect result.stdout.lines() == [
      "no_boat.txt: no way",
      "shut_yard.txt: can't tell",
      "bad_word.txt: line 7: COLT isn't in the word list",
      "bad_start.txt: line 4: the traveler is beside a fire",
      "ford.txt: par 3",
    ]
  })
}

test "--check gives one line to a file that it can't read, whatever its name" with scenarios {
  with_samples(() => {
    result = run_command("--check 'a\nb.txt' folder folder/empty.txt")
    expect result.exit_code == 1
      and result.stdout.lines() == [
        "a\u{fffd}b.txt: can't read it: no such file or folder",
        "folder: can't read it: it's a folder",
        "folder/empty.txt: the file is empty",
      ]
  })
}

test "--check takes any number of files but none" with scenarios {
  with_samples(() => {
    expect run_command("--check {"hot_sand.txt ".repeat(8)}").stdout
      == "hot_sand.txt: par 0\n".repeat(8)
    refused = run_command("--check")
    expect refused.exit_code == 2 and refused.stderr.contains("--check needs a file")
  })
}

test "files are played in the order that they're given, up to seven" with scenarios {
  with_samples(() => {
    game = start_command("ford.txt {"hot_sand.txt ".repeat(5)} yard.txt", has_terminal: true)
    type_until(game, "", "I need something that floats.")
    type_until(game, "7", "PLACE   The Yard")
    game.type_text("q")
    expect game.wait_for_exit(1s) == 0

    refused = run_command("hot_sand.txt ".repeat(8))
    expect refused.exit_code == 2 and refused.stderr.contains("at most 7 files")
  })
}

test "nothing is played if a file has no par" with scenarios {
  with_samples(() => {
    expect run_command("ford.txt no_boat.txt")
      == CommandResult { exit_code: 1, stderr: "no_boat.txt: no way\n" }

    game = start_command("bad_word.txt ford.txt no_boat.txt", has_terminal: true)
    expect game.wait_for_exit(1s) == 1
    expect game.terminal_output().lines()
      == ["bad_word.txt: line 7: COLT isn't in the word list", "no_boat.txt: no way"]
  })
}

test "--edit opens a well-formed file whatever its verdict, or begins a new one" with scenarios {
  with_samples(() => {
    (file, title) =
      each(("no_boat.txt", "The Ford"), ("shut_yard.txt", "The Yard"), ("new.txt", "Untitled"))
    workshop = start_command("--edit {file}", has_terminal: true)
    type_until(workshop, "", title)
    workshop.type_text("q")
    expect workshop.wait_for_exit(1s) == 0
  })
}

test "--edit refuses a bad or unreadable file, and any other argument" with scenarios {
  with_samples(() => {
    expect run_command("--edit bad_word.txt") == CommandResult {
      exit_code: 1,
      stderr: "bad_word.txt: line 7: COLT isn't in the word list\n",
    }

    expect run_command("--edit folder")
      == CommandResult { exit_code: 1, stderr: "folder: can't read it: it's a folder\n" }
    for rest in ["hot_sand.txt", "--check", "--check hot_sand.txt", "--edit hot_sand.txt"] {
      expect run_command("--edit ford.txt {rest}").exit_code == 2
    }
  })
}
