// Tests when the workshop's p searches, and what it finds, through the real main.
import random
import server/scenarios { read_file, run_command, start_command }
import ./keystrokes { ctrl_c, down, enter, escape, right, up }
import ./machine { type_and_pause, with_samples }

fn saved_map(path: Str) -> Text {
  file = read_file(path) else panic("{path} is missing")
  file.lines()[2..].join("\n")
}

test "thirty presses of p cost one search, which the screen announces" with scenarios {
  set_time_limit(120s)  // That's several times what one search takes, and far less than thirty.
  with_samples(() => {
    workshop = start_command("--edit shut_yard.txt", has_terminal: true)
    workshop.type_text("{"p".repeat(30)}{ctrl_c}")
    expect workshop.wait_for_exit(1s) == 130
    expect workshop.terminal_output().count("Searching") == 1
  })
}

test "after any edits p agrees with --check, and searches just if the map differs" with scenarios {
  set_time_limit(120s)
  edits = ["", "x", "u", "u", "@", " hut{enter}", "tI{enter}", "w!{enter}", up, down, down, right]
  with_samples(() => {
    workshop = start_command("--edit ford.txt", has_terminal: true)
    var rng = random.new(each(1, 2)), searched = "", searches = 0, verdicts = Set<Text>()
    for _ in 0..40 {
      _ = type_and_pause(workshop, edits[rng.below(edits.size)] + escape)
      screen = type_and_pause(workshop, "spp")
      if saved_map("ford.txt") != searched { searches += 1 }
      searched = saved_map("ford.txt")
      expect workshop.terminal_output().count("Searching") == searches

      verdict = "{run_command("--check ford.txt").stdout.trim().trim_prefix("ford.txt: ")}"
      expect screen.lower_ascii().contains(verdict)
      verdicts.add(verdict)
      _ = type_and_pause(workshop, escape)
    }

    expect verdicts.size > 1
  })
}
