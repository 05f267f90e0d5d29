// Runs the real main for tests, on a simulated machine that has a disk and a terminal.
import server/scenarios { HostProcess, becomes_true, wait }
import ./main
import ./samples
import ./screens { frame_of }

// Runs a test's commands on a simulated machine that has the sample files.
pub fn with_samples(commands: fn()) {
  scenarios.run(
    main.main,
    autostart: false,
    files: [
      ("ford.txt", samples.ford),
      ("yard.txt", samples.yard),
      ("hot_sand.txt", samples.hot_sand),
      ("no_boat.txt", samples.no_boat),
      ("bad_word.txt", samples.bad_word),
      ("shut_yard.txt", samples.shut_yard),
      ("bad_start.txt", samples.bad_start),
      ("still.txt", samples.still),
      ("folder/empty.txt", ""),
    ],
    commands,
  )
}

pub fn screen_of(program: HostProcess) -> Text { frame_of(program.terminal_output()).text() }

// Types the keys, and waits for the screen to show the text.
pub fn type_until(program: HostProcess, keys: Str, expected: Str) {
  program.type_text(keys)
  expect becomes_true(1s, () => screen_of(program).contains(expected))
}

// Types the keys, and returns the screen after a pause that's long enough to part an Esc from the
// next key.
pub fn type_and_pause(program: HostProcess, keys: Str) -> Text {
  program.type_text(keys)
  wait(100ms)
  screen_of(program)
}
