// one-letter
//
// Runs the game or the workshop on the terminal until the player quits, or checks scene files.
import cli
import file_changes { Snapshot }
import io
import printf
import screen_io { ScreenIo }
import terminal
import extra/term_ui as ui
import ./app { App }
import ./built_in
import ./keyboard { Keyboard }
import ./scene_files { SceneFile }
import ./scenes { Scene }
import ./view
import ./workshop { Workshop }
import ./workshop_view

// One Letter Out of Place: a puzzle in which everything is made of its own name.
data Options {
  files: List<cli.File>,  // scene files, to play in place of the game's own
  check: Bool,            // print each file's par, or why it has none
  workshop: cli.File?,    // design a scene in this file, which may be new
}
  where not check or files.size > 0, "--check needs a file",
    check or files.size <= max_scenes, "it can play at most 7 files",
    workshop is none or files.is_empty(), "--edit takes one file"

// The list beside the board has room for this many.
const max_scenes = 7

Options is cli.Cli { files as "FILE", workshop as "--edit FILE" }

// Only a save changes a file, and only the workshop's keys can ask for one.
claim never uses files except [files.read, SceneFile.save, SceneFile.replace]
claim never uses SceneFile.save except [workshop_view.designing_keys]
claim never uses SceneFile.replace except [workshop_view.replacing_keys]

// A save has no way to write but the one that its claims are about.
claim never uses files except [files.read, Snapshot.replace_if_unchanged]
claim never uses Snapshot.replace_if_unchanged except [SceneFile.write_over]

// How long the program has to finish after a signal such as SIGTERM.
const time_to_stop = 5s

// No key uses Alt, but it has to be recognized, or it would act as Esc and then the key.
const screen_options = ui.Options { uses_mouse: false, uses_alt: true }

// Takes over the terminal, runs the view until it ends, and then puts the terminal back. Returns
// the exit code.
fn run_on_screen<S: Copy + Owned>(
  take state: S,
  show: concurrent fn(edit S, edit ui.ViewProvider, terminal.Screen),
) -> u8 {
  (ending, received) = terminal.full_screen(time_to_stop, screen => with ScreenIo = screen.io() {
    with ScreenIo = Keyboard {} {
      ui.run(
        edit state,
        screen_options,
        (edit current, edit provider) => show(edit current, edit provider, screen),
      )
    }
  }) catch e {
    return io.report(1, "one-letter: can't use the terminal: {e}")
  }

  // If a signal stopped the program, it exits by that signal once main has returned.
  if received is some(signal) { Signals.exit_with_signal(signal) }
  match ending {
    :quit => 0
    :interrupted => 130  // as a shell reports Ctrl-C
  }
}

pub fn main() -> u8 {
  options = cli.read<Options>("one-letter", reject_repeats: true) catch e { return cli.report(e) }
  if options.workshop is some(file) { return open_workshop(file) }
  if options.check { check(options.files) } else { play(options.files) }
}

// A file's name may come from whoever shared it, so it isn't let loose on the terminal.
fn line_about(file: cli.File, text: Str) -> Text {
  "{printf.replace_control_chars(file.text())}: {text}"
}

fn check(files: [cli.File]) -> u8 {
  var exit_code: u8 = 0
  for file in files {
    verdict = "par {scene_files.load_scene(file.path()).fewest_moves}" catch complaint {
      exit_code = 1
      complaint.text
    }

    Console.print(line_about(file, verdict))
  }

  exit_code
}

fn play(files: [cli.File]) -> u8 {
  claim never uses files except [scene_files.load_scene]
  claim if files.is_empty() { scene_files.load_scene never called }

  var loaded = List<Scene>()
  for file in files {
    loaded.push(scene_files.load_scene(file.path()) catch complaint {
      io.print_error(line_about(file, complaint.text))
      continue
    })
  }

  if loaded.size < files.size { return 1 }
  initial = App.new(if files.is_empty() { built_in.all_scenes() } else { loaded })
  run_on_screen(initial, (edit app, edit provider, _) => with ui.View = edit provider {
    view.show(edit app)
  })
}

// A workshop, and the file that it saves to.
type Editor { shop: Workshop, file: SceneFile }

fn open_workshop(file: cli.File) -> u8 {
  (design, opened) = scene_files.load_or_begin(file.path()) catch complaint {
    io.print_error(line_about(file, complaint.text))
    return 1
  }

  initial = Editor { shop: Workshop.new(design), file: opened }
  run_on_screen(initial, (edit editor, edit provider, screen) => with ui.View = edit provider {
    with ScreenIo = screen.io() { workshop_view.show(edit editor.shop, edit editor.file) }
  })
}
