// Tests the workshop's s, and the questions that s and q ask.
import file_details
import io
import random
import screen_io { ScreenIo }
import system { FakeDisk }
import ./keystrokes { backspace, down, enter, escape, left, right, up }
import ./players { Unwatched, designer_of }
import ./samples { design, ford, no_boat }
import ./scene_files
import ./screens { speech_seen }

with ScreenIo = Unwatched {}, Fs, Disk, FileInfo, FileControl = FakeDisk.new()

// The bytes that another program may leave in the file. Two of them open as the same design.
const other_contents: List<Text> = [ford, "{ford}\n", no_boat, "", "not a scene"]

fn scene_file() -> Text? { Fs.files.get("scene.txt").map(bytes => bytes.utf8_lossy()) }

test "under any keys, only s writes the file, which then opens as the design" {
  keys = [
    up,
    down,
    left,
    right,
    right,
    " elm{enter}{escape}",
    " lamp{enter}{escape}",
    "t, sq{enter}",
    "t{backspace.repeat(12)}{enter}{escape}",
    "w Squish {enter}",
    "wsq{escape}",
    "x",
    "@",
    "u",
    "s",
    "qn",
  ]
  var designer = designer_of(ford), rng = random.new(each(1, 2, 3))
  for _ in 0..300 {
    (key, before) = (keys[rng.below(keys.size)], copy Fs.files)
    if key == "qn" and not designer.shop.has_unsaved_work() { continue }
    expect not designer.press(key).contains("…")
    if key == "s" {
      expect scene_files.load_or_begin("scene.txt").0 == designer.shop.design
    } else {
      expect Fs.files == before
    }
  }
}

test "a new file gets the usual permissions, and an old one keeps its own" {
  var designer = designer_of(ford)
  _ = designer.press("s")
  expect file_details.metadata("scene.txt", follow: true)?.mode == 0o644
  file_details.chmod("scene.txt", 0o600)
  expect speech_seen(designer.press("xs")) == "Saved."
  expect file_details.metadata("scene.txt", follow: true)?.mode == 0o600
}

test "a save that fails says so, and keeps the design and the old file" {
  io.save("scene.txt", ford)
  var designer = designer_of(ford)
  match each("full", "forbidden", "read-only") {
    "full" => Fs.free_bytes = 0
    "forbidden" => Fs.denied = ["scene.txt"]
    else => file_details.chmod("scene.txt", 0o444)
  }

  expect speech_seen(designer.press("xs")).starts_with("I couldn't save: ")
  expect designer.shop.design == design(ford.replace("Hut", "..."))
  expect Fs.files.keys() == ["scene.txt"] and Fs.files["scene.txt"] == ford.bytes
  expect designer.press("q").contains("Quit without saving?")
}

test "whenever the power fails during a save, the file is the old scene or the new one" {
  io.save("scene.txt", ford)
  var designer = designer_of(ford)
  changes = each(0..=12)
  Disk.power_loss_after = changes
  is_saved = speech_seen(designer.press("xs")) == "Saved."
  expect is_saved or changes < 12  // The choices have to reach the end of the save.
  Disk.restart(each(0..10))
  file = io.read_text("scene.txt")
  expect file == ford.replace("Hut", "...") or (file == ford and not is_saved)
}

test "a file that can't be read is left alone, though it could be written" {
  var designer = designer_of(ford)
  io.save("scene.txt", no_boat)
  (first, last) = each(("x", "s"), ("xs", "y"))
  _ = designer.press(first)
  file_details.chmod("scene.txt", 0o200)
  refused = designer.press(last)
  expect scene_file() == no_boat
  expect speech_seen(refused) == "I couldn't save: the file can't be read: access is denied."
  expect designer.press("q").contains("Quit without saving?")
}

test "s doesn't wait to read a pipe that has taken the file's name" {
  var designer = designer_of(ford)
  file_details.make_pipe("scene.txt", 0o600)
  expect speech_seen(designer.press("s")).contains("the file can't be read: it's a pipe")
}

test "whatever others do to the file, s asks just when it would replace what it hasn't seen" {
  io.save("scene.txt", ford)
  var designer = designer_of(ford), rng = random.new(each(1, 2, 3))
  var seen = scene_file(), is_asking = false, replaced = 0
  for _ in 0..300 {
    match rng.below(10) {
      0 => io.remove("scene.txt")
      1 => io.save("scene.txt", seen else "")
      2 | 3 => io.save("scene.txt", other_contents[rng.below(other_contents.size)])
      else => {}
    }

    keys = ["x", "u", "s", "s", "y", "n", escape, enter]
    (key, found) = (keys[rng.below(keys.size)], scene_file())
    is_unseen = found is not none and found != seen
    saves = if is_asking { key == "y" } else { key == "s" and not is_unseen }
    is_asking = if is_asking { not ["y", "n", escape].has(key) } else { key == "s" and is_unseen }

    screen = designer.press(key)
    if saves {
      expect scene_file() == designer.shop.design.file_text() and speech_seen(screen) == "Saved."
      seen = scene_file()
      if is_unseen { replaced += 1 }
    } else {
      expect scene_file() == found
    }

    expect screen.contains("Replace the file?") == is_asking
  }

  expect replaced > 0
}

test "while s is asking, only its answers do anything, and going back loses nothing" {
  var designer = designer_of(ford)
  before = designer.press("x")
  io.save("scene.txt", no_boat)
  asking = designer.press("s")
  expect designer.press("sqYxuptw@ {enter}{down}") == asking and not designer.session.has_quit()
  expect designer.press(each("n", escape)) == before and scene_file() == no_boat
  expect designer.press("q").contains("Quit without saving?")
  _ = designer.press("nu")
  expect designer.shop.design == design(ford)
}

test "a save that's declined doesn't leave the last one's word on the screen" {
  var designer = designer_of(ford)
  expect speech_seen(designer.press("s")) == "Saved."
  io.save("scene.txt", no_boat)
  for key in ["s", "n"] { expect not designer.press(key).contains("Saved.") }
}

test "q asks just while the design differs from the one that was opened or saved" {
  (keys, asks) = each(
    ("{right}{down} elm{escape}", false),
    ("x", true),
    ("xu", false),
    ("xs", false),
    ("xsu", true),
    ("xs{down}xu", false),
  )

  var designer = designer_of(ford)
  screen = designer.press("{keys}q")
  expect screen.contains("Quit without saving?") == asks and designer.session.has_quit() != asks
}

test "while q is asking, only its answers do anything" {
  var designer = designer_of(ford)
  before = designer.press("x")
  _ = designer.press("qqsu {enter}{down}")
  expect designer.press(each("n", escape)) == before and Fs.files.is_empty()
  expect not designer.session.has_quit()
  _ = designer.press("qy")
  expect designer.session.has_quit() and Fs.files.is_empty()
}

test "q asks even if the terminal has become too small for the workshop" {
  var designer = designer_of(ford)
  _ = designer.press("x")
  designer.session.resize((40, 10))
  expect designer.press("q").contains("Quit without saving?")
}
