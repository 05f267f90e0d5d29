import file_details
import io
import random
import system { FakeDisk }
import ./designs { Design }
import ./grid { Square }
import ./keystrokes { backspace, ctrl_s, delete, down, enter, escape, left, paste, right, tab, up }
import ./players { Unwatched, designer_of }
import ./samples { design, no_boat, ford, hot_water, shut_yard, hot_sand }
import ./screens {
  board_lines, cells_seen, draft_seen, full_size, help_seen, panel_seen, speech_seen, title_seen,
  traveler_seen,
}

with ScreenIo = Unwatched {}, Fs, Disk, FileInfo, FileControl = FakeDisk.new()

test "a word is typed with suggestions, and laid only once it's listed" {
  var designer = designer_of(Design.untitled().file_text())
  first = designer.press("")
  expect first.contains("Untitled") and first.contains("@ put the traveler here")

  typing = designer.press(" coa")
  expect typing.contains("[C] [O] [A] [_]")
  for line in ["COAL burns", "COAST ground", "COAT slides"] { expect typing.contains(line) }
  expect not typing.contains("CORK")
  expect speech_seen(designer.press(enter)) == "COA isn't in the word list."

  expect designer.press("{backspace.repeat(3)}hUt{enter}").contains("[H]│ U │ T")
  expect designer.shop.design == Design.untitled().with_word("HUT", Square { column: 0, row: 0 })
}

test "suggestions that don't fit are counted, and nothing is cut off" {
  var designer = designer_of(ford)
  letter = Char(u8(each(65..91)))
  screen = designer.press(" {letter}")
  matches = workshop.suggestions("{letter}")
  shown = matches.count(word => screen.contains(" {word.text()} {word.kind().name}"))
  expect shown == matches.size or (shown == 15 and screen.contains("and {matches.size - 15} more"))
  expect matches.is_empty() == screen.contains("No listed word")
  expect not screen.contains("…")
}

test "while a word is typed every letter types, and Esc gives it up" {
  var designer = designer_of(ford)
  before = designer.press("")
  expect designer.press(" {backspace}qx1us@p").contains("Word: QXUSP_")
  expect designer.press(escape) == before and not designer.session.has_quit()
}

test "a refused edit says why, and leaves nothing to undo" {
  var designer = designer_of(ford)
  expect speech_seen(designer.press("{down.repeat(3)} rock{enter}"))
    == "The ROCK would overlap the BAT."
  expect speech_seen(designer.press("{escape}{up.repeat(3)}{right.repeat(7)} elm{enter}"))
    == "The ELM would go over the edge."
  expect speech_seen(designer.press("{escape}x")) == "There's no word here to remove."
  expect speech_seen(designer.press("{down}{left.repeat(7)}@"))
    == "The traveler would overlap the RIVER, and has to start on an empty square."
  expect speech_seen(designer.press("u")) == "There's nothing to undo."
  expect designer.shop.design == design(ford)

  _ = designer.press("q")
  expect designer.session.has_quit()
}

test "the traveler can't be put beside a fire" {
  var designer = designer_of(hot_sand)
  expect speech_seen(designer.press("{down}{right.repeat(3)}@"))
    == "The traveler can't start beside a fire."
}

test "a refused word can be moved to where it fits" {
  var designer = designer_of(ford)
  _ = designer.press(" elm{enter}{right.repeat(3)}{enter}")
  expect designer.shop.design == design(ford.replace("Hut...", "HutElm"))
}

test "the cursor can be seen on any square, and hides no letter, heat or traveler" {
  square = each(design(hot_sand).board.grid.squares())
  var designer = designer_of(hot_sand)
  screen = designer.press("{right.repeat(square.column)}{down.repeat(square.row)}")
  expect screen.count("[") == 1 and screen.count("]") == 1
  expect traveler_seen(screen) == Square { column: 4, row: 1 }
  expect screen.contains("[(I)]")
    or cells_seen(screen, square).upper
      == ['[', Char(["FIRESAND", "OAK^@HUT"][square.row][square.column]), ']']
}

test "water beside a fire looks hot, in the workshop and in play" {
  var designer = designer_of(hot_water)
  for keys in ["", "p"] {
    [_, _, letters, patterns, ..] = board_lines(designer.press(keys)) else panic("there's no board")
    expect letters.contains("▏O   C^  E^  A^  N^") and patterns.contains("~ ~  ~^ ~ ^  ~^ ~ ^")
  }

  aboard = designer.press(right.repeat(5))
  expect traveler_seen(aboard) == Square { column: 5, row: 1 }
  expect speech_seen(designer.press(right)) == "It's too hot to stand beside the burning FIRE."
}

test "q asks just while the design differs from the one that was opened or saved" {
  (keys, asks) = each(
    ("{right}{down} elm{escape}", false),
    ("x", true),
    ("xu", false),
    ("xs", false),
    ("xsu", true),
    ("xs{down}xu", false),
  )

  var designer = designer_of(ford)
  screen = designer.press("{keys}q")
  expect screen.contains("Quit without saving?") == asks and designer.session.has_quit() != asks
}

test "while q is asking, only its answers do anything" {
  var designer = designer_of(ford)
  before = designer.press("x")
  _ = designer.press("qqsu {enter}{down}")
  expect designer.press(each("n", escape)) == before and Fs.files.is_empty()
  expect not designer.session.has_quit()
  _ = designer.press("qy")
  expect designer.session.has_quit() and Fs.files.is_empty()
}

test "q asks even if the terminal has become too small for the workshop" {
  var designer = designer_of(ford)
  _ = designer.press("x")
  designer.session.resize((40, 10))
  expect designer.press("q").contains("Quit without saving?")
}

test "a save that fails says so, and keeps the design and the old file" {
  io.save("scene.txt", ford)
  var designer = designer_of(ford)
  match each("full", "forbidden", "read-only") {
    "full" => Fs.free_bytes = 0
    "forbidden" => Fs.denied = ["scene.txt"]
    else => file_details.chmod("scene.txt", 0o444)
  }

  expect speech_seen(designer.press("xs")).starts_with("I couldn't save: ")
  expect designer.shop.design == design(ford.replace("Hut", "..."))
  expect Fs.files.keys() == ["scene.txt"] and Fs.files["scene.txt"] == ford.bytes
  expect designer.press("q").contains("Quit without saving?")
}

test "whenever the power fails during a save, the file is the old scene or the new one" {
  io.save("scene.txt", ford)
  var designer = designer_of(ford)
  changes = each(0..=12)
  Disk.power_loss_after = changes
  is_saved = speech_seen(designer.press("xs")) == "Saved."
  expect is_saved or changes < 12  // The choices have to reach the end of the save.
  Disk.restart(each(0..10))
  file = io.read_text("scene.txt")
  expect file == ford.replace("Hut", "...") or (file == ford and not is_saved)
}

test "under any keys, only s writes the file, which then opens as the design" {
  keys = [
    up,
    down,
    left,
    right,
    right,
    " elm{enter}{escape}",
    " lamp{enter}{escape}",
    "t, sq{enter}",
    "t{backspace.repeat(12)}{enter}{escape}",
    "w Squish {enter}",
    "wsq{escape}",
    "x",
    "@",
    "u",
    "s",
    "qn",
  ]
  var designer = designer_of(ford), rng = random.new(each(1, 2, 3))
  for _ in 0..300 {
    (key, before) = (keys[rng.below(keys.size)], copy Fs.files)
    if key == "qn" and not designer.shop.has_unsaved_work() { continue }
    expect not designer.press(key).contains("…")
    if key == "s" {
      expect scene_files.load_or_begin("scene.txt").0 == designer.shop.design
    } else {
      expect Fs.files == before
    }
  }
}

// The bytes that another program may leave in the file. Two of them open as the same design.
const other_contents: List<Text> = [ford, "{ford}\n", no_boat, "", "not a scene"]

fn scene_file() -> Text? { Fs.files.get("scene.txt").map(bytes => bytes.utf8_lossy()) }

test "whatever others do to the file, s asks just when it would replace what it hasn't seen" {
  io.save("scene.txt", ford)
  var designer = designer_of(ford), rng = random.new(each(1, 2, 3))
  var seen = scene_file(), is_asking = false, replaced = 0
  for _ in 0..300 {
    match rng.below(10) {
      0 => io.remove("scene.txt")
      1 => io.save("scene.txt", seen else "")
      2 | 3 => io.save("scene.txt", other_contents[rng.below(other_contents.size)])
      else => {}
    }

    keys = ["x", "u", "s", "s", "y", "n", escape, enter]
    (key, found) = (keys[rng.below(keys.size)], scene_file())
    is_unseen = found is not none and found != seen
    saves = if is_asking { key == "y" } else { key == "s" and not is_unseen }
    is_asking = if is_asking { not ["y", "n", escape].has(key) } else { key == "s" and is_unseen }

    screen = designer.press(key)
    if saves {
      expect scene_file() == designer.shop.design.file_text() and speech_seen(screen) == "Saved."
      seen = scene_file()
      if is_unseen { replaced += 1 }
    } else {
      expect scene_file() == found
    }

    expect screen.contains("Replace the file?") == is_asking
  }

  expect replaced > 0
}

test "a file that can't be read is left alone, though it could be written" {
  var designer = designer_of(ford)
  io.save("scene.txt", no_boat)
  (first, last) = each(("x", "s"), ("xs", "y"))
  _ = designer.press(first)
  file_details.chmod("scene.txt", 0o200)
  refused = designer.press(last)
  expect scene_file() == no_boat
  expect speech_seen(refused) == "I couldn't save: the file can't be read: access is denied."
  expect designer.press("q").contains("Quit without saving?")
}

test "while s is asking, only its answers do anything, and going back loses nothing" {
  var designer = designer_of(ford)
  before = designer.press("x")
  io.save("scene.txt", no_boat)
  asking = designer.press("s")
  expect designer.press("sqYxuptw@ {enter}{down}") == asking and not designer.session.has_quit()
  expect designer.press(each("n", escape)) == before and scene_file() == no_boat
  expect designer.press("q").contains("Quit without saving?")
  _ = designer.press("nu")
  expect designer.shop.design == design(ford)
}

test "a save that's declined doesn't leave the last one's word on the screen" {
  var designer = designer_of(ford)
  expect speech_seen(designer.press("s")) == "Saved."
  io.save("scene.txt", no_boat)
  for key in ["s", "n"] { expect not designer.press(key).contains("Saved.") }
}

test "s doesn't wait to read a pipe that has taken the file's name" {
  var designer = designer_of(ford)
  file_details.make_pipe("scene.txt", 0o600)
  expect speech_seen(designer.press("s")).contains("the file can't be read: it's a pipe")
}

test "a new file gets the usual permissions, and an old one keeps its own" {
  var designer = designer_of(ford)
  _ = designer.press("s")
  expect file_details.metadata("scene.txt", follow: true)?.mode == 0o644
  file_details.chmod("scene.txt", 0o600)
  expect speech_seen(designer.press("xs")) == "Saved."
  expect file_details.metadata("scene.txt", follow: true)?.mode == 0o600
}

test "a scene with no way is mended, played, saved, and brought back by undo" {
  var designer = designer_of(no_boat)
  refused = designer.press("p")
  expect speech_seen(refused) == "There's no way to shelter in this scene."
    and refused.contains("Workshop")

  trial = designer.press("{down.repeat(4)}{right.repeat(3)}x coat{enter}p")
  expect trial.contains("Moves 0  Par 3") and trial.contains("Esc back to the design")
  expect designer.press(" oo  ").contains("B │ O │ A │ T")

  back = designer.press(escape)
  expect back.contains("B │ A │ T") and back.contains("[C]│ O │ A │ T")
  expect speech_seen(back) == "This scene is par 3." and Fs.files.is_empty()
  _ = designer.press("s")
  expect io.read_text("scene.txt") == ford

  expect designer.press("uu").contains("[R]│ O │ C │ K")
  expect designer.press("q").contains("Quit without saving?")
}

test "p stays in the workshop if it can't tell" {
  set_time_limit(120s)
  var designer = designer_of(shut_yard)
  for keys in ["p", "p".repeat(29), "{down}p", "t II{enter}p"] {
    expect speech_seen(designer.press(keys)).starts_with("I can't tell")
      and designer.shop.trial is none
  }
}

test "p's verdict outlasts a new title, and follows a removal and its undo" {
  var designer = designer_of(ford)
  expect designer.press("p oo  ").contains("Moves 1  Par 3")
  retitled = designer.press("{escape}t II{enter}p")
  expect retitled.contains("PLACE   The Ford II") and retitled.contains("Moves 0  Par 3")
  expect speech_seen(designer.press("{escape}xp")) == "There's no way to shelter in this scene."
  expect designer.press("up").contains("Par 3")
}

test "in a trial, Esc first does what it does in the game" {
  (keys, presses) =
    each(("", 1), ("?", 2), (" ", 2), (" oo ", 3), (" oo  {right}{right}{up.repeat(4)}", 1))
  var designer = designer_of(ford)
  expect not designer.press("p{keys}").contains("…")
  expect not designer.press(escape.repeat(presses - 1)).contains("Workshop")
  expect designer.press(escape).contains("Workshop")
}

test "q asks about unsaved work during a trial too, and n goes on with the trial" {
  var designer = designer_of(ford)
  before = designer.press("{down}{down}@p{each("", "?", " oo ")}")
  expect designer.press("q").contains("Quit without saving?") and not designer.session.has_quit()
  expect designer.press(each("n", escape)) == before
}

test "no keys in a trial touch the design, its undo or its file" {
  keys = [up, down, left, right, " ", " ", "hh", "hh   ", "u", "r", "1", "s", "x", "@", "p", enter]
  var designer = designer_of(ford), rng = random.new(each(1, 2, 3))
  _ = designer.press("{down}{down}@p")
  edited = copy designer.shop.design
  for _ in 0..150 { _ = designer.press(keys[rng.below(keys.size)]) }
  expect designer.press(escape.repeat(3)).contains("Workshop")
  expect designer.shop.design == edited and Fs.files.is_empty()
  _ = designer.press("u")
  expect designer.shop.design == design(ford)
}

test "t and w are on the screen with the other keys" {
  var designer = designer_of(ford)
  expect help_seen(designer.press(""))[1]
    == "t edit title  w edit story  u undo  p check and play  s save  q quit"
}

test "Esc, and Enter on text that hasn't changed, aren't edits" {
  var designer = designer_of(ford)
  before = designer.press("")
  expect draft_seen(designer.press("t II")) == "The Ford II_"
  expect designer.press(escape) == before and title_seen(before) == "The Ford"
  expect designer.press("w{each(down, right, "{backspace}.")}{enter}") == before
  expect designer.shop.cursor == Square { column: 0, row: 0 }
  expect speech_seen(designer.press("u")) == "There's nothing to undo."
  _ = designer.press("q")
  expect designer.session.has_quit()
}

test "u takes back a story, a removal and a title in turn" {
  var designer = designer_of(ford)
  expect title_seen(designer.press("t II{enter}")) == "The Ford II"
  expect speech_seen(designer.press("xw{backspace}!{enter}")) == "I need something that floats!"

  first = designer.press("u")
  expect speech_seen(first) == "I need something that floats." and not first.contains("[H]")
  second = designer.press("u")
  expect second.contains("[H]│ U │ T") and title_seen(second) == "The Ford II"
  expect title_seen(designer.press("u")) == "The Ford"
  _ = designer.press("q")
  expect designer.session.has_quit()
}

test "p plays with the new title and story, and there t and w do nothing" {
  io.save("scene.txt", ford)
  var designer = designer_of(ford)
  (keys, story) = each(
    ("", "I need something that floats."),
    ("w Now!{enter}", "I need something that floats. Now!"),
  )
  trial = designer.press("t II{enter}{keys}p")
  expect trial.contains("PLACE   The Ford II") and trial.contains("1 The Ford II")
  expect trial.contains("Par 3") and speech_seen(trial) == story
  expect designer.press("t") == trial and designer.press("w") == trial
  expect designer.press("{escape}q").contains("Quit without saving?")
  _ = designer.press("y")
  expect designer.session.has_quit() and io.read_text("scene.txt") == ford
}

test "t and w are just letters in a word for the board" {
  var designer = designer_of(Design.untitled().file_text())
  screen = designer.press(" tower{enter}")
  expect title_seen(screen) == "Untitled" and speech_seen(screen) == ""
  expect designer.shop.design == Design.untitled().with_word("TOWER", Square { column: 0, row: 0 })
}

test "every printable character goes in as it's typed, and does nothing else" {
  var designer = designer_of(ford)
  (key, text) = each(("t", "The Ford"), ("w", "I need something that floats."))
  _ = designer.press(key)
  for code in 32..127 {
    character = Char(u8(code))
    expect draft_seen(designer.press("{character}")) == "{text}{character}_"
    expect draft_seen(designer.press(backspace)) == "{text}_"
  }

  expect designer.shop.design == design(ford) and Fs.files.is_empty()
  expect not designer.session.has_quit()
}

test "the arrows, Tab, Delete and Ctrl with a letter do nothing to a draft" {
  var designer = designer_of(ford)
  before = designer.press("{down}{right}{each("t", "w")}")
  for key in [up, down, left, right, tab, delete, ctrl_s] { expect designer.press(key) == before }
}

test "the whole story is seen as it grows, spaces and all, until it's full" {
  var designer = designer_of("T\n\n@")
  story = each(" ", "x", "a few words, ", "{"x".repeat(40)}   ").repeat(200)[..200]
  _ = designer.press("w")
  for size in 1..=200 {
    expect draft_seen(designer.press(story[size - 1..size])) == "{story[..size]}_"
  }

  full = designer.press("q")
  expect draft_seen(full) == "{story}_" and not full.contains("…")
  expect panel_seen(full)
    == "Writing the story 200 of 200 characters A story can't have more than 200 characters."
  _ = designer.press("{enter}s")
  expect io.read_text("scene.txt") == "T\n{story}\n@\n"
}

test "what a title can't have is refused beside the board, and the writing goes on" {
  (keys, text, reason) = each(
    ("é", "T", "A title can only have printable ASCII characters."),
    ("s".repeat(20), "T{"s".repeat(16)}", "A title can't have more than 17 characters."),
    ("{backspace}{backspace}{enter}", "", "A title can't be empty."),
  )

  var designer = designer_of("T\n\n@")
  refused = designer.press("t{keys}")
  expect draft_seen(refused) == "{text}_" and title_seen(refused) == "T"
  expect panel_seen(refused) == "Writing the title {text.size} of 17 characters {reason}"
  expect not panel_seen(designer.press("{backspace}A")).contains("A title")
  expect title_seen(designer.press(enter)).ends_with("A")
}

test "a paste goes in whole or not at all" {
  (pasted, title) =
    each((" Squad", "The Ford Squad"), (" of the Squad", "The Ford"), ("\rxsq", "The Ford"))
  var designer = designer_of(ford)
  expect draft_seen(designer.press("t{paste(pasted)}")) == "{title}_"
  expect designer.shop.design == design(ford) and Fs.files.is_empty()
}

test "q asks before it loses a draft, if the terminal has become too small to show it" {
  var designer = designer_of(ford)
  before = designer.press("t II")
  designer.session.resize((40, 10))
  expect designer.press("q").contains("Quit without saving?")
  designer.session.resize(full_size)
  expect designer.press("n") == before
}
