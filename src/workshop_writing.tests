// Tests the workshop's t and w, which write the title and the story.
import io
import screen_io { ScreenIo }
import system { FakeDisk }
import ./designs { Design }
import ./grid { Square }
import ./keystrokes { backspace, ctrl_s, delete, down, enter, escape, left, paste, right, tab, up }
import ./players { Unwatched, designer_of }
import ./samples { design, ford }
import ./screens { draft_seen, full_size, help_seen, panel_seen, speech_seen, title_seen }

with ScreenIo = Unwatched {}, Fs, Disk, FileInfo, FileControl = FakeDisk.new()

test "t and w are on the screen with the other keys" {
  var designer = designer_of(ford)
  expect help_seen(designer.press(""))[1]
    == "t edit title  w edit story  u undo  p check and play  s save  q quit"
}

test "t and w are just letters in a word for the board" {
  var designer = designer_of(Design.untitled().file_text())
  screen = designer.press(" tower{enter}")
  expect title_seen(screen) == "Untitled" and speech_seen(screen) == ""
  expect designer.shop.design == Design.untitled().with_word("TOWER", Square { column: 0, row: 0 })
}

test "every printable character goes in as it's typed, and does nothing else" {
  var designer = designer_of(ford)
  (key, text) = each(("t", "The Ford"), ("w", "I need something that floats."))
  _ = designer.press(key)
  for code in 32..127 {
    character = Char(u8(code))
    expect draft_seen(designer.press("{character}")) == "{text}{character}_"
    expect draft_seen(designer.press(backspace)) == "{text}_"
  }

  expect designer.shop.design == design(ford) and Fs.files.is_empty()
  expect not designer.session.has_quit()
}

test "the arrows, Tab, Delete and Ctrl with a letter do nothing to a draft" {
  var designer = designer_of(ford)
  before = designer.press("{down}{right}{each("t", "w")}")
  for key in [up, down, left, right, tab, delete, ctrl_s] { expect designer.press(key) == before }
}

test "the whole story is seen as it grows, spaces and all, until it's full" {
  var designer = designer_of("T\n\n@")
  story = each(" ", "x", "a few words, ", "{"x".repeat(40)}   ").repeat(200)[..200]
  _ = designer.press("w")
  for size in 1..=200 {
    expect draft_seen(designer.press(story[size - 1..size])) == "{story[..size]}_"
  }

  full = designer.press("q")
  expect draft_seen(full) == "{story}_" and not full.contains("…")
  expect panel_seen(full)
    == "Writing the story 200 of 200 characters A story can't have more than 200 characters."
  _ = designer.press("{enter}s")
  expect io.read_text("scene.txt") == "T\n{story}\n@\n"
}

test "what a title can't have is refused beside the board, and the writing goes on" {
  (keys, text, reason) = each(
    ("é", "T", "A title can only have printable ASCII characters."),
    ("s".repeat(20), "T{"s".repeat(16)}", "A title can't have more than 17 characters."),
    ("{backspace}{backspace}{enter}", "", "A title can't be empty."),
  )

  var designer = designer_of("T\n\n@")
  refused = designer.press("t{keys}")
  expect draft_seen(refused) == "{text}_" and title_seen(refused) == "T"
  expect panel_seen(refused) == "Writing the title {text.size} of 17 characters {reason}"
  expect not panel_seen(designer.press("{backspace}A")).contains("A title")
  expect title_seen(designer.press(enter)).ends_with("A")
}

test "a paste goes in whole or not at all" {
  (pasted, title) =
    each((" Squad", "The Ford Squad"), (" of the Squad", "The Ford"), ("\rxsq", "The Ford"))
  var designer = designer_of(ford)
  expect draft_seen(designer.press("t{paste(pasted)}")) == "{title}_"
  expect designer.shop.design == design(ford) and Fs.files.is_empty()
}

test "Esc, and Enter on text that hasn't changed, aren't edits" {
  var designer = designer_of(ford)
  before = designer.press("")
  expect draft_seen(designer.press("t II")) == "The Ford II_"
  expect designer.press(escape) == before and title_seen(before) == "The Ford"
  expect designer.press("w{each(down, right, "{backspace}.")}{enter}") == before
  expect designer.shop.cursor == Square { column: 0, row: 0 }
  expect speech_seen(designer.press("u")) == "There's nothing to undo."
  _ = designer.press("q")
  expect designer.session.has_quit()
}

test "u takes back a story, a removal and a title in turn" {
  var designer = designer_of(ford)
  expect title_seen(designer.press("t II{enter}")) == "The Ford II"
  expect speech_seen(designer.press("xw{backspace}!{enter}")) == "I need something that floats!"

  first = designer.press("u")
  expect speech_seen(first) == "I need something that floats." and not first.contains("[H]")
  second = designer.press("u")
  expect second.contains("[H]│ U │ T") and title_seen(second) == "The Ford II"
  expect title_seen(designer.press("u")) == "The Ford"
  _ = designer.press("q")
  expect designer.session.has_quit()
}

test "q asks before it loses a draft, if the terminal has become too small to show it" {
  var designer = designer_of(ford)
  before = designer.press("t II")
  designer.session.resize((40, 10))
  expect designer.press("q").contains("Quit without saving?")
  designer.session.resize(full_size)
  expect designer.press("n") == before
}
