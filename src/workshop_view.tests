// Tests the workshop's cursor, and its edits to the map. Saving, trials and writing each have a
// file of their own.
import io
import system { FakeDisk }
import ./designs { Design }
import ./grid { Square }
import ./keystrokes { backspace, down, enter, escape, left, right, up }
import ./players { Unwatched, designer_of }
import ./samples { design, ford, hot_sand, hot_water }
import ./screens { board_lines, cells_seen, full_size, speech_seen, traveler_seen }

with ScreenIo = Unwatched {}, Fs, Disk, FileInfo, FileControl = FakeDisk.new()

test "a word is typed with suggestions, and laid only once it's listed" {
  var designer = designer_of(Design.untitled().file_text())
  first = designer.press("")
  expect first.contains("Untitled") and first.contains("@ put the traveler here")

  typing = designer.press(" coa")
  expect typing.contains("[C] [O] [A] [_]")
  for line in ["COAL burns", "COAST ground", "COAT slides"] { expect typing.contains(line) }
  expect not typing.contains("CORK")
  expect speech_seen(designer.press(enter)) == "COA isn't in the word list."

  expect designer.press("{backspace.repeat(3)}hUt{enter}").contains("[H]│ U │ T")
  expect designer.shop.design == Design.untitled().with_word("HUT", Square { column: 0, row: 0 })
}

test "suggestions that don't fit are counted, and nothing is cut off" {
  var designer = designer_of(ford)
  letter = Char(u8(each(65..91)))
  screen = designer.press(" {letter}")
  matches = workshop.suggestions("{letter}")
  shown = matches.count(word => screen.contains(" {word.text()} {word.kind().name}"))
  expect shown == matches.size or (shown == 15 and screen.contains("and {matches.size - 15} more"))
  expect matches.is_empty() == screen.contains("No listed word")
  expect not screen.contains("…")
}

test "while a word is typed every letter types, and Esc gives it up" {
  var designer = designer_of(ford)
  before = designer.press("")
  expect designer.press(" {backspace}qx1us@p").contains("Word: QXUSP_")
  expect designer.press(escape) == before and not designer.session.has_quit()
}

test "a terminal that's too small takes only q, and a word being typed isn't unsaved work" {
  io.save("scene.txt", ford)
  var designer = designer_of(ford)
  refused = designer.press(" {enter}")
  expect speech_seen(refused) == "Type a word first." and refused.contains("Word: _")
  _ = designer.press("elm")

  designer.session.resize((60, 10))
  for key in ["", "x", escape] {
    expect designer.press(key).trim() == "Make the terminal at least 80 by 24, or press q to quit."
  }

  designer.session.resize(full_size)
  expect designer.press("").contains("Word: ELM_")
  designer.session.resize((60, 10))
  _ = designer.press("q")
  expect designer.session.has_quit() and io.read_text("scene.txt") == ford
}

test "a word that's being typed outlasts q's question" {
  io.save("scene.txt", ford)
  var designer = designer_of(ford)
  _ = designer.press("x elm")
  designer.session.resize((60, 10))
  expect designer.press("q").contains("Quit without saving?")
  designer.session.resize(full_size)
  expect designer.press("").contains("Quit without saving?")

  expect designer.press("n").contains("Word: ELM_")
  _ = designer.press("{enter}s")
  expect io.read_text("scene.txt") == ford.replace("Hut", "Elm")
}

test "a refused edit says why, and leaves nothing to undo" {
  var designer = designer_of(ford)
  expect speech_seen(designer.press("{down.repeat(3)} rock{enter}"))
    == "The ROCK would overlap the BAT."
  expect speech_seen(designer.press("{escape}{up.repeat(3)}{right.repeat(7)} elm{enter}"))
    == "The ELM would go over the edge."
  expect speech_seen(designer.press("{escape}x")) == "There's no word here to remove."
  expect speech_seen(designer.press("{down}{left.repeat(7)}@"))
    == "The traveler would overlap the RIVER, and has to start on an empty square."
  expect speech_seen(designer.press("u")) == "There's nothing to undo."
  expect designer.shop.design == design(ford)

  _ = designer.press("q")
  expect designer.session.has_quit()
}

test "the traveler can't be put beside a fire" {
  var designer = designer_of(hot_sand)
  expect speech_seen(designer.press("{down}{right.repeat(3)}@"))
    == "The traveler can't start beside a fire."
}

test "a refused word can be moved to where it fits" {
  var designer = designer_of(ford)
  _ = designer.press(" elm{enter}{right.repeat(3)}{enter}")
  expect designer.shop.design == design(ford.replace("Hut...", "HutElm"))
}

test "the cursor can be seen on any square, and hides no letter, heat or traveler" {
  square = each(design(hot_sand).board.grid.squares())
  var designer = designer_of(hot_sand)
  screen = designer.press("{right.repeat(square.column)}{down.repeat(square.row)}")
  expect screen.count("[") == 1 and screen.count("]") == 1
  expect traveler_seen(screen) == Square { column: 4, row: 1 }
  expect screen.contains("[(I)]")
    or cells_seen(screen, square).upper
      == ['[', Char(["FIRESAND", "OAK^@HUT"][square.row][square.column]), ']']
}

test "water beside a fire looks hot, in the workshop and in play" {
  var designer = designer_of(hot_water)
  for keys in ["", "p"] {
    [_, _, letters, patterns, ..] = board_lines(designer.press(keys)) else panic("there's no board")
    expect letters.contains("▏O   C^  E^  A^  N^") and patterns.contains("~ ~  ~^ ~ ^  ~^ ~ ^")
  }

  aboard = designer.press(right.repeat(5))
  expect traveler_seen(aboard) == Square { column: 5, row: 1 }
  expect speech_seen(designer.press(right)) == "It's too hot to stand beside the burning FIRE."
}
