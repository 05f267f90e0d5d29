import ./designs { Design }
import ./grid { Square }
import ./players { cells_of, down, escape, left, right, speech, traveler_seen, up }
import ./samples { design, ford, warm }

const enter = "\r"
const backspace = "\x7f"

data Designer { shop: Workshop, session: ui.Session = ui.Session.new((80, 24)) }

fn designer_of(file: Str) -> Designer { Designer { shop: Workshop.new(design(file)) } }

// Returns the text on the screen after these keys are typed.
fn Designer.press(edit self, keys: Str) -> Text {
  @session.send_keys(keys, uses_alt: false)
  @session.render((edit provider) => with ui.View = edit provider { show(edit @shop) }).text()
}

test "a word is typed with suggestions, and laid only once it's listed" {
  var designer = Designer { shop: Workshop.new(Design.untitled()) }
  first = designer.press("")
  expect first.contains("Untitled") and first.contains("@ put the traveler here")

  typing = designer.press(" coa")
  expect typing.contains("[C] [O] [A] [_]")
  for line in ["COAL burns", "COAST ground", "COAT slides"] { expect typing.contains(line) }
  expect not typing.contains("CORK")
  expect speech(designer.press(enter)) == "COA isn't in the word list."

  expect designer.press("{backspace.repeat(3)}hUt{enter}").contains("[H]│ U │ T")
  expect designer.shop.design == Design.untitled().with_word("HUT", Square { column: 0, row: 0 })
}

test "suggestions that don't fit are counted, and nothing is cut off" {
  var designer = designer_of(ford)
  letter = Char(u8(each(65..91)))
  screen = designer.press(" {letter}")
  matches = workshop.suggestions("{letter}")
  shown = matches.count(word => screen.contains(" {word.text()} {word.kind().name}"))
  expect shown == matches.size or (shown == 15 and screen.contains("and {matches.size - 15} more"))
  expect matches.is_empty() == screen.contains("No listed word")
  expect not screen.contains("…")
}

test "while a word is typed every letter types, and Esc gives it up" {
  var designer = designer_of(ford)
  before = designer.press("")
  expect designer.press(" {backspace}qx1us@p").contains("Word: QXUSP_")
  expect designer.press(escape) == before and not designer.session.has_quit()
}

test "a refused edit says why, and leaves nothing to undo" {
  var designer = designer_of(ford)
  expect speech(designer.press("{down.repeat(3)} rock{enter}")) == "The ROCK would overlap the BAT."
  expect speech(designer.press("{escape}{up.repeat(3)}{right.repeat(7)} elm{enter}"))
    == "The ELM would go over the edge."
  expect speech(designer.press("{escape}x")) == "There's no word here to remove."
  expect speech(designer.press("{down}{left.repeat(7)}@"))
    == "The traveler would overlap the RIVER, and has to start on an empty square."
  expect speech(designer.press("u")) == "There's nothing to undo."
  expect designer.shop.design == design(ford)

  _ = designer.press("q")
  expect designer.session.has_quit()
}

test "the traveler can't be put beside a fire" {
  var designer = designer_of(warm)
  expect speech(designer.press("{down}{right.repeat(3)}@"))
    == "The traveler can't start beside a fire."
}

test "a refused word can be moved to where it fits" {
  var designer = designer_of(ford)
  _ = designer.press(" elm{enter}{right.repeat(3)}{enter}")
  expect designer.shop.design == design(ford.replace("Hut...", "HutElm"))
}

test "the cursor can be seen on any square, and hides no letter, heat or traveler" {
  square = each(design(warm).board.grid.squares())
  var designer = designer_of(warm)
  screen = designer.press("{right.repeat(square.column)}{down.repeat(square.row)}")
  expect screen.count("[") == 1 and screen.count("]") == 1
  expect traveler_seen(screen.lines()[2..6]) == Square { column: 4, row: 1 }
  expect screen.contains("[(I)]")
    or cells_of(screen, square).0
      == ['[', Char(["FIRESAND", "OAK^@HUT"][square.row][square.column]), ']']
}
