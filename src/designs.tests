import random
import ./helpers { word }
import ./samples { design, ford, hot_sand, no_boat }

fn at(column: Int, row: Int) -> Square { Square { column, row } }

// Types over a file's map as an author would, or returns none if that would cover something or
// leave the board.
fn typed_over(file: Str, square: Square, text: Str) -> Text? {
  var lines = file.lines().map(line => "{line}")
  row = copy lines[square.row + 2]
  end = square.column + text.size
  if (try row.slice(square.column, end)) != ".".repeat(text.size) { return none }
  lines[square.row + 2] = row[..square.column] + text + row[end..]
  lines.join("\n")
}

test "a new design is an empty board with the traveler at bottom left" {
  expect Design.untitled().file_text()
    == "Untitled\n\n{"..............\n".repeat(7)}@.............\n"
}

test "an edit changes what it's asked to, and keeps the title and story" {
  expect design(no_boat).without_word_at(at(each(3..7), 4)).with_word("COAT", at(3, 4))
    == design(ford)
  expect design(ford).with_traveler(at(8, 0)).file_text()
    == ford.replace("@", ".").replace("Hut......", "Hut.....@")
}

test "an edit that a file couldn't hold is refused" {
  expect design(ford).with_word("COLT", at(0, 2)) fails :unlisted("COLT")
  expect design(ford).with_word("ELM", at(7, 0)) fails BadEdit.off_board(word("ELM"))
  expect design(ford).with_word("ROCK", at(0, 3)) fails BadEdit.overlap(word("ROCK"), word("BAT"))
  expect design(ford).with_word("ELM", at(0, 4)) fails BadEdit.on_traveler(word("ELM"))
  expect design(ford).with_word("LAMP", at(0, 2)).with_traveler(at(0, 3)) fails :beside_fire

  // These could come about in play.
  expect design(ford).with_word("RAFT", at(0, 1)) fails :overlap(_, _)
  expect design(hot_sand).with_word("ELM", at(5, 0)) fails :overlap(_, _)
  expect design(hot_sand).with_traveler(at(6, each(0, 1))) fails :on_traveler(_)

  // The fire would spread through the new word.
  expect design("T\n\nFire...Hay@").with_word("HAY", at(4, 0)) fails :beside_fire
}

test "an edit is allowed just when the same change to the file is, and is saved exactly" {
  var rng = random.new(each(1, 2, 3)), refusals = 0
  var current = each(Design.untitled(), design(hot_sand), design(" A \n  b  \n@....\n....."))
  spellings = Word.all().map(each => "{each.text()}") + List.filled(30, "HAY")
  for _ in 0..1000 {
    square = current.board.grid.squares()[rng.below(current.board.grid.area())]
    file = current.file_text()
    spelling = spellings[rng.below(spellings.size)]
    choice = rng.below(4)
    if choice == 0 {
      current = current.without_word_at(square)
      expect current.file_text().lines()[square.row + 2][square.column] is '.' | '@'
    } else {
      by_hand = if choice == 1 {
        typed_over(file.replace("@", "."), square, "@")
      } else {
        typed_over(file, square, spelling[..1] + spelling[1..].lower_ascii())
      }

      expected: Design? = if by_hand is some(text) {
        read(text) catch _ { none }
      } else {
        none
      }

      edited: Design? = {
        if choice == 1 {
          current.with_traveler(square)
        } else {
          current.with_word(spelling, square)
        }
      } catch _ {
        none
      }

      expect edited == expected
      if edited is some(next) { current = next } else { refusals += 1 }
    }

    expect read(current.file_text()) == current
  }

  expect 100 < refusals < 700
}

test "a title or a story that a file couldn't hold is refused" {
  expect design(ford).with_prose(:title, "") fails :flawed(:title, :too_short)
  expect design(ford).with_prose(:title, "Eighteen letters!!") fails :flawed(:title, :too_long)
  expect design(ford).with_prose(:story, "s".repeat(201)) fails :flawed(:story, :too_long)

  prose = each(Prose.all)
  for text in ["Café", "a\tb", "a\n@", "a\r", "\x7f"] {
    expect design(ford).with_prose(prose, text) fails BadEdit.flawed(prose, :unprintable)
  }
}

test "a title or a story is allowed just when a file can have it, and is saved exactly" {
  (prose, former) = each((Prose.title, "The Ford"), (Prose.story, "I need something that floats."))
  size = each(0, 1, 17, 18, 200, 201)
  for code in 0..256 {
    text = "{Char(u8(code))}".repeat(size)
    file = ford.replace(former, text)
    edited: Design? = design(ford).with_prose(prose, text) catch _ { none }
    opened: Design? = read(file) catch _ { none }
    expect edited == if opened?.text_of(prose) == text { opened } else { none }
    if edited is some(allowed) { expect allowed.file_text() == file }
  }
}
