import random
import ./helpers { picture, word }
import ./samples { bad_start, bad_word, design, ford, hot_sand, no_boat }

test "a file has a title, a story and a map" {
  found = read(ford)
  expect found.title == "The Ford" and found.story == "I need something that floats."
  expect picture(found.board) == "Hut...... RiverPond ......... ..Bat.... @..Coat.."
}

test "line ends and trailing blank lines make no difference" {
  file = ford.trim_end() + each("", "\n", "\n\n\n", "\n \n\t\n ")
  expect read(file.replace("\n", each("\n", "\r\n"))) == design(ford)
}

test "the smallest and the largest files are read" {
  expect picture(read(" \n\n@").board) == "@"

  (title, story) = ("~".repeat(17), " \{x} ".repeat(40))
  largest = read("{title}\n{story}\n{"..............\n".repeat(7)}.............@")
  expect largest.title == title and largest.story == story and largest.board.grid.area() == 112
}

fn complaint(file: [u8]) -> Text {
  _ = read(file) catch e { return e.text() }
  "none"
}

test complaint {
  ""                        => "the file is empty"
  "\r\n\n"                  => "the file is empty"
  "Title\n@Hut\n\n"         => "there's no map, which has to follow a title line and a story line"
  "\n\n@"                   => "line 1: the title has to have 1 to 17 characters"
  "Eighteen letters!!\n\n@" => "line 1: the title has to have 1 to 17 characters"
  "Café\n\n@"               => "line 1: the title can only have printable ASCII characters"
  "\u{feff}T\n\n@"          => "line 1: the title can only have printable ASCII characters"
  "T\n{"s".repeat(201)}\n@" => "line 2: the story has to have 0 to 200 characters"
  "T\na\tb\n@"              => "line 2: the story can only have printable ASCII characters"
  "T\n\x7f\n@"              => "line 2: the story can only have printable ASCII characters"
  "T\n\n\n@"                => "line 3: a row has to have 1 to 14 squares"
  "T\n\n@\n\n."             => "line 4: a row has to have 1 to 14 squares"
  "T\n\n@.............."    => "line 3: a row has to have 1 to 14 squares"
  "T\n\n@{"\n.".repeat(8)}" => "line 11: the map can't have more than 8 rows"
  "T\n\n@.. Hut"            => "line 3: the map can only have letters, dots and an @"
  "T\n\n@Hut "              => "line 3: the map can only have letters, dots and an @"
  "T\n\n@Hut\n...é"         => "line 4: the map can only have letters, dots and an @"
  "T\n\n@Hut\n....\n..."    => "line 5: this row isn't as long as the first"
  "T\n\n@...\n.hut"         => "line 4: a word has to begin with a capital"
  "T\n\n@HUT"               => "line 3: H isn't in the word list"
  "T\n\n.Hut"               => "the map has no @ for the traveler"
  "T\n\n@Hut\n...@"         => "line 4: there's more than one traveler"
  "T\n\nFireHay\n......@"   => "line 4: the traveler is beside a fire"
  bad_word                  => "line 7: COLT isn't in the word list"
  bad_start                 => "line 4: the traveler is beside a fire"
}

test "a damaged file is read or refused, and a complaint is one printable line" (
  at: u8,
  bytes: List<u8>,
) {
  cut = Int(at) % ford.size
  file = concat([ford[..cut], bytes, ford[cut + 1..]])
  expect complaint(file).bytes.all(byte => byte is ' '..='~')
}

fn at(column: Int, row: Int) -> Square { Square { column, row } }

test "a new design is an empty board with the traveler at bottom left" {
  expect Design.untitled().file_text()
    == "Untitled\n\n{"..............\n".repeat(7)}@.............\n"
}

test "an edit changes what it's asked to, and keeps the title and story" {
  expect design(no_boat).without_word_at(at(each(3..7), 4)).with_word("COAT", at(3, 4))
    == design(ford)
  expect design(ford).with_traveler(at(8, 0)).file_text()
    == ford.replace("@", ".").replace("Hut......", "Hut.....@")
}

test "an edit that a file couldn't hold is refused" {
  expect design(ford).with_word("COLT", at(0, 2)) fails :unlisted("COLT")
  expect design(ford).with_word("ELM", at(7, 0)) fails BadEdit.off_board(word("ELM"))
  expect design(ford).with_word("ROCK", at(0, 3)) fails BadEdit.overlap(word("ROCK"), word("BAT"))
  expect design(ford).with_word("ELM", at(0, 4)) fails BadEdit.on_traveler(word("ELM"))
  expect design(ford).with_word("LAMP", at(0, 2)).with_traveler(at(0, 3)) fails :beside_fire

  // These could come about in play.
  expect design(ford).with_word("RAFT", at(0, 1)) fails :overlap(_, _)
  expect design(hot_sand).with_word("ELM", at(5, 0)) fails :overlap(_, _)
  expect design(hot_sand).with_traveler(at(6, each(0, 1))) fails :on_traveler(_)

  // The fire would spread through the new word.
  expect design("T\n\nFire...Hay@").with_word("HAY", at(4, 0)) fails :beside_fire
}

// Types over a file's map as an author would, or returns none if that would cover something or
// leave the board.
fn typed_over(file: Str, square: Square, text: Str) -> Text? {
  var lines = file.lines().map(line => "{line}")
  row = copy lines[square.row + 2]
  end = square.column + text.size
  if (try row.slice(square.column, end)) != ".".repeat(text.size) { return none }
  lines[square.row + 2] = row[..square.column] + text + row[end..]
  lines.join("\n")
}

test "an edit is allowed just when the same change to the file is, and is saved exactly" {
  var rng = random.new(each(1, 2, 3)), refusals = 0
  var current = each(Design.untitled(), design(hot_sand), design(" A \n  b  \n@....\n....."))
  spellings = Word.all().map(each => "{each.text()}") + List.filled(30, "HAY")
  for _ in 0..1000 {
    square = current.board.grid.squares()[rng.below(current.board.grid.area())]
    file = current.file_text()
    spelling = spellings[rng.below(spellings.size)]
    choice = rng.below(4)
    if choice == 0 {
      current = current.without_word_at(square)
      expect current.file_text().lines()[square.row + 2][square.column] is '.' | '@'
    } else {
      by_hand = if choice == 1 {
        typed_over(file.replace("@", "."), square, "@")
      } else {
        typed_over(file, square, spelling[..1] + spelling[1..].lower_ascii())
      }

      expected: Design? = if by_hand is some(text) {
        read(text) catch _ { none }
      } else {
        none
      }

      edited: Design? = {
        if choice == 1 {
          current.with_traveler(square)
        } else {
          current.with_word(spelling, square)
        }
      } catch _ {
        none
      }

      expect edited == expected
      if edited is some(next) { current = next } else { refusals += 1 }
    }

    expect read(current.file_text()) == current
  }

  expect 100 < refusals < 700
}

test "a title or a story that a file couldn't hold is refused" {
  expect design(ford).with_prose(:title, "") fails :too_short(:title)
  expect design(ford).with_prose(:title, "Eighteen letters!!") fails :too_long(:title)
  expect design(ford).with_prose(:story, "s".repeat(201)) fails :too_long(:story)

  prose = each(Prose.all)
  for text in ["Café", "a\tb", "a\n@", "a\r", "\x7f"] {
    expect design(ford).with_prose(prose, text) fails BadEdit.unprintable(prose)
  }
}

test "a title or a story is allowed just when a file can have it, and is saved exactly" {
  (prose, former) = each((Prose.title, "The Ford"), (Prose.story, "I need something that floats."))
  size = each(0, 1, 17, 18, 200, 201)
  for code in 0..256 {
    text = "{Char(u8(code))}".repeat(size)
    file = ford.replace(former, text)
    edited: Design? = design(ford).with_prose(prose, text) catch _ { none }
    opened: Design? = read(file) catch _ { none }
    expect edited == if opened?.text_of(prose) == text { opened } else { none }
    if edited is some(allowed) { expect allowed.file_text() == file }
  }
}
