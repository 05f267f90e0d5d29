import ./helpers { picture }
import ./samples { bad_start, bad_word, design, ford }

fn complaint(file: [u8]) -> Text {
  _ = read(file) catch e { return e.text() }
  "none"
}

test "a file has a title, a story and a map" {
  found = read(ford)
  expect found.title == "The Ford" and found.story == "I need something that floats."
  expect picture(found.board) == "Hut...... RiverPond ......... ..Bat.... @..Coat.."
}

test "line ends and trailing blank lines make no difference" {
  file = ford.trim_end() + each("", "\n", "\n\n\n", "\n \n\t\n ")
  expect read(file.replace("\n", each("\n", "\r\n"))) == design(ford)
}

test "the smallest and the largest files are read" {
  expect picture(read(" \n\n@").board) == "@"

  (title, story) = ("~".repeat(17), " \{x} ".repeat(40))
  largest = read("{title}\n{story}\n{"..............\n".repeat(7)}.............@")
  expect largest.title == title and largest.story == story and largest.board.grid.area() == 112
}

test complaint {
  ""                        => "the file is empty"
  "\r\n\n"                  => "the file is empty"
  "Title\n@Hut\n\n"         => "there's no map, which has to follow a title line and a story line"
  "\n\n@"                   => "line 1: the title has to have 1 to 17 characters"
  "Eighteen letters!!\n\n@" => "line 1: the title has to have 1 to 17 characters"
  "Café\n\n@"               => "line 1: the title can only have printable ASCII characters"
  "\u{feff}T\n\n@"          => "line 1: the title can only have printable ASCII characters"
  "T\n{"s".repeat(201)}\n@" => "line 2: the story has to have 0 to 200 characters"
  "T\na\tb\n@"              => "line 2: the story can only have printable ASCII characters"
  "T\n\x7f\n@"              => "line 2: the story can only have printable ASCII characters"
  "T\n\n\n@"                => "line 3: a row has to have 1 to 14 squares"
  "T\n\n@\n\n."             => "line 4: a row has to have 1 to 14 squares"
  "T\n\n@.............."    => "line 3: a row has to have 1 to 14 squares"
  "T\n\n@{"\n.".repeat(8)}" => "line 11: the map can't have more than 8 rows"
  "T\n\n@.. Hut"            => "line 3: the map can only have letters, dots and an @"
  "T\n\n@Hut "              => "line 3: the map can only have letters, dots and an @"
  "T\n\n@Hut\n...é"         => "line 4: the map can only have letters, dots and an @"
  "T\n\n@Hut\n....\n..."    => "line 5: this row isn't as long as the first"
  "T\n\n@...\n.hut"         => "line 4: a word has to begin with a capital"
  "T\n\n@HUT"               => "line 3: H isn't in the word list"
  "T\n\n.Hut"               => "the map has no @ for the traveler"
  "T\n\n@Hut\n...@"         => "line 4: there's more than one traveler"
  "T\n\nFireHay\n......@"   => "line 4: the traveler is beside a fire"
  bad_word                  => "line 7: COLT isn't in the word list"
  bad_start                 => "line 4: the traveler is beside a fire"
}

test "a damaged file is read or refused, and a complaint is one printable line" (
  at: u8,
  bytes: List<u8>,
) {
  cut = Int(at) % ford.size
  file = concat([ford[..cut], bytes, ford[cut + 1..]])
  expect complaint(file).bytes.all(byte => byte is ' '..='~')
}
