import ./maps

// Returns the letters that the cursor visits, from the O of OAK.
fn visited(directions: [Direction]) -> Text {
  position = maps.read("Oak.Elm ...@... ..Hut..")
  var tile = Tile { thing: 0, offset: 0 }, letters = ""
  for direction in directions {
    tile = tile.toward(position, direction)
    letters.push_char(Char(tile.letter(position)))
  }

  letters
}

test visited {
  [:right, :right, :right] => "AKE"
  [:left, :right]          => "TO"
  [:up, :down, :down, :up] => "OHHK"
}

test "the cursor reaches a letter that's under a boat" {
  position = maps.read("Sea. Boat @...").step(:up)
  start = Tile { thing: 1, offset: 0 }
  expect start.next_with_letter(position, 'S') == Tile { thing: 0, offset: 0 }
  expect start.next_with_letter(position, 'B') == start
  expect start.next_with_letter(position, 'Z') is none
}
