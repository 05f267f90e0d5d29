import ./helpers { picture }

test "a map is read as it's drawn" {
  position = read("OakElm. .@..Cat")
  expect position.things.map(thing => "{thing.word.text()}") == ["OAK", "ELM", "CAT"]
  expect picture(position) == "OakElm. .@..Cat"
}

test "a mistake in a map is refused" {
  expect read("Oak. @..") fails MapError.uneven_rows
  expect read(each("", "Oak.", "@Oak@")) fails MapError.not_one_traveler
  expect read("@Oakelm") fails MapError.unlisted(Square { column: 1, row: 0 })
}
