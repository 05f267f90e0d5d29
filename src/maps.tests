import ./helpers { picture }

test "a map is read as it's drawn" {
  position = read("OakElm. .@..Cat")
  expect position.things.map(thing => "{thing.word.text()}") == ["OAK", "ELM", "CAT"]
  expect picture(position) == "OakElm. .@..Cat"
}

test "a mistake in a map is refused" {
  expect read("Oak. @..") fails MapError.uneven_row(1)
  expect read(each("", "Oak.")) fails MapError.no_traveler
  expect read("@Oak@") fails MapError.second_traveler(Square { column: 4, row: 0 })
  expect read("@Oakelm") fails MapError.unlisted(Square { column: 1, row: 0 }, "OAKELM")
  expect read("@oak") fails MapError.no_capital(Square { column: 1, row: 0 })
  expect read("Fire ..@.") fails MapError.beside_fire(Square { column: 2, row: 1 })
}
