import random
import ./board { Shift }
import ./helpers { random_board }
import ./maps
import ./screens { Cells, cells_in, middle_cell, right_cell, traveler_in }

fn drawn(position: Board, marked: [Tile] = []) -> List<Text> {
  draw(position, marked, 0).text().lines().map(line => "{line.trim_end()}")
}

test "the letters under a boat and the traveler are drawn in small type" {
  afloat = maps.read("Sea. Boat .@..").step(:up)
  expect drawn(afloat)[..2] == [
    " ▏B │ O │ A │ T",
    " ╰s╯ ╰e╯ ╰a╯ ╰─╯",
  ]

  aboard = afloat.step(:up)
  expect drawn(aboard)[..2] == [
    " ▏B │(I)│ A │ T",
    " ╰s╯ oe\\ ╰a╯ ╰─╯",
  ]

  expect drawn(maps.read("@Sand").step(:right)) == ["  ·  (I)  A   N   D", "     /s\\ . . . . . ."]
}

test "a marked letter trades places with the one that covers it" {
  afloat = maps.read("Sea. Boat .@..").step(:up)
  expect drawn(afloat, [Tile { thing: 0, offset: 1 }])[..2] == [
    " ▏B │[E]│ A │ T",
    " ╰s╯ ╰o╯ ╰a╯ ╰─╯",
  ]
}

test "a marked letter that's underfoot shows inside the traveler" {
  aboard = maps.read("Sea. Boat .@..").step(:up).step(:up)
  expect drawn(aboard, [Tile { thing: 1, offset: 1 }])[..2] == [
    " ▏B ([O]) A │ T",
    " ╰s╯ /e\\ ╰a╯ ╰─╯",
  ]
}

test "the traveler can be seen on any square, whichever word is marked" {
  var rng = random.new(1), layers_underfoot = Set<Size>()
  for _ in 0..60 {
    start = random_board(edit rng, columns: 6, rows: 5)
    for square in start.grid.squares() {
      position = Board.new(start.grid, start.things, square) catch _ { continue }
      layers_underfoot.add(tiles.on_square(position, square).size)
      for thing in 0..position.things.size {
        var frame = draw(position, tiles.of_word(position, thing), 0)
        mark_step(edit frame, square, :up)
        expect traveler_in(frame.text().lines()) == square
      }
    }
  }

  // The traveler has to have stood on grass, on one word, and on a boat over water.
  expect layers_underfoot.keys().sorted() == [0, 1, 2]
}

test "a word that has caught fire is drawn alight, with hot squares beside it, until it's put out" {
  position = maps.read("FireHay. ........ Pin.Hay@")
  expect drawn(position) == [
    " ▏F │ I │ R │ E  ▏H │ A │ Y   ^",
    " ^^^ ^'^ ^^^ ^'^ ^^^ ^'^ ^^^",
    "  ^   ^   ^   ^   ^   ^   ^   ·",
    "",
    " ▏P │ I │ N   ·  ▏H │ A │ Y  (I)",
    " ═══ ═══ ═══     \\|/ \\|/ \\|/ / \\",
  ]

  expect drawn(position.shift(Shift { giver: 0, offset: 3, receiver: 2, gap: 3 })) == [
    " ▏F │ I │ R   ·  ▏H │ A │ Y   ·",
    " ▀█▀ ▀█▀ ▀█▀     \\|/ \\|/ \\|/",
    "  ·   ·   ·   ·   ·   ·   ·   ·",
    "",
    " ▏P │ I │ N │ E  ▏H │ A │ Y  (I)",
    " ▀█▀ ▀█▀ ▀█▀ ▀█▀ \\|/ \\|/ \\|/ / \\",
  ]
}

test "ground, a shelter and a boat look hot just where they're too hot to enter" {
  expect drawn(maps.read("FireSand Hut..@.."))[..4] == [
    " ▏F │ I │ R │ E  ▏S^  A   N   D",
    " ^^^ ^'^ ^^^ ^'^ . ^ . . . . . .",
    " ▏H^│ U^│ T^  ^   ·  (I)  ·   ·",
    " ▌∩^ ▌∩^ ▌∩^         / \\",
  ]

  afloat = maps.read("FireSea. ....Raft .......@").step(:up)
  expect drawn(afloat)[..2]
    == [" ▏F │ I │ R │ E  ▏R^│ A │ F │ T", " ^^^ ^'^ ^^^ ^'^ ╰s^ ╰e╯ ╰a╯ ╰─╯"]

  expect drawn(afloat, [Tile { thing: 2, offset: 0 }])[..2]
    == [" ▏F │ I │ R │ E  [R]│ A │ F │ T", " ^^^ ^'^ ^^^ ^'^ ╰s^ ╰e╯ ╰a╯ ╰─╯"]
}

test "a letter has a ^ beside it exactly when, water aside, only heat keeps the traveler off" {
  var rng = random.new(1), kinds = Set<Text>()
  for _ in 0..1500 {
    var position = random_board(edit rng, columns: 6, rows: 5)
    for _ in 0..10 {
      position = position.step(Direction.all[rng.below(4)]) catch _ { continue }
    }

    lines = draw(position, [], 0).text().split('\n').list()
    for square in position.grid.squares() {
      top = tiles.on_square(position, square).last() else continue
      var drained = copy position.things
      if drained[top.thing].kind() is :water { _ = drained.remove(top.thing) }
      is_too_hot = {
        _ = Board.new(position.grid, drained, square)
        false
      } catch reason {
        reason is :too_hot(_)
      }

      Cells { upper, lower } = cells_in(lines, square)
      expect (upper[right_cell] == '^') == is_too_hot
      if is_too_hot {
        expect upper[middle_cell] == Char(top.letter(position))
        expect lower[right_cell] == '^'
        kinds.add(position.things[top.thing].kind().name)
      }
    }
  }

  expect kinds.keys().sorted() == ["floats", "ground", "shelter", "water"]
}

test "words that behave differently never have the same pattern" {
  (one, other) = (each(Family.all), each(Family.all))
  expect one.kind == other.kind or look(one).pattern != look(other).pattern
}
