import ./board { Shift }
import ./maps

fn drawn(position: Board, marked: [Tile] = []) -> List<Text> {
  draw(position, marked, 0).text().lines().map(line => "{line.trim_end()}")
}

test "the letters under a boat and the traveler are drawn in small type" {
  afloat = maps.read("Sea. Boat .@..").step(:up)
  expect drawn(afloat)[..2] == [
    " ▏B │ O │ A │ T",
    " ╰s╯ ╰e╯ ╰a╯ ╰─╯",
  ]

  aboard = afloat.step(:up)
  expect drawn(aboard)[..2] == [
    " ▏B │(I)│ A │ T",
    " ╰s╯ oe\\ ╰a╯ ╰─╯",
  ]

  expect drawn(maps.read("@Sand").step(:right)) == ["  ·  (I)  A   N   D", "     /s\\ . . . . . ."]
}

test "a marked letter trades places with the one that covers it" {
  afloat = maps.read("Sea. Boat .@..").step(:up)
  expect drawn(afloat, [Tile { thing: 0, offset: 1 }])[..2] == [
    " ▏B │[E]│ A │ T",
    " ╰s╯ ╰o╯ ╰a╯ ╰─╯",
  ]
}

test "a word that has caught fire is drawn alight, with hot squares beside it, until it's put out" {
  position = maps.read("FireHay. ........ Pin.Hay@")
  expect drawn(position) == [
    " ▏F │ I │ R │ E  ▏H │ A │ Y   ^",
    " ^^^ ^'^ ^^^ ^'^ ^^^ ^'^ ^^^",
    "  ^   ^   ^   ^   ^   ^   ^   ·",
    "",
    " ▏P │ I │ N   ·  ▏H │ A │ Y  (I)",
    " ═══ ═══ ═══     \\|/ \\|/ \\|/ / \\",
  ]

  expect drawn(position.shift(Shift { giver: 0, offset: 3, receiver: 2, gap: 3 })) == [
    " ▏F │ I │ R   ·  ▏H │ A │ Y   ·",
    " ▀█▀ ▀█▀ ▀█▀     \\|/ \\|/ \\|/",
    "  ·   ·   ·   ·   ·   ·   ·   ·",
    "",
    " ▏P │ I │ N │ E  ▏H │ A │ Y  (I)",
    " ▀█▀ ▀█▀ ▀█▀ ▀█▀ \\|/ \\|/ \\|/ / \\",
  ]
}

test "words that behave differently never have the same pattern" {
  (one, other) = (each(Family.all), each(Family.all))
  expect one.kind == other.kind or look(one).pattern != look(other).pattern
}
