// Plays by what a hint shows on the screen, and never looks at the hint's data. The board is only
// read to see whether things turned out as the hint said.
import random
import ./app { App }
import ./board { Board }
import ./built_in { BuiltIn }
import ./grid { Direction, Square }
import ./helpers { solution }
import ./keystrokes { arrow_key, down, left, right, up }
import ./players { Player, screen_after }
import ./samples
import ./screens { cells_seen, left_cell, right_cell, speech_seen }
import ./things { Thing }

table direction_shown(cell: Char) -> Direction? {
  '↑'  => :up
  '↓'  => :down
  '←'  => :left
  '→'  => :right
  else => none
}

// Reads the path that begins under the traveler. Every arrow on the screen has to be part of it.
fn path_shown(screen: Str, traveler: Square) -> List<Direction> {
  arrows = screen.char_list().count(cell => direction_shown(cell) is not none)
  var path = List<Direction>(), square = traveler
  while path.size < arrows {
    direction = direction_shown(cells_seen(screen, square).lower[right_cell])
      else panic("the arrows don't join up:\n{screen}")
    path.push(direction)
    square = square.toward(direction)
  }

  path
}

fn walk(edit player: Player, path: [Direction]) {
  moves = player.app.game.moves()
  for direction in path {
    next = player.app.game.board.traveler.toward(direction)
    _ = player.press(arrow_key(direction))
    expect player.app.game.board.traveler == next and player.app.game.moves() == moves
  }
}

// Returns each word that has changed, as it was and as it is.
fn changes(before: Board, after: Board) -> List<(Thing, Thing)> {
  pairs = List.filled_by(before.things.size, index => (before.things[index], after.things[index]))
  pairs.filter(((was, now)) => was != now)
}

// The last arrow of the path is the push or the sail itself.
fn push_or_sail(edit player: Player, path: [Direction], said: Str) {
  direction = path.last() else panic("no arrow goes with: {said}")
  walk(edit player, path[..path.size - 1])
  before = copy player.app.game.board
  _ = player.press(arrow_key(direction))
  [(was, now)] = changes(before, player.app.game.board) else panic("not one word moved: {said}")

  is_aboard = was.covers(before.traveler)
  way = match (
    (now.start.column - was.start.column).sign(),
    (now.start.row - was.start.row).sign(),
  ) {
    (0, -1) => "up"
    (0, 1) => "down"
    (-1, 0) => "left"
    (1, 0) => "right"
    else => "askew"
  }

  expect said == "Hint: {if is_aboard { "sail" } else { "push" }} the {was.word.text()} {way}."
}

fn move_letter(edit player: Player, path: [Direction], nudge: Str, said: Str) {
  walk(edit player, path)
  before = copy player.app.game.board
  screen = player.press("")
  _ = player.press("   ")
  changed = changes(before, player.app.game.board)
    .sorted_by(((was, now)) => now.word.size() - was.word.size())
  [(giver, shorter), (receiver, longer)] = changed else panic("not two words changed: {said}")

  // The letter that left is the one that was in brackets.
  marked = cells_of_word(screen, giver).find_where(cells => cells[left_cell] == '[')
    else panic("no letter of {giver.word.text()} is marked:\n{screen}")
  expect giver.word.without(marked) == shorter.word.letters()

  first = if path.is_empty() { "" } else { "follow the arrows, and then " }
  letter = Char(giver.word.letters()[marked])
  (from, to) = (giver.word.text(), receiver.word.text())
  expect nudge == "Hint: the {from} has a letter to spare. Press h again for more."
  expect said == "Hint: {first}move the {letter} from {from} to {to}, to make {longer.word.text()}."
}

fn cells_of_word(screen: Str, thing: Thing) -> List<List<Char>> {
  List.filled_by(thing.word.size(), offset => cells_seen(screen, thing.square_at(offset)).upper)
}

// How many times a sentence says to press u. That's once, unless it gives a number of times.
fn presses_asked(said: Str) -> Int {
  (_, some(rest)) = said.cut_text("Press u ") else panic("it doesn't say to press u: {said}")
  [number, "times", ..] = rest.words().list() else return 1
  number.to_int() else panic("{number} isn't a number: {said}")
}

// No fewer presses would do, and no more are needed.
fn take_back(edit player: Player, said: Str) {
  count = presses_asked(said)
  for _ in 0..count {
    expect solution(player.app.game.board) is none and player.app.game.moves() > 0
    _ = player.press("u")
  }

  expect solution(player.app.game.board) is not none
  expect said.starts_with("There's no way to shelter from here. Press u ")
  expect said.ends_with(" to take back {count.with_noun("move", "moves")}.")
}

// Asks for a hint and does as it says. Returns which kind of hint it was.
fn follow_hint(edit player: Player) -> Text {
  nudge = speech_seen(player.press("h"))
  screen = player.press("h")
  said = speech_seen(screen)
  path = path_shown(screen, player.app.game.board.traveler)
  match said.words().list() {
    ["Hint:", "the", ..] => {
      expect said == "Hint: the way is clear. Follow the arrows."
      walk(edit player, path)
      expect player.app.game.board.is_won()
    }
    ["Hint:", "push" | "sail", ..] => push_or_sail(edit player, path, said)
    ["Hint:", ..] => move_letter(edit player, path, nudge, said)
    else => {
      expect path.is_empty()
      take_back(edit player, said)
    }
  }

  said.words().list()[1]
}

fn follow_hints(edit player: Player) -> List<Text> {
  var kinds = List<Text>()
  while not player.app.game.board.is_won() {
    if kinds.size > 40 { panic("the hints go around in circles") }
    kinds.push(follow_hint(edit player))
  }

  kinds
}

test "in every scene, each hint on the screen comes true, and they win at par" {
  set_time_limit(120s)
  var player = Player.new(), kinds = Set<Text>()
  for choice in BuiltIn.all {
    _ = player.press("{Int(choice) + 1}")
    kinds.extend(follow_hints(edit player))
    expect player.app.game.moves() == choice.scene().fewest_moves
  }

  // A kind of hint that never came up wouldn't have been checked.
  expect kinds.keys().sorted() == ["follow", "move", "push", "sail", "the"]
}

test "the hints on the screen come true after any wandering" {
  set_time_limit(120s)
  var player = Player.new(), rng = random.new(each(1, 2, 3))
  _ = player.press("{Int(each(BuiltIn.all)) + 1}")
  for _ in 0..3 {
    if player.app.game.board.is_won() { break }
    _ = follow_hint(edit player)
    for _ in 0..30 { _ = player.press(arrow_key(Direction.all[rng.below(4)])) }
  }

  _ = follow_hints(edit player)
}

test "a dead end on the screen gives the right number of moves to take back" {
  // The PLAN is pushed into a corner, and only then made a PLANK.
  var player = Player.new()
  _ = player.press("6{right}{up}{left}{right} kkk  ")
  expect player.app.game.moves() == 2
  expect follow_hint(edit player) == "no" and player.app.game.moves() == 0
}

test "pressing u as the hint says gets out of a dead end that's two moves deep" {
  var player = Player.new()
  said = speech_seen(player.press("6{right}{up}{left}{right} kkk  h"))
  _ = player.press("u".repeat(presses_asked(said)))
  expect solution(player.app.game.board) is not none
}

// Moves the K from PEAK to PLAN, or back.
fn trade_the_k(edit player: Player) {
  var screen = player.press(" ")
  while not screen.contains("Without this K") { screen = player.press("k") }
  _ = player.press("  ")
}

test "the hint gets a player out of a dead end, however long they played before it and in it" {
  (before, after) = (each(0, 2), each(0, 1, 2, 3, 11))
  var player = Player.new()
  _ = player.press("6")
  for _ in 0..before { trade_the_k(edit player) }

  // The mistake is to push the PLAN into a corner.
  _ = player.press("{right}{up}{left}{right}")
  for _ in 0..after { trade_the_k(edit player) }
  expect player.app.game.moves() == before + 1 + after
  expect follow_hint(edit player) == "no" and player.app.game.moves() == before
}

test "a nudge doesn't give the move away" {
  screen = screen_after("2h")
  expect not screen.contains("[") and not screen.contains("SNAIL")
}

test "the arrows are redrawn from wherever the traveler strays" {
  var player = Player.new()
  _ = player.press(" r  h{arrow_key(each(Direction.left, :right))}")
  screen = player.press("")
  push_or_sail(edit player, path_shown(screen, player.app.game.board.traveler), speech_seen(screen))
}

// The limit is small, to keep these tests quick.
fn player_of(file: Str, work_limit: Int) -> Player {
  Player { app: App.new([samples.scene(file)], work_limit) }
}

test "a hint that gives up says that it can't tell, and how to get back to a way" {
  // The BED is pushed across the only way in.
  var player = player_of(samples.yard, 20_000_000)
  said = speech_seen(player.press("{left}h"))
  expect said
    == "I can't tell if I can reach shelter from here. Press u once to take back 1 move, and then I can show the way."
  expect speech_seen(player.press(right)) == said

  _ = player.press("u")
  expect follow_hints(edit player) == ["the"] and player.app.game.moves() == 0
}

test "a hint that gives up doesn't take back the moves that did no harm" {
  // The BELL is pushed down, then the BED across the way in, and then the BELL to the left.
  var player = player_of(samples.yard, 20_000_000)
  _ = player.press("{down}{down}{up}{up}{left}{down}{right.repeat(3)}{down}{down}{left}")
  expect player.app.game.moves() == 3
  expect speech_seen(player.press("h")).contains("Press u 2 times to take back 2 moves")
  _ = player.press("uu")
  expect follow_hints(edit player) == ["the"] and player.app.game.moves() == 1
}

test "the hints win at par from anywhere in the first position, even if every search gives up" {
  var player = player_of(samples.ford, 0)
  _ = player.press(each("", up, "{up}{up}{right.repeat(8)}{down}{down}"))
  _ = follow_hints(edit player)
  expect player.app.game.moves() == 3
}
