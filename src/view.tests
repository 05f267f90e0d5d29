import random
import ./board
import ./built_in { BuiltIn }
import ./grid { Square }
import ./keystrokes { arrow_key, backspace, down, enter, escape, left, right, up }
import ./players { Player, screen_after }
import ./samples
import ./screens { cells_seen, letters_seen, row_seen, speech_seen, traveler_seen }
import ./words { Word }

fn letters_on(position: board.Board) -> List<u8> {
  position.things.flat_map(thing => copy thing.word.letters()).sorted()
}

// Returns the keys that walk the path of the hint that's showing, and then make any shift.
fn hinted_keys(app: App) -> List<Text> {
  :showing(hint) = app.help else panic("no hint is showing")
  var keys = hint.walk.map(((_, direction)) => "{arrow_key(direction)}")
  if hint.advice is :shift(_) { keys += [" ", " ", " "] }
  keys
}

// Asks for a hint and does as it says, and returns the screen after each key.
fn Player.screens_along_hint(edit self) -> List<Text> {
  var seen: List<Text> = [@press("hh")]
  for key in hinted_keys(@app) { seen.push(@press(key)) }
  seen
}

test "the first screen has the scene, its story and the keys" {
  screen = screen_after("")
  expect screen.contains("The Brook") and screen.contains("Moves 0  Par 2")
  expect screen.contains("B   R   O   O   K") and screen.contains("(I)")
  expect screen.contains("I want to get HOME") and screen.contains("q quit")
}

test "every scene fits the screen, with nothing cut off" {
  choice = each(BuiltIn.all)
  (columns, rows) = landscape.size(choice.scene().start.grid)
  expect columns <= layout.board_columns and rows <= layout.board_rows
  expect not screen_after("{Int(choice) + 1}").contains("…")
}

test "a push counts as a move, and can be undone or restarted" {
  push = "2{right}{right}"
  expect screen_after(push).contains("Moves 1")
  expect screen_after("{push}u") == screen_after("2{right}")
  expect screen_after("{push}r") == screen_after("2")
}

test "a screen of any size can be drawn, and q quits it" (columns: u8, rows: u8) {
  var player = Player { ..Player.new(), session: ui.Session.new((Int(columns), Int(rows))) }
  _ = player.press("q")
  expect player.session.has_quit()
}

test "a letter is chosen, lifted, previewed and put down" {
  var player = Player.new()
  expect player.press(" {right}").contains("Without this R, it's BOOK.")

  preview = player.press(" ")
  expect preview.contains("C │ A │[R]│ T") and preview.contains("Moves 0")

  placed = player.press(" ")
  expect placed.contains("C │ A │ R │ T") and placed.contains("B │ O │ O │ K")
  expect placed.contains("Moves 1") and placed.contains("CART rolls")
}

test "the first scene is played to its end, and Enter opens the next" {
  var player = Player.new()
  _ = player.press(" r  {right.repeat(4)}{up}{up}{left}{up.repeat(3)}")
  won = player.press("{left.repeat(3)}{up}")
  expect won.contains("Shelter at last, in 2 moves!") and won.contains("The Brook ★")
  expect player.press(enter).contains("Someone has spelled this canyon wrong.")
}

test "a win over par earns a tick, and only one at par earns a star" {
  shift = " r  "
  to_home = "{right.repeat(4)}{up}{up}{left}{up.repeat(3)}{left.repeat(3)}{up}"
  var player = Player.new()
  expect not player.press("").contains("✓")

  // The R goes to the CAT, back to the BOOK, and to the CAT again.
  slow = player.press("{shift} rr  {shift}{to_home}")
  expect slow.contains("in 4 moves! It can be done in 2.")
  expect slow.contains("The Brook ✓") and slow.count("✓") == 1 and not slow.contains("★")

  at_par = player.press("r{shift}{to_home}")
  expect at_par.contains("The Brook ★") and at_par.count("★") == 1 and not at_par.contains("✓")

  slow_again = player.press("r{shift} rr  {shift}{to_home}")
  expect slow_again.contains("in 4 moves!") and slow_again.contains("The Brook ★")
}

test "a win that's one move over par earns no star" {
  var player = Player.new()

  // The NAIL is pushed one square for nothing.
  _ = player.press("2{right}{right}")
  while not player.app.game.board.is_won() { _ = player.screens_along_hint() }
  screen = player.press("")
  expect screen.contains("Moves 4  Par 3") and screen.contains("Just Deserts ✓")
}

test "Esc puts a lifted letter back" {
  var player = Player.new()
  _ = player.press(" r ")
  expect player.press(escape) == screen_after(" r")
  expect player.press(escape) == screen_after("")
}

test "Enter, a capital and Backspace do as Space, a small letter and Esc do" {
  var player = Player.new()
  expect player.press("{enter}R{enter}").contains("C │ A │[R]│ T")

  choosing = player.press(backspace)
  expect choosing.contains("choose a letter")
  expect speech_seen(choosing) == "BROOK is too deep to wade. Without this R, it's BOOK."
  walking = player.press(backspace)
  expect walking.contains("walk and push") and walking.contains("Moves 0")

  placed = player.press("{enter}R{enter}{enter}")
  for text in ["B │ O │ O │ K", "C │ A │ R │ T", "Moves 1"] { expect placed.contains(text) }
}

test "the traveler says why a letter can't be moved" {
  expect screen_after(" k ").contains("That would leave BROO, which isn't in the word list.")
  expect screen_after("  ").contains("No other word here makes a listed word with that B.")
  expect screen_after(" z").contains("There's no Z here.")

  crowded = screen_after("2 sss  ")
  expect crowded.contains("There's no room for STABLE: the TOR is in the way.")
  expect crowded.contains("Moves 0") and crowded.contains("(1 of 2)")
  expect screen_after("2 sss {right} ").contains("DESERT can be walked on. SNAIL won't budge.")
}

test "a hint is first a nudge, then the answer, which Space carries out" {
  var player = Player.new()
  expect player.press("2h").contains("the DESSERT has a letter to spare")
  expect player.press("h").contains("move the S from DESSERT to NAIL, to make SNAIL.")
  expect player.press("   ").contains("DESERT can be walked on. SNAIL won't budge.")
  expect player.press("h").contains("Hint: push the TABLE down.")

  // The hint follows the traveler, until the next move or an undo.
  walked = player.press(left)
  expect walked.contains("Hint: push the TABLE down.") and walked.contains("↑")
  undone = player.press("u")
  expect not undone.contains("Hint") and not undone.contains("↑")
}

test "a hint owns up to a dead end" {
  expect screen_after("2{right.repeat(4)}h")
    .contains("no way to shelter from here. Press u to take back 1 move.")
}

test "the guide has the rules and every word, and closes to the same scene" {
  var player = Player.new()
  var seen = player.press("?")
  expect seen.contains("Everything is what it spells")
  for _ in 0..4 { seen += player.press(down.repeat(12)) }
  shown = Set.of(seen.replace("│", " ").words().map(text => "{text}"))
  for word in Word.all() { expect shown.has(word.text()) }
  expect player.press(escape) == screen_after("")
}

test "the game's keys do nothing behind the guide, and opening a scene can't be undone" {
  var player = Player.new()
  guide_screen = player.press(" r  ?")
  expect guide_screen.contains("Everything is what it spells")
  for key in ["u", "r", "2"] { expect player.press(key) == guide_screen }

  back = player.press("?")
  expect back.contains("PLACE   The Brook") and back.contains("Moves 1")
  expect player.press("1").contains("Moves 0")
  expect speech_seen(player.press("u")) == "There's no move to take back."
}

test "no keys lose a letter or the traveler, or break the screen" {
  set_time_limit(120s)
  keys = [up, down, left, right, up, " ", " ", " ", "hh", "hh   ", escape, "u", "?", "o", "s"]
  var player = Player.new(), rng = random.new(each(1, 2))
  _ = player.press("{Int(each(BuiltIn.all)) + 1}")
  for _ in 0..150 {
    screen = player.press(keys[rng.below(keys.size)])
    expect not screen.contains("…")
    start = player.app.game.scene.start
    expect letters_on(player.app.game.board) == letters_on(start)
    if player.app.is_guide_open { continue }
    expect letters_seen(screen, start.grid) == letters_on(start)
    expect traveler_seen(screen) == player.app.game.board.traveler
  }
}

test "every letter can be seen once, all along each scene's solution" {
  set_time_limit(120s)
  choice = each(BuiltIn.all)
  start = choice.scene().start
  var player = Player.new()
  _ = player.press("{Int(choice) + 1}")
  for _ in 0..=choice.scene().fewest_moves {
    for screen in player.screens_along_hint() {
      expect letters_seen(screen, start.grid) == letters_on(start)
    }
  }
}

test "the cursor hides nothing, even where a boat and the traveler are on the water" {
  var player = Player.new()
  _ = player.press("3")
  for _ in 0..each(5, 6) { _ = player.screens_along_hint() }
  position = copy player.app.game.board
  expect position.things.any(thing => thing.is_afloat(position.things))

  _ = player.press(" ")
  letters = letters_on(position)
  for _ in letters {
    screen = player.press(right)
    expect letters_seen(screen, position.grid) == letters
    expect traveler_seen(screen) == position.traveler
  }
}

test "the traveler stays in sight while standing on the letter that a hint marks" {
  // The WAITER's I makes a PLAIN, and the traveler steps onto it.
  screen = screen_after("6 ii {right}{right} {up}hh")
  expect screen.contains("follow the arrows, and then move the I from PLAIN to BAT")
  expect screen.contains("[I]")
  expect traveler_seen(screen) == Square { column: 7, row: 6 }
}

test "a word that rolls is seen on its way" {
  var player = Player.new()
  var seen: List<Text> = [player.press(" r  {right.repeat(4)}{up}{up}{left}{up}{up}")]
  for _ in 0..3 {
    player.session.advance(roll_time)
    seen.push(player.press(""))
  }

  expect seen.map(screen => row_seen(screen, "C │ A │ R │ T")) == [2, 1, 0, 0]
}

test "a player who only does as the hints say earns a star in every scene" {
  set_time_limit(120s)
  var player = Player.new()
  for scene in built_in.all_scenes() {
    expect player.app.game.scene == scene
    while not player.app.game.board.is_won() {
      expect not player.press("hh").contains("…")
      _ = player.press(hinted_keys(player.app).join(""))
      expect player.app.game.moves() <= scene.fewest_moves
      player.session.advance(roll_time)
    }

    expect player.press(enter).contains("{scene.title} ★")
  }

  expect player.press("").contains("The end.")
}

test "scenes from files take the place of the game's own" {
  var player = Player {
    app: App.new([samples.scene(samples.ford), samples.scene(samples.hot_sand)]),
  }

  first = player.press("")
  expect first.contains("1 The Ford")
    and first.contains("2 Hot Sand")
    and first.contains("1-2 scene")
  expect not first.contains("The Brook") and player.press("3") == first
  expect first.contains("I need something that floats.") and first.contains("Par 3")

  won = player.press(" oo  {right}{right}{up.repeat(4)}")
  expect won.contains("Shelter at last, in 3 moves!") and won.contains("The Ford ★")

  hot_sand = player.press(enter)
  expect cells_seen(hot_sand, Square { column: 4, row: 0 }).upper == ['▏', 'S', '^']
  expect cells_seen(hot_sand, Square { column: 5, row: 0 }).upper == [' ', 'A', ' ']
  expect player.press(up).contains("too hot")
  last = player.press(right)
  expect last.contains("in 0 moves!") and last.contains("Hot Sand ★") and last.contains("The end.")
}

test "a file that's given twice has a star for each time" {
  hot_sand = samples.scene(samples.hot_sand)
  var player = Player { app: App.new([hot_sand, hot_sand]) }
  screen = player.press(right)
  expect screen.contains("1 Hot Sand ★") and screen.count("★") == 1
}

test "the longest title and story are shown whole, wherever the story's spaces are" {
  word = "x".repeat(each(1, 9, 25, 39, 40, 77, 78, 79, 200))
  story = "{word} ".repeat(100)[..199] + "!"
  scene = samples.scene("Seventeen letters\n{story}\n@Hut")
  var player = Player { app: App.new([scene]) }
  screen = player.press("")
  expect speech_seen(screen).replace(" ", "") == story.replace(" ", "")
  expect screen.contains("1 scene") and player.press(right).contains("1 Seventeen letters ★")
}
