import random
import ./built_in { BuiltIn }
import ./helpers { every_action, moves_to_win, random_board, solution }
import ./things { Thing }
import ./tiles

fn first_hint(current: Game) -> Hint {
  var hinter = Hinter.new(current.scene)
  hinter.find(current)
}

// Goes to shelter as a player would who asks for a hint at every step. None may say to undo.
fn go_by_hints(edit current: Game, edit hinter: Hinter) {
  for _ in 0..200 {
    if current.board.is_won() { return }
    hint = hinter.find(current)
    match (hint.walk.first(), hint.advice) {
      (some((_, direction)), _) => current.play(:step(direction))
      (none, :shift(shift)) => current.play(:shift(shift))
      else => panic("the way was lost")
    }
  }

  panic("the hints go around in circles")
}

fn moves_left(position: Board) -> Size? { moves_to_win(position, try solution(position)) }

fn offered_actions(position: Board) -> List<Action> {
  var actions = Direction.all.map(direction => Action.step(direction))
  for thing in 0..position.things.size {
    for tile in tiles.of_word(position, thing) {
      actions += position.shifts_of(thing, tile.offset).map(shift => Action.shift(shift))
    }
  }

  actions
}

// Makes up to this many moves at random, and stays out of any shelter.
fn wander(edit current: Game, edit rng: random.Rng, moves: Size) {
  goal = current.moves() + moves
  for _ in 0..40 * moves {
    if current.moves() == goal { return }
    actions = offered_actions(current.board)
    var next = copy current
    next.play(actions[rng.below(actions.size)]) catch _ { continue }
    if not next.board.is_won() { current = next }
  }
}

// Returns a game for each position that a player can get into and still play on from. Boards that
// differ only by a walk are one position.
fn every_position(scene: Scene) -> List<Game> {
  var games = List<Game>(), seen = Set<(List<Thing>, Square)>()
  var waiting: List<Game> = [Game.new(scene)]
  while waiting.pop() is some(first) {
    if first.board.is_won() or seen.has((first.board.things, first.board.traveler)) { continue }
    games.push(first)
    actions = offered_actions(first.board)
    var walking: List<Game> = [first]
    while walking.pop() is some(current) {
      place = (current.board.things, current.board.traveler)
      if current.board.is_won() or seen.has(place) { continue }
      seen.add(place)
      for action in actions {
        var next = copy current
        next.play(action) catch _ { continue }
        if next.moves() == current.moves() { walking.push(next) } else { waiting.push(next) }
      }
    }
  }

  games
}

test "following the hints solves each scene at par" {
  set_time_limit(120s)
  var current = Game.new(each(BuiltIn.all).scene()), hinter = Hinter.new(current.scene)
  go_by_hints(edit current, edit hinter)
  expect current.moves() == current.scene.fewest_moves
}

test "the hints lead to shelter after any wandering" {
  set_time_limit(120s)
  var current = Game.new(each(BuiltIn.all).scene()), rng = random.new(each(1, 2, 3))
  for _ in 0..12 {
    actions = every_action(current.board).filter(action => action is :shift(_))
    allowed = actions.filter(
      action => {
        _ = current.board.play(action)
        true
      } catch _ {
        false
      }
    )
    if rng.choice(allowed) is some(action) { current.play(action) }
    for _ in 0..20 {
      current.play(:step(Direction.all[rng.below(4)])) catch _ {}
    }
  }

  var hinter = Hinter.new(current.scene)
  if hinter.find(current).advice is :undo(count) {
    for _ in 0..count {
      expect solution(current.board) is none
      expect current.undo()
    }
  }

  expect solution(current.board) is not none
  go_by_hints(edit current, edit hinter)
}

test "a dead end is reported, with the number of moves to take back" {
  // The NAIL is pushed to the edge, where it can never grow.
  var current = Game.new(BuiltIn.desert.scene())
  for _ in 0..4 { current.play(:step(:right)) }
  expect first_hint(current) == Hint { advice: :undo(1) }
}

test "moves that were made after the mistake are counted too" {
  // The PLAN is pushed into a corner, and only then made a PLANK.
  var current = Game.new(BuiltIn.castle.scene())
  for direction in [Direction.right, :up, :left] { current.play(:step(direction)) }
  current.play(:step(:right))
  peak = current.board.things.find_where(thing => thing.word.text() == "PEAK") else panic("no PEAK")
  current.play(:shift(current.board.shifts_of(peak, 3)[0]))
  expect first_hint(current) == Hint { advice: :undo(2) }
}

test "from every position of every scene, a hint leads one move nearer to shelter" {
  set_time_limit(120s)
  for start in every_position(each(BuiltIn.all).scene()) {
    before = moves_left(start.board) else continue
    hint = first_hint(start)
    var current = copy start
    for (_, direction) in hint.walk { current.play(:step(direction)) }
    if hint.advice is :shift(shift) { current.play(:shift(shift)) }
    expect if before == 0 {
      current.board.is_won()
    } else {
      moves_left(current.board) == before - 1
    }
  }
}

test "no search of a built-in scene is cut short, even a second look" {
  set_time_limit(120s)
  for current in every_position(each(BuiltIn.all).scene()) {
    // The margin is for the squares that aren't tried, from which the order of search differs.
    expect solver.solve(current.board).work_done < work.for_second_look(work.limit) / 2
  }
}

test "however small the limit, a hint to undo leads to one with a way, and that leads to shelter" {
  set_time_limit(120s)
  var rng = random.new(each(1, 2)), doubts = Set<Doubt?>()
  for _ in 0..1500 {
    scene = Scene.new("Test", "", random_board(edit rng, columns: 6, rows: 5), 3_000_000) catch _ {
      continue
    }

    var current = Game.new(scene), hinter = Hinter.new(scene, rng.below(1 << rng.below(28)))
    wander(edit current, edit rng, 4)
    if rng.below(2) == 0 { _ = hinter.find(current) }
    wander(edit current, edit rng, 4)

    first = hinter.find(current)
    if first.advice is :undo(count) {
      doubts.add(first.doubt)
      for _ in 0..count { expect current.undo() }
    }

    go_by_hints(edit current, edit hinter)
  }

  expect doubts.has(none) and doubts.has(:about_way) and doubts.has(:about_count)
}
