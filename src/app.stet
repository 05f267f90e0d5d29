// The state of the interface, and what the player can do to it. It knows nothing about keys or the
// screen.
import ./board { Action, Board, Shift }
import ./game { Game }
import ./grid { Direction, Square }
import ./hints { Hint, Hinter }
import ./narration
import ./scenes { Scene }
import ./tiles { Tile }
import ./work

pub type Tone = plain | refusal | hint | triumph
pub data Note { text: Text, tone: Tone = :plain }

// A letter that's being moved. It stays on the board until it's put down, so it can't be lost.
pub data Lifted { from: Tile, shifts: List<Shift>, chosen: Size = 0 } where chosen < shifts.size

pub fn Lifted.shift(self) -> Shift { @shifts[@chosen] }

pub type Mode = walking | choosing(Tile) | placing(Lifted)

// Help lasts until the next move.
pub type Help = unasked | nudged | showing(Hint)

// A push takes effect at once, but a word that rolls is drawn at each square on its way.
pub data Roll { thing: Size, direction: Direction, drawn_at: Square }

pub type App {
  pub readonly scenes: List<Scene>,
  // The index of the scene that's open.
  pub readonly current: Size = 0,
  pub readonly game: Game,
  hinter: Hinter,
  pub readonly mode: Mode = :walking,
  pub readonly help: Help = :unasked,
  pub readonly roll: Roll? = none,
  pub is_guide_open: Bool = false,
  // The fewest moves in which the player has solved each scene, by its index.
  pub readonly best: Map<Size, Size> = Map(),
  // What the traveler has to say about the last action.
  pub readonly note: Note? = none,
}

pub fn App.new(scenes: [Scene], work_limit: Int = work.limit) -> App {
  require not scenes.is_empty()

  App { scenes, game: Game.new(scenes[0]), hinter: Hinter.new(scenes[0], work_limit) }
}

pub fn App.open(edit self, index: Size) {
  scene = @scenes[index]
  hinter = Hinter.new(scene, @hinter.work_limit)
  self = App { scenes: @scenes, current: index, game: Game.new(scene), hinter, best: @best }
}

// Moves the traveler, the cursor or the lifted letter.
pub fn App.go(edit self, direction: Direction) {
  match @mode {
    :walking => @step(direction)
    :choosing(tile) => @point_at(tile.toward(@game.board, direction))
    :placing(lifted) => {
      chosen = (lifted.chosen + direction.columns + direction.rows).floor_mod(lifted.shifts.size)
      @hold(Lifted { ..lifted, chosen })
    }
  }
}

fn App.step(edit self, direction: Direction) {
  before = copy @game.board
  if @play(:step(direction)) and before.moved_by_step(before.traveler, direction) is some(thing) {
    @roll = Roll { thing, direction, drawn_at: before.things[thing].start }
    @roll_on()
  }
}

pub fn App.roll_on(edit self) {
  edit roll = @roll else return
  roll.drawn_at = roll.drawn_at.toward(roll.direction)
  if roll.drawn_at == @game.board.things[roll.thing].start { @roll = none }
}

fn App.board_in_motion(self) -> Board {
  roll = @roll else return @game.board
  var things = copy @game.board.things
  things[roll.thing].start = roll.drawn_at
  Board.new(@game.board.grid, things, @game.board.traveler) catch _ {
    panic("a word has room on each square that it rolls over")
  }
}

// Goes on to the next stage of moving a letter.
pub fn App.confirm(edit self) {
  match @mode {
    :walking => if not @game.board.is_won() {
      @point_at(@hinted_tile() else tiles.nearest(@game.board, @game.board.traveler) else return)
    }
    :choosing(tile) => @lift(tile)
    :placing(lifted) => if @play(:shift(lifted.shift())) { @mode = :walking }
  }
}

pub fn App.cancel(edit self) {
  match @mode {
    :walking | :choosing(_) => (@mode, @note) = (:walking, none)
    :placing(lifted) => @point_at(lifted.from)
  }
}

pub fn App.jump_to(edit self, letter: u8) {
  :choosing(tile) = @mode else return
  @point_at(
    tile.next_with_letter(@game.board, letter)
      else return @refuse("There's no {Char(letter)} here.")
  )
}

fn App.point_at(edit self, tile: Tile) {
  @mode = :choosing(tile)
  @note = Note { text: narration.pointing(@game.board.things[tile.thing].word, tile.offset) }
}

fn App.lift(edit self, tile: Tile) {
  shifts = @game.board.shifts_of(tile.thing, tile.offset)
  if shifts.is_empty() {
    return @refuse(narration.cannot_lift(@game.board.things[tile.thing].word, tile.offset))
  }

  hinted = shifts.find_where(shift => @help is :showing(hint) and hint.advice == :shift(shift))
  @hold(Lifted { from: tile, shifts, chosen: hinted else 0 })
}

// Says what putting the letter down here would do.
fn App.hold(edit self, lifted: Lifted) {
  @mode = :placing(lifted)
  after = @game.board.shift(lifted.shift()) catch reason {
    return @refuse(narration.refusal(reason))
  }

  @note = Note { text: narration.shifted(after, lifted.shift()) }
}

// Returns the board to draw and the tiles to mark. A lifted letter is shown where it would go, if
// it's allowed there.
pub fn App.shown(self) -> (Board, List<Tile>) {
  match @mode {
    :walking => (@board_in_motion(), if @hinted_tile() is some(tile) { [tile] } else { [] })
    :choosing(tile) => (@game.board, [tile])
    :placing(lifted) => {
      shift = lifted.shift()
      after = @game.board.shift(shift) catch _ {
        return (@game.board, [lifted.from] + tiles.of_word(@game.board, shift.receiver))
      }

      (after, [Tile { thing: shift.receiver, offset: shift.gap }])
    }
  }
}

fn App.refuse(edit self, text: Str) { @note = Note { text, tone: :refusal } }

// Returns whether the action was allowed.
fn App.play(edit self, action: Action) -> Bool {
  if @game.board.is_won() { return false }
  is_move = @game.board.is_move(action)
  @game.play(action) catch reason {
    @refuse(narration.refusal(reason))
    return false
  }

  (@note, @roll) = (none, none)
  if action is :shift(shift) { @note = Note { text: narration.shifted(@game.board, shift) } }
  if is_move or @game.board.is_won() { @help = :unasked }
  if @help is :showing(_) { @ask_for_hint() }
  if @game.board.is_won() { @record_win() }
  true
}

fn App.record_win(edit self) {
  moves = @game.moves()
  @best[@current] = min(moves, @best.get(@current) else moves)
  @note = Note { text: narration.arrival(moves, @game.scene.fewest_moves), tone: :triumph }
}

pub fn App.undo(edit self) {
  (@mode, @help, @roll) = (:walking, :unasked, none)
  @note = if @game.undo() { none } else { Note { text: "There's no move to take back." } }
}

pub fn App.ask_for_hint(edit self) {
  if @game.board.is_won() { return }

  // Walking doesn't change how far back to go, and finding that out again could take seconds.
  hint = match @help {
    :showing(shown) if shown.advice is :undo(_) => shown
    else => @hinter.find(@game)
  }

  if @help is :unasked and narration.nudge(@game.board, hint) is some(text) {
    (@note, @help) = (Note { text, tone: :hint }, :nudged)
  } else {
    @note = Note { text: narration.advice(@game.board, hint), tone: :hint }
    @help = :showing(hint)
  }
}

fn App.hinted_tile(self) -> Tile? {
  :showing(hint) = @help else return none
  :shift(shift) = hint.advice else return none
  Tile { thing: shift.giver, offset: shift.offset }
}
