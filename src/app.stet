// The state of the interface, and what the player can do to it. It knows nothing about keys or the
// screen.
import ./board { Action }
import ./game { Game }
import ./grid { Direction }
import ./narration
import ./scenes { Scene }

pub type Tone = plain | refusal | triumph
pub data Note { text: Text, tone: Tone = :plain }

pub type App {
  pub readonly game: Game,
  // The fewest moves in which the player has solved each scene.
  pub readonly best: Map<Scene, Size> = Map(),
  // What the traveler has to say about the last action.
  pub readonly note: Note? = none,
}

pub fn App.new() -> App { App { game: Game.new(:brook) } }

pub fn App.open(edit self, scene: Scene) { self = App { game: Game.new(scene), best: @best } }

pub fn App.step(edit self, direction: Direction) { _ = @play(:step(direction)) }

// Returns whether the action was allowed.
fn App.play(edit self, action: Action) -> Bool {
  if @game.board.is_won() { return false }
  @game.play(action) catch reason {
    @note = Note { text: narration.refusal(reason), tone: :refusal }
    return false
  }

  @note = none
  if action is :shift(shift) { @note = Note { text: narration.shifted(@game.board, shift) } }
  if @game.board.is_won() { @record_win() }
  true
}

fn App.record_win(edit self) {
  moves = @game.moves()
  @best[@game.scene] = min(moves, @best.get(@game.scene) else moves)
  @note = Note { text: narration.arrival(moves, @game.scene.fewest_moves), tone: :triumph }
}

pub fn App.undo(edit self) {
  @note = if @game.undo() { none } else { Note { text: "There's no move to take back." } }
}
