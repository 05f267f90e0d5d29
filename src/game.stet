// One attempt at a scene, with its history.
import ./board { Action, Board }
import ./scenes { Scene }

pub type Game {
  pub readonly scene: Scene,
  pub readonly board: Board,
  // The board as it was just before each move, oldest first.
  pub readonly history: List<Board> = [],
}

pub fn Game.new(scene: Scene) -> Game { Game { scene, board: scene.start() } }

pub fn Game.moves(self) -> Size { @history.size }

pub fn Game.play(edit self, action: Action) {
  next = @board.play(action)
  if @board.is_move(action) { @history.push(@board) }
  @board = next
}

// Takes back the last move, and any walking since. Returns false if there hasn't been one.
pub fn Game.undo(edit self) -> Bool {
  @board = @history.pop() else return false
  true
}
