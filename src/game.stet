// One attempt at a scene, with its history.
import ./board { Action, Board, has_same_letters }
import ./rules
import ./scenes { Scene }

pub type Game {
  pub readonly scene: Scene,
  pub readonly board: Board,
  // The board as it was just before each move, oldest first.
  pub readonly history: List<Board> = [],
}
  // However the player moves and undoes, the letters are those that the scene began with.
  claim has_same_letters(@board, @scene.start)
  claim every earlier in @history { has_same_letters(earlier, @scene.start) }

pub fn Game.new(scene: Scene) -> Game {
  claim result.scene == scene and result.board == scene.start and result.history.is_empty()

  Game { scene, board: scene.start }
}

pub fn Game.moves(self) -> Size { @history.size }

pub fn Game.play(edit self, action: Action) {
  claim if fails { identical(self, old self) }
  claim if succeeds { @board == (old @board).play(action) and @scene == old @scene }

  // No legal action is refused.
  claim every after: Board {
    if rules.leads_to(old @board, action, after) { succeeds and @board == after }
  }

  // A move is added to the history, so that `undo` returns to the board before it.
  claim if succeeds {
    @history
      == if (old @board).is_move(action) { old @history + [old @board] } else { old @history }
  }

  claim if succeeds and @board.things != (old @board).things { @history.last() == old @board }

  // Walking is free.
  claim if succeeds and @board.things == (old @board).things { @history == old @history }

  next = @board.play(action)
  if @board.is_move(action) { @history.push(@board) }
  @board = next
}

// Takes back the last move, and any walking since. Returns false if there hasn't been one.
pub fn Game.undo(edit self) -> Bool {
  claim result == ((old @history).size > 0)
  claim if result { old @history == @history + [@board] } else { identical(self, old self) }

  @board = @history.pop() else return false
  true
}
