// A scene that can be played. Only the solver's finding a way makes one.
import ./board { Action, Board }
import ./rules
import ./solver { Verdict }
import ./work

pub type Scene {
  pub readonly title: Text,
  pub readonly story: Text,
  pub readonly start: Board,
  pub readonly fewest_moves: Size,
  pub readonly solution: List<Action>,
}
  // Every scene can be solved at par, and no plan takes fewer moves.
  claim rules.wins_in(@start, @solution, @fewest_moves)
  claim rules.needs_at_least(@start, @fewest_moves)

Scene is Equal

pub table NoPar | verdict: Str {
  no_way        | "no way"
  cannot_tell   | "can't tell"
}

pub fn Scene.new(title: Str, story: Str, start: Board, work_limit: Int = work.limit) -> Scene {
  claim if succeeds {
    result.title == title and result.story == story and result.start == start
  }

  // The verdict is the solver's, which never sees the title or the story.
  claim match solver.solve(start, work_limit).verdict {
    :way(way) => succeeds and result.fewest_moves == way.moves
    :no_way => fails NoPar.no_way
    :cannot_tell => fails NoPar.cannot_tell
  }

  // That trusts the solver. This says, without it, that no scene that can be won gets "no way".
  claim if fails NoPar.no_way { not rules.can_be_won(start) }

  Finding.new(start, work_limit).scene(title, story)
}

// What a search of a board found. It can be kept, to make a scene without searching again.
pub type Finding { pub readonly start: Board, pub readonly work_limit: Int, verdict: Verdict }
  claim @verdict == solver.solve(@start, @work_limit).verdict
  claim if @verdict is :way(way) {
    rules.wins_in(@start, way.plan, way.moves) and rules.needs_at_least(@start, way.moves)
  }

pub fn Finding.new(start: Board, work_limit: Int = work.limit) -> Finding {
  Finding { start, work_limit, verdict: solver.solve(start, work_limit).verdict }
}

pub fn Finding.scene(self, title: Str, story: Str) -> Scene {
  match @verdict {
    :way(way) => Scene { title, story, start: @start, fewest_moves: way.moves, solution: way.plan }
    :no_way => fail NoPar.no_way
    :cannot_tell => fail NoPar.cannot_tell
  }
}
