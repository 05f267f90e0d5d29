import random
import ./board { Action, Board, Shift }
import ./grid { Direction, Grid, Square }
import ./solver
import ./things { Thing }
import ./words { Word }

pub fn word(text: Str) -> Word { Word.find(text) else panic("{text} isn't listed") }

// Draws a board as maps.read takes it, with a space between rows. Only the top layer shows.
pub fn picture(position: Board) -> Text {
  var rows = List.filled(position.grid.rows, List.filled(position.grid.columns, u8('.')))
  for thing in position.things.sorted_by(thing => not thing.kind().is_flat) {
    for offset, letter in thing.word.letters() {
      square = thing.square_at(offset)
      rows[square.row][square.column] = if offset == 0 { letter } else { letter.lower_ascii() }
    }
  }

  rows[position.traveler.row][position.traveler.column] = '@'
  rows.map(row => row.utf8_lossy()).join(" ")
}

// Returns the solver's plan, or none if there's no way, for a board that's small enough to search.
pub fn solution(start: Board) -> List<Action>? {
  match solver.solve(start).verdict {
    :way(way) => {
      if moves_to_win(start, way.plan) != way.moves { panic("the moves are miscounted") }
      way.plan
    }
    :no_way => none
    :cannot_tell => panic("the search gave up on {picture(start)}")
  }
}

// Plays a plan, and returns how many moves it has. It has to end in a shelter.
pub fn moves_to_win(start: Board, plan: [Action]) -> Size {
  var position = start, moves = 0
  for action in plan {
    next = position.play(action)
    if next.things != position.things { moves += 1 }
    position = next
  }

  if not position.is_won() { panic("the plan ends at {picture(position)}") }
  moves
}

// Every step, and every letter into every gap, whether or not it's allowed.
pub fn every_action(position: Board) -> List<Action> {
  var actions = Direction.all.map(direction => Action.step(direction))
  for giver, from in position.things {
    for receiver, to in position.things {
      for offset in 0..from.word.size() {
        for gap in 0..=to.word.size() {
          actions.push(:shift(Shift { giver, offset, receiver, gap }))
        }
      }
    }
  }

  actions
}

// Each pair can trade a letter, and between them they have every kind of word.
const trades = [
  ("BROOK", "CAT"),
  ("COAT", "BAT"),
  ("MOAT", "BAT"),
  ("FIRE", "PIN"),
  ("PINE", "FIR"),
  ("BOAT", "MAT"),
  ("HEATH", "EEL"),
  ("SEAL", "PEAR"),
  ("HOSE", "PARK"),
  ("BUSH", "EEL"),
  ("SEA", "LOG"),
  ("HAY", "FIRE"),
  ("SAND", "CART"),
  ("MOAT", "HOE"),
]

// A crowded board, with a shelter at the top and the traveler at the bottom.
pub fn random_board(edit rng: random.Rng, columns: Size, rows: Size) -> Board {
  grid = Grid { columns, rows }
  hut = Thing { word: word("HUT"), start: Square { column: rng.below(columns - 2), row: 0 } }
  var position = Board.new(grid, [hut], Square { column: rng.below(columns), row: rows - 1 })
  for _ in 0..rows {
    (first, second) = trades[rng.below(trades.size)]
    for text in [first, second] {
      start = Square { column: rng.below(columns - text.size + 1), row: rng.below(rows) }
      things = position.things + [Thing { word: word(text), start }]
      position = Board.new(grid, things, position.traveler) catch _ { continue }
    }
  }

  position
}
