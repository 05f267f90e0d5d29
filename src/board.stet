// A position in a scene, and the moves that lead from it to another.
import ./grid { Direction, Grid, Square }
import ./things { Thing }
import ./words { Word }

// Why a move isn't allowed. Each word is spelled as it would have been after the move.
pub type Refusal =
  | off_board(Word)
  | clash(Word, Word)  // These two can't share a square.
  | edge               // The traveler would be off the board.
  | no_footing(Word)   // The traveler can't stand on this.

// A word keeps its place in `things` through every move, so moves name words by that index.
pub type Board {
  pub readonly grid: Grid,
  pub readonly things: List<Thing>,
  pub readonly traveler: Square,
}

Board is Equal

// Every move builds its result here, so these rules hold whichever move was made.
pub fn Board.new(grid: Grid, take things: List<Thing>, traveler: Square) -> Board {
  for index, thing in things {
    if placing_refusal(grid, thing, things[..index]) is some(refusal) { fail refusal }
  }

  if standing_refusal(grid, things, traveler) is some(refusal) { fail refusal }
  Board { grid, things, traveler }
}

fn placing_refusal(grid: Grid, thing: Thing, others: [Thing]) -> Refusal? {
  if not grid.has(thing.start) or not grid.has(thing.last_square()) {
    return :off_board(thing.word)
  }

  other = try others.first_where(each => each.clashes_with(thing))
  :clash(thing.word, other.word)
}

fn standing_refusal(grid: Grid, things: [Thing], square: Square) -> Refusal? {
  if not grid.has(square) { return :edge }
  thing = try things.first_where(each => each.covers(square) and not has_footing(each))
  :no_footing(thing.word)
}

fn has_footing(thing: Thing) -> Bool { thing.kind() is :ground | :shelter }

pub fn Board.is_won(self) -> Bool {
  @things.any(thing => thing.kind() is :shelter and thing.covers(@traveler))
}

// Returns the index of the word that a step in this direction would move, if there is one.
pub fn Board.moved_by_step(self, direction: Direction) -> Size? {
  ahead = @traveler.toward(direction)
  @things.find_where(thing => thing.covers(ahead) and thing.kind().is_movable)
}

// The traveler goes one square, and pushes what's there.
pub fn Board.step(self, direction: Direction) -> Board {
  var things = copy @things
  if @moved_by_step(direction) is some(index) {
    things[index].start = @resting_place(index, direction)
  }

  Board.new(@grid, things, @traveler.toward(direction))
}

// Returns where a word that's pushed comes to a stop, or fails if it can't go even one square.
fn Board.resting_place(self, index: Size, direction: Direction) -> Square {
  var others = copy @things
  var thing = others.remove(index).moved(direction)
  if placing_refusal(@grid, thing, others) is some(refusal) { fail refusal }
  while thing.kind() is :rolls and placing_refusal(@grid, thing.moved(direction), others) is none {
    thing = thing.moved(direction)
  }

  thing.start
}
