// A position in a scene, and the moves that lead from it to another.
part proofs/board

import ./fire
import ./grid { Direction, Grid, Square }
import ./rules
import ./things { Thing }
import ./words { Word, has_inserted }

// Why a move isn't allowed. Each word is spelled as it would have been after the move.
pub type Refusal =
  | off_board(Word)
  | clash(Word, Word)  // These two can't share a square.
  | edge               // The traveler would be off the board.
  | no_footing(Word)   // The traveler can't stand on this.
  | too_hot(Word)      // The traveler would be beside this, and it's burning.
  | same_word
  | unlisted(Text)
  | no_room(Word, Word)  // The first would grow into the second.
  | traveler_in_the_way(Word)

// Whether the move might be allowed if the traveler stood elsewhere.
pub fn Refusal.is_about_traveler(self) -> Bool {
  self is :edge | :no_footing(_) | :too_hot(_) | :traveler_in_the_way(_)
}

// Takes the letter at `offset` from one word, and puts it into another with `gap` letters before
// it.
pub data Shift { giver: Size, offset: Size, receiver: Size, gap: Size }

pub type Action = step(Direction) | shift(Shift)

// A word keeps its place in `things` through every move, so moves name words by that index.
pub type Board {
  pub readonly grid: Grid,
  pub readonly things: List<Thing>,
  pub readonly traveler: Square,
}
  // Every tile is on the board, and two words share a square only if one stands on ground or floats
  // on water.
  claim rules.all_have_room(@grid, @things)
  // The traveler is on the board, and never inside something solid, in open water, or beside a word
  // that burns or has caught fire.
  claim rules.can_stand(@grid, @things, @traveler)

Board is Equal

// Every move builds its result here, so these rules hold whichever move was made.
pub fn Board.new(grid: Grid, take things: List<Thing>, traveler: Square) -> Board {
  claim succeeds
    == (rules.all_have_room(grid, old things) and rules.can_stand(grid, old things, traveler))
  claim if fails reason {
    reason.is_about_traveler() == rules.all_have_room(grid, old things)
  }

  claim if succeeds {
    result.grid == grid and result.things == old things and result.traveler == traveler
  }

  for index, thing in things {
    if placing_refusal(grid, thing, things[..index]) is some(refusal) { fail refusal }
  }

  if standing_refusal(grid, things, fire.burning(things), traveler) is some(refusal) {
    fail refusal
  }

  Board { grid, things, traveler }
}

fn placing_refusal(grid: Grid, thing: Thing, others: [Thing]) -> Refusal? {
  if not grid.has(thing.start) or not grid.has(thing.last_square()) {
    return :off_board(thing.word)
  }

  other = try others.first_where(each => each.clashes_with(thing))
  :clash(thing.word, other.word)
}

fn standing_refusal(grid: Grid, things: [Thing], alight: [Thing], square: Square) -> Refusal? {
  proved require rules.all_have_room(grid, things)
  proved require every thing: Thing { alight.has(thing) == rules.is_on_fire(things, thing) }
  claim (result is none) == rules.can_stand(grid, things, square)
  claim if result is some(reason) { reason.is_about_traveler() }

  if not grid.has(square) { return :edge }
  if top_at(things, square) is some(index) {
    top = things[index]
    if not top.gives_footing(things) { return :no_footing(top.word) }
  }

  :too_hot((try fire.heating(alight, square)).word)
}

// Returns the index of the word that's uppermost on this square.
fn top_at(things: [Thing], square: Square) -> Size? {
  things.find_where(thing => thing.covers(square) and not thing.kind().is_flat)
    else things.find_where(thing => thing.covers(square))
}

pub fn Board.is_shelter(self, square: Square) -> Bool {
  claim result == rules.is_sheltered(@things, square)

  @things.any(thing => thing.kind() is :shelter and thing.covers(square))
}

pub fn Board.is_won(self) -> Bool {
  claim result == rules.is_sheltered(@things, @traveler)

  @is_shelter(@traveler)
}

pub fn Board.play(self, action: Action) -> Board {
  claim if succeeds { has_same_letters(result, self) }

  // An action is allowed just when the rules allow it, and has the result that they give.
  claim if succeeds { rules.leads_to(self, action, result) }
  claim every after: Board {
    if rules.leads_to(self, action, after) { succeeds and result == after }
  }

  match action {
    :step(direction) => @step(direction)
    :shift(shift) => @shift(shift)
  }
}

// A move is an action that changes a word or its place. Walking isn't one, so it costs nothing.
pub fn Board.is_move(self, action: Action) -> Bool {
  match action {
    :step(direction) => @moved_by_step(@traveler, direction) is not none
    :shift(_) => true
  }
}

// Returns each square that the traveler can walk to, nearest first, with the last step of a
// shortest walk there. That's none for the traveler's own square.
pub fn Board.walks(self) -> Map<Square, Direction?> {
  claim every square, last_step in result { is_walk_to(self, square, last_step) }
  claim is_enclosure(self, result.keys())

  alight = fire.burning(@things)
  var walks = Map<Square, Direction?>(), waiting = Deque<Square>()
  walks[@traveler] = none
  waiting.push_back(@traveler)
  while waiting.pop_front() is some(square) {
    invariant every each in waiting.items() { walks.has(each) }
    invariant every each, _ in walks {
      waiting.items().has(each) or has_steps(self, walks, each, Direction.all)
    }

    for at, direction in Direction.all {
      invariant walks.has(@traveler) and has_steps(self, walks, square, Direction.all[..at])
      invariant every each, _ in walks {
        each == square or waiting.items().has(each) or has_steps(self, walks, each, Direction.all)
      }

      invariant every each, last_step in walks { is_walk_to(self, each, last_step) }

      next = square.toward(direction)
      if not walks.has(next) and standing_refusal(@grid, @things, alight, next) is none {
        walks[next] = direction
        waiting.push_back(next)
      }
    }
  }

  walks
}

// Returns the index of the word that a step from this square would move, if there is one.
pub fn Board.moved_by_step(self, from: Square, direction: Direction) -> Size? {
  claim if result is some(index) { index < @things.size }
  claim every i, thing in @things {
    (result == i) == rules.is_moved(@things, thing, from, direction)
  }

  ahead = try top_at(@things, from.toward(direction))
  thing = @things[ahead]
  if thing.kind() is :water {
    underfoot = try top_at(@things, from)
    if @things[underfoot].is_afloat(@things) { underfoot } else { none }
  } else if thing.kind().is_movable and not thing.is_afloat(@things) {
    ahead
  } else {
    none
  }
}

// The traveler goes one square. That pushes a word that's there, or if it's open water, sails the
// word that's underfoot.
pub fn Board.step(self, direction: Direction) -> Board {
  // It does just what the rule says, and is only refused if no board could be the result.
  claim if succeeds { rules.is_step(self, direction, result) }
  claim every after: Board {
    if rules.is_step(self, direction, after) { succeeds and result == after }
  }

  // The rule says neither of these outright, so they'd catch a mistake in it. No letter is made or
  // lost, and no step moves two words.
  claim if succeeds { has_same_letters(result, self) }
  claim if succeeds {
    every i, thing in @things {
      every j in 0..i { result.things[i] == thing or result.things[j] == @things[j] }
    }
  }

  var things = copy @things
  if @moved_by_step(@traveler, direction) is some(index) {
    things[index].start = @resting_place(index, direction)
  }

  Board.new(@grid, things, @traveler.toward(direction))
}

// Returns where a word that's pushed comes to a stop, or fails if it can't go even one square.
fn Board.resting_place(self, index: Size, direction: Direction) -> Square {
  require index < @things.size

  claim succeeds == rules.has_room_along(self, index, direction, 1)
  claim if succeeds { rules.comes_to_rest(self, index, direction, result) }

  var others = copy @things
  var thing = others.remove(index).moved(direction)
  if placing_refusal(@grid, thing, others) is some(refusal) { fail refusal }
  spec var squares = 1
  while thing.kind() is :rolls and placing_refusal(@grid, thing.moved(direction), others) is none {
    invariant thing.word == @things[index].word and squares >= 1
    invariant rules.is_along(@things[index].start, direction, squares, thing.start)
    invariant every n in 1..=squares { rules.has_room_along(self, index, direction, n) }
    invariant thing.kind() is :rolls or squares == 1

    thing = thing.moved(direction)
    spec squares += 1
  }

  thing.start
}

// Both words keep their first square, so they shrink and grow at their right ends. The giver
// shrinks first.
pub fn Board.shift(self, shift: Shift) -> Board {
  require shift.giver < @things.size and shift.offset < @things[shift.giver].word.size()
  require shift.receiver < @things.size and shift.gap <= @things[shift.receiver].word.size()

  // It does just what the rule says, and is only refused if no board could be the result.
  claim if succeeds { rules.is_shift(self, shift, result) }
  claim every after: Board {
    if rules.is_shift(self, shift, after) { succeeds and result == after }
  }

  // Where the traveler stands makes no difference to the words, or to any other kind of refusal.
  claim every after: Board {
    if after.grid == @grid and rules.respells(@things, shift, after.things) {
      (succeeds and result.things == after.things) or (fails reason and reason.is_about_traveler())
    }
  }

  // The rule says neither of these outright, so they'd catch a mistake in it. No letter is made or
  // lost, and whatever square a word has gained, it has to itself.
  claim if succeeds { has_same_letters(result, self) }
  claim if succeeds {
    every i, thing in @things {
      every square: Square {
        if result.things[i].covers(square) and not thing.covers(square) {
          square != @traveler
            and every j, other in result.things { j == i or not other.covers(square) }
        }
      }
    }
  }

  if shift.giver == shift.receiver { fail Refusal.same_word }
  giver = @things[shift.giver].word
  receiver = @things[shift.receiver]
  shorter = listed(giver.without(shift.offset))
  longer = listed(receiver.word.with_letter(giver.letters()[shift.offset], shift.gap))

  var things = copy @things
  things[shift.giver].word = shorter
  needed = receiver.square_past_end()
  if top_at(things, needed) is some(index) { fail Refusal.no_room(longer, things[index].word) }
  if needed == @traveler { fail Refusal.traveler_in_the_way(longer) }

  things[shift.receiver].word = longer
  Board.new(@grid, things, @traveler)
}

fn listed(letters: [u8]) -> Word {
  Word.find(letters) else fail Refusal.unlisted(letters.utf8_lossy())
}

// Returns each way to put this letter into another word that leaves both of them listed. There may
// be no room for some of them.
pub fn Board.shifts_of(self, giver: Size, offset: Size) -> List<Shift> {
  require giver < @things.size and offset < @things[giver].word.size()

  // Each one moves this letter and no other, into a gap of another word.
  claim every offered in result {
    offered.giver == giver
      and offered.offset == offset
      and offered.receiver != giver
      and offered.receiver < @things.size
      and offered.gap <= @things[offered.receiver].word.size()
  }

  // No legal shift of this letter is missing, though another gap may give the same board.
  claim every shift: Shift {
    every after: Board {
      if shift.giver == giver
          and shift.offset == offset
          and rules.respells(@things, shift, after.things) {
        any offered in result {
          offered.receiver == shift.receiver and rules.respells(@things, offered, after.things)
        }
      }
    }
  }

  var shifts = List<Shift>()
  word = @things[giver].word
  if Word.find(word.without(offset)) is none { return shifts }
  letter = word.letters()[offset]
  for receiver, thing in @things {
    invariant every i in 0..receiver {
      i == giver or has_each_gap(shifts, giver, offset, i, @things[i].word, letter)
    }

    if receiver == giver { continue }
    spec earlier = shifts
    gaps = thing.word.gaps_for(letter)
    for at, gap in gaps {
      invariant every shift in earlier { shifts.has(shift) }
      invariant every done in gaps[..at] {
        shifts.has(Shift { giver, offset, receiver, gap: done })
      }

      shifts.push(Shift { giver, offset, receiver, gap })
    }
  }

  prove every shift: Shift {
    every after: Board {
      if shift.giver == giver
          and shift.offset == offset
          and rules.respells(@things, shift, after.things) {
        any offered in shifts {
          offered.receiver == shift.receiver and rules.respells(@things, offered, after.things)
        }
      }
    }
  } by {
    prove has_each_gap(shifts, giver, offset, shift.receiver, @things[shift.receiver].word, letter)
    prove has_inserted(
      after.things[shift.receiver].word,
      @things[shift.receiver].word,
      letter,
      shift.gap,
    )
  }

  shifts
}
