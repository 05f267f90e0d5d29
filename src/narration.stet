// What the traveler says about words, moves and refusals.
import ./board { Board, Refusal, Shift }
import ./designs { BadEdit }
import ./hints { Doubt, Hint }
import ./scenes { NoPar }
import ./words { Kind, Word }

// Completes a sentence that begins with a word.
pub table behavior(kind: Kind) -> Str {
  :blocks  => "won't budge"
  :slides  => "slides when it's pushed"
  :rolls   => "rolls until something stops it"
  :floats  => "floats"
  :burns   => "burns"
  :kindles => "catches fire from its neighbors"
  :water   => "is too deep to wade"
  :ground  => "can be walked on"
  :shelter => "gives me shelter"
}

pub fn describe(word: Word) -> Text { "{word.text()} {behavior(word.kind())}." }

pub fn refusal(reason: Refusal) -> Text {
  match reason {
    :off_board(word) => "The {word.text()} would go over the edge."
    :clash(word, other) => clash(word, other)
    :edge => "That's the edge of the world."
    :no_footing(word) => match word.kind() {
      :water => "I can't swim in the {word.text()}."
      :burns => "I can't stand in the {word.text()}."
      else => "The {word.text()} is solid. I can't stand there."
    }
    :too_hot(word) => "It's too hot to stand beside the burning {word.text()}."
    :same_word => "A letter has to go to another word."
    :unlisted(spelling) => "That would leave {spelling}, which isn't in the word list."
    :no_room(word, other) => "There's no room for {word.text()}: the {other.text()} is in the way."
    :traveler_in_the_way(word) => "There's no room for {word.text()}: I'm standing in the way."
  }
}

fn clash(word: Word, other: Word) -> Text {
  (top, bottom) = if word.kind() is :water { (other, word) } else { (word, other) }
  if bottom.kind() is :water and not top.kind().is_flat {
    "The {top.text()} wouldn't float on the {bottom.text()}."
  } else {
    "The {word.text()} and the {other.text()} can't share a square."
  }
}

pub fn bad_edit(reason: BadEdit) -> Text {
  match reason {
    :unlisted(spelling) => "{spelling} isn't in the word list."
    :off_board(word) => refusal(:off_board(word))
    :overlap(word, other) => "The {word.text()} would overlap the {other.text()}."
    :on_traveler(word) =>
      "The traveler would overlap the {word.text()}, and has to start on an empty square."
    :beside_fire => "The traveler can't start beside a fire."
    :flawed(prose, :unprintable) => "A {prose.name} can only have printable ASCII characters."
    :flawed(prose, :too_short) => "A {prose.name} can't be empty."
    :flawed(prose, :too_long) => "A {prose.name} can't have more than {prose.max_size} characters."
  }
}

pub table no_par(reason: NoPar) -> Str {
  :no_way      => "There's no way to shelter in this scene."
  :cannot_tell => "I can't tell if this scene can be solved. Try fewer loose words, or less room."
}

// Describes the word under the cursor, and what it would be without that letter.
pub fn pointing(word: Word, offset: Size) -> Text {
  rest = Word.find(word.without(offset)) else return describe(word)
  "{describe(word)} Without this {Char(word.letters()[offset])}, it's {rest.text()}."
}

pub fn cannot_lift(word: Word, offset: Size) -> Text {
  rest = word.without(offset)
  if Word.find(rest) is none { return refusal(:unlisted(rest.utf8_lossy())) }
  "No other word here makes a listed word with that {Char(word.letters()[offset])}."
}

// Says what a shift has done, given the board that it led to.
pub fn shifted(after: Board, shift: Shift) -> Text {
  "{describe(after.things[shift.giver].word)} {describe(after.things[shift.receiver].word)}"
}

pub fn arrival(moves: Size, fewest: Size) -> Text {
  verdict = if moves == fewest {
    "It can't be done in fewer."
  } else {
    "It can be done in {fewest}."
  }

  "Shelter at last, in {moves.with_noun("move", "moves")}! {verdict}"
}

// Points toward a shift without giving it away. Other advice has nothing to hide.
pub fn nudge(position: Board, hint: Hint) -> Text? {
  :shift(shift) = hint.advice else return none
  "Hint: the {position.things[shift.giver].word.text()} has a letter to spare. Press h again for more."
}

pub fn advice(position: Board, hint: Hint) -> Text {
  match hint.advice {
    :finish => "Hint: the way is clear. Follow the arrows."
    :push(index, direction) =>
      "Hint: push the {position.things[index].word.text()} {direction.name}."
    :sail(index, direction) =>
      "Hint: sail the {position.things[index].word.text()} {direction.name}."
    :shift(shift) => {
      giver = position.things[shift.giver].word
      receiver = position.things[shift.receiver].word
      letter = giver.letters()[shift.offset]
      longer = receiver.with_letter(letter, shift.gap).utf8_lossy()
      first = if hint.walk.is_empty() { "" } else { "follow the arrows, and then " }
      "Hint: {first}move the {Char(letter)} from {giver.text()} to {receiver.text()}, to make {longer}."
    }
    :undo(count) => retreat(count, hint.doubt)
  }
}

fn retreat(count: Size, doubt: Doubt?) -> Text {
  moves = count.with_noun("move", "moves")
  if doubt == :about_way {
    times = if count == 1 { "once" } else { "{count} times" }
    return "I can't tell if I can reach shelter from here. Press u {times} to take back {moves}, and then I can show the way."
  }

  times = if count == 1 { "" } else { " {count} times" }
  caveat = if doubt == :about_count { " I can't tell if fewer would do." } else { "" }
  "There's no way to shelter from here. Press u{times} to take back {moves}.{caveat}"
}
