// A scene as its file has it: a title line, a story line and a map. It may have no way to shelter.
// This file has its edits.
part design_reader

import ./board { Board }
import ./grid { Grid, Square }
import ./maps { MapError }
import ./rules
import ./things { Thing }
import ./words { Word }

const max_columns = 14
const max_rows = 8

// The two lines of text above the map.
pub table Prose | line: Int | min_size: Size | max_size: Size {
  title         | 1         | 1              | 17
  story         | 2         | 0              | 200
}

pub type Flaw = unprintable | too_short | too_long

// Returns why this text can't be the title or the story, whether it's typed or read from a file.
fn Prose.flaw_in(self, text: [u8]) -> Flaw? {
  if not text.all(byte => byte is ' '..='~') { return :unprintable }
  if text.size < @min_size { return :too_short }
  if text.size > @max_size { return :too_long }
  none
}

pub type Design { pub readonly title: Text, pub readonly story: Text, pub readonly board: Board }

Design is Equal

pub fn Design.untitled() -> Design {
  grid = Grid { columns: max_columns, rows: max_rows }
  empty = Board.new(grid, [], Square { column: 0, row: max_rows - 1 }) catch _ {
    panic("the traveler can stand anywhere on an empty board")
  }

  Design { title: "Untitled", story: "", board: empty }
}

pub fn Design.text_of(self, prose: Prose) -> Str {
  match prose {
    :title => @title
    :story => @story
  }
}

pub fn Design.file_text(self) -> Text {
  "{@title}\n{@story}\n{maps.draw_rows(@board).join("\n")}\n"
}

// Why a file couldn't hold an edit. A file has one thing on a square, so this is stricter than
// play, in which a word or the traveler can stand on ground.
pub type BadEdit =
  | unlisted(Text)
  | off_board(Word)
  | overlap(Word, Word)
  | on_traveler(Word)
  | beside_fire
  | flawed(Prose, Flaw)

spec fn Design.has_same_setting(self, other: Design) -> Bool {
  @title == other.title and @story == other.story and @board.grid == other.board.grid
}

// `spelling` is in capitals.
pub fn Design.with_word(self, spelling: Str, start: Square) -> Design {
  // It adds that word there, and nothing else changes.
  claim if succeeds {
    @has_same_setting(result) and result.board.traveler == @board.traveler and every thing: Thing {
      result.board.things.has(thing)
        == (@board.things.has(thing)
          or (thing.start == start and thing.word.letters() == spelling.bytes))
    }
  }

  word = Word.find(spelling) else fail BadEdit.unlisted(spelling)
  thing = Thing { word, start }
  if not @board.grid.has(start) or not @board.grid.has(thing.last_square()) {
    fail BadEdit.off_board(word)
  }

  if @board.things.first_where(each => each.overlaps(thing)) is some(other) {
    fail BadEdit.overlap(word, other.word)
  }

  @with_board(@board.things + [thing], @board.traveler)
}

pub fn Design.without_word_at(self, square: Square) -> Design {
  claim if succeeds {
    @has_same_setting(result) and result.board.traveler == @board.traveler and every thing: Thing {
      result.board.things.has(thing)
        == (@board.things.has(thing) and not rules.lies_on(thing, square.column, square.row))
    }
  }

  @with_board(@board.things.filter(thing => not thing.covers(square)), @board.traveler)
}

pub fn Design.with_traveler(self, square: Square) -> Design {
  require @board.grid.has(square)

  claim if succeeds {
    @has_same_setting(result)
      and result.board.traveler == square
      and every thing: Thing { result.board.things.has(thing) == @board.things.has(thing) }
  }

  @with_board(@board.things, square)
}

pub fn Design.with_prose(self, prose: Prose, text: Str) -> Design {
  // It sets that text, and nothing else changes.
  claim if succeeds {
    identical(result.board, @board)
      and result.title == (if prose is :title { text } else { @title[..] })
      and result.story == (if prose is :story { text } else { @story[..] })
  }

  // It takes just what a file can have. The numbers are written out to catch a slip in `Prose`.
  claim succeeds
    == ((every byte in text.bytes { 32 <= byte <= 126 })
      and if prose is :title { 1 <= text.size <= 17 } else { text.size <= 200 })

  if prose.flaw_in(text) is some(flaw) { fail BadEdit.flawed(prose, flaw) }
  match prose {
    :title => Design { ..self, title: text }
    :story => Design { ..self, story: text }
  }
}

// The words are kept in the order that a file gives them. The solver tries them in that order, so
// any other could give the workshop a different verdict from the saved file.
fn Design.with_board(self, things: [Thing], traveler: Square) -> Design {
  if things.first_where(thing => thing.covers(traveler)) is some(thing) {
    fail BadEdit.on_traveler(thing.word)
  }

  in_order = things.sorted_by(thing => (thing.start.row, thing.start.column))
  edited = Board.new(@board.grid, in_order, traveler) catch reason {
    // Each edit has seen to it that everything is on the board and no words overlap, and the
    // traveler is on an empty square. That leaves just one rule to break.
    if reason is not :too_hot(_) { panic("only heat can refuse a board that a file could hold") }
    fail BadEdit.beside_fire
  }

  Design { ..self, board: edited }
}
