// The rules as the claims state them, a tile at a time. Nothing here runs, and it shares only the
// word list and the directions with the code that it judges.
import ./grid { Square }
import ./things { Thing }

// The columns of a word's tiles run from its start up to this one.
spec fn end_of(thing: Thing) -> Int { thing.start.column + thing.word.size() }

pub spec fn lies_on(thing: Thing, column: Int, row: Int) -> Bool {
  row == thing.start.row and thing.start.column <= column < end_of(thing)
}

// Whether the word has a tile above, below or to one side of this square.
pub spec fn borders(thing: Thing, column: Int, row: Int) -> Bool {
  lies_on(thing, column, row - 1)
    or lies_on(thing, column, row + 1)
    or lies_on(thing, column - 1, row)
    or lies_on(thing, column + 1, row)
}

pub spec fn adjoins(thing: Thing, other: Thing) -> Bool {
  any column in thing.start.column..end_of(thing) { borders(other, column, thing.start.row) }
}

pub spec data Links { count: Int }

// Whether fire reaches this word through a chain of at most `links` dry words.
pub spec fn fire_reaches(things: [Thing], thing: Thing, links: Int) -> Bool {
  decreases links

  things.has(thing)
    and (thing.kind() is :burns
      or (links > 0 and thing.kind() is :kindles and any source in things {
        adjoins(thing, source) and fire_reaches(things, source, links - 1)
      }))
}

// A word is on fire if it burns, or if it kindles and adjoins one that's on fire.
pub spec fn is_on_fire(things: [Thing], thing: Thing) -> Bool {
  any links: Links { fire_reaches(things, thing, links.count) }
}

pub spec fn is_hot(things: [Thing], square: Square) -> Bool {
  any thing in things {
    is_on_fire(things, thing) and borders(thing, square.column, square.row)
  }
}
