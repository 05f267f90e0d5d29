// How much work each part of a search counts for. A search is limited by this and not by time, so
// that a scene gets the same verdict everywhere.
//
// A crowded board is slower to search than a bare one, so each cost depends on the words. The
// weights were fitted to timings of several hundred boards, in which a unit took about a
// nanosecond. Changing any of these numbers can change a file's verdict.
import ./things { Thing }
import ./words { Word }

// For one verdict.
pub const limit = 3_500_000_000

// A hint gets a little more, so that after one search gives up there's some left for earlier
// boards.
pub fn for_hint(search_limit: Int) -> Int { search_limit + search_limit / 8 }

// For a search that's only to improve on a way that's known. That's too little to be felt, and
// enough for any position in the built-in scenes.
pub fn for_second_look(search_limit: Int) -> Int { search_limit / 100 }

// Finding and keeping the squares that the traveler can walk to.
pub fn of_walking(things: [Thing], squares: Size) -> Int { 1000 + 8 * squares * (things.size + 20) }

// Asking whether a position has been seen.
pub fn of_looking_up(things: [Thing]) -> Int { 8 * things.size }

// Making a move, whose result is checked for overlaps and for fire.
pub fn of_moving(things: [Thing]) -> Int {
  things.size * (things.size + 6 * things.count(thing => thing.kind() is :burns | :kindles))
}

// Finding the letters that can be spared, and trying each of them in every gap.
pub fn of_listing_shifts(things: [Thing]) -> Int {
  gaps = things.sum(thing => thing.word.size())
  gaps * (300 + 75 * things.sum(thing => spare_letters[thing.word]))
}

const spare_letters = Map.of(Word.all(), word => (word, count_spare_letters(word)))

fn count_spare_letters(word: Word) -> Size {
  List
    .filled_by(word.size(), offset => word.without(offset))
    .count(rest => Word.find(rest) is not none)
}
