import ./helpers { picture, word }
import ./maps

// Takes a step for each of the letters u, d, l and r.
fn Board.after(self, steps: Str) -> Board {
  var position = self
  for letter in steps.bytes {
    direction = Direction.all.first_where(each => each.name[0] == letter) else panic("not a step")
    position = position.step(direction)
  }

  position
}

fn after(map: Str, steps: Str) -> Text { picture(maps.read(map).after(steps)) }

test "the traveler walks on empty squares and ground" {
  expect after("@.. ...", "rrdl") == "... .@."
  expect after("@Desert.", "rrrrrrr") == ".Desert@"
}

test "the edge, water and words that block stop the traveler" {
  expect after("@", each("u", "d", "l", "r")) fails Refusal.edge
  expect after("@Brook", "r") fails Refusal.no_footing(word("BROOK"))
  expect after("@Dessert.", "r") fails Refusal.no_footing(word("DESSERT"))
}

test "a word that slides goes one square" {
  expect after("@Book..", "r") == ".@Book."
  expect after(".... .... Book ..@.", "u") == ".... Book ..@. ...."
  expect after("@BookSand", "rr") == "..@Booknd"
}

test "a word that rolls goes until something stops it" {
  expect after("@Cart...", "r") == ".@..Cart"
  expect after("@Cart..Sea", "r") == ".@.CartSea"
  expect after("@Cart.Sand..Hat", "r") == ".@....SaCartHat"
}

test "a word with no room isn't pushed, and doesn't push another" {
  expect after("@Book", "r") fails Refusal.off_board(word("BOOK"))
  expect after("@BookHat.", "r") fails Refusal.clash(word("BOOK"), word("HAT"))
  expect after("@CartSea", "r") fails Refusal.clash(word("CART"), word("SEA"))
  expect after("@BookHut", "r") fails Refusal.clash(word("BOOK"), word("HUT"))
}

test "the scene is won on any tile of a shelter" {
  start = maps.read("Hut ... .@.")
  expect not start.after("u").is_won()
  expect start.after(each("uu", "luu", "ruu")).is_won()
}
