import ./helpers { picture, word }
import ./maps

// Takes a step for each of the letters u, d, l and r.
fn Board.after(self, steps: Str) -> Board {
  var position = self
  for letter in steps.bytes {
    direction = Direction.all.first_where(each => each.name[0] == letter) else panic("not a step")
    position = position.step(direction)
  }

  position
}

fn after(map: Str, steps: Str) -> Text { picture(maps.read(map).after(steps)) }

test "the traveler walks on empty squares and ground" {
  expect after("@.. ...", "rrdl") == "... .@."
  expect after("@Desert.", "rrrrrrr") == ".Desert@"
}

test "the edge, water and words that block stop the traveler" {
  expect after("@", each("u", "d", "l", "r")) fails Refusal.edge
  expect after("@Brook", "r") fails Refusal.no_footing(word("BROOK"))
  expect after("@Dessert.", "r") fails Refusal.no_footing(word("DESSERT"))
}

test "a word that slides goes one square" {
  expect after("@Book..", "r") == ".@Book."
  expect after(".... .... Book ..@.", "u") == ".... Book ..@. ...."
  expect after("@BookSand", "rr") == "..@Booknd"
}

test "a word that rolls goes until something stops it" {
  expect after("@Cart...", "r") == ".@..Cart"
  expect after("@Cart..Sea", "r") == ".@.CartSea"
  expect after("@Cart.Sand..Hat", "r") == ".@....SaCartHat"
}

test "a word with no room isn't pushed, and doesn't push another" {
  expect after("@Book", "r") fails Refusal.off_board(word("BOOK"))
  expect after("@BookHat.", "r") fails Refusal.clash(word("BOOK"), word("HAT"))
  expect after("@CartSea", "r") fails Refusal.clash(word("CART"), word("SEA"))
  expect after("@BookHut", "r") fails Refusal.clash(word("BOOK"), word("HUT"))
}

test "the scene is won on any tile of a shelter" {
  start = maps.read("Hut ... .@.")
  expect not start.after("u").is_won()
  expect start.after(each("uu", "luu", "ruu")).is_won()
}

// Moves a letter between the map's first two words.
fn shifted(map: Str, offset: Size, gap: Size) -> Board {
  maps.read(map).shift(Shift { giver: 0, offset, receiver: 1, gap })
}

test "the R of a BROOK makes a CAT a CART, and both behave as they're now spelled" {
  position = shifted("@Brook. .Cat...", 1, 2)
  expect picture(position) == "@Book.. .Cart.."
  expect picture(position.after("r")) == ".@Book. .Cart.."
  expect picture(position.after("dr")) == ".Book.. .@.Cart"

  back = position.shift(Shift { giver: 1, offset: 2, receiver: 0, gap: 1 })
  expect back == maps.read("@Brook. .Cat...")
}

test "a DESSERT becomes a DESERT that can be walked on" {
  expect picture(shifted("@Dessert Nail....", 2, 0).after("rr")) == ".D@sert. Snail..."
}

test "both words have to be listed afterward" {
  expect shifted("@Brook Cat...", 2, 1) fails Refusal.unlisted("BROK")
  expect shifted("@Brook Cat...", 1, 1) fails Refusal.unlisted("CRAT")
}

test "a word can't give a letter to itself" {
  shift = Shift { giver: 0, offset: 1, receiver: 0, gap: 1 }
  expect maps.read("@Brook.").shift(shift) fails Refusal.same_word
}

test "a word can't grow into a word, flat ground, the traveler or the edge" {
  expect shifted("Brook@ CatOak", 1, 2) fails Refusal.no_room(word("CART"), word("OAK"))
  expect shifted("Brook@. CatSand", 1, 2) fails Refusal.no_room(word("CART"), word("SAND"))
  expect shifted("Brook Cat@.", 1, 2) fails Refusal.traveler_in_the_way(word("CART"))
  expect shifted("Brook @.Cat", 1, 2) fails Refusal.off_board(word("CART"))
}

test "ground can't turn into something else under the traveler, or under a word" {
  shift = Shift { giver: 0, offset: 0, receiver: 1, gap: 2 }
  walker = maps.read("Snail... @Desert.").after("r")
  expect walker.shift(shift) fails Refusal.no_footing(word("DESSERT"))

  covered = maps.read("Snail... Desert.. Hat..... @.......").after("u")
  expect covered.shift(shift) fails Refusal.clash(word("HAT"), word("DESSERT"))
}

test "a letter's shifts are those that leave two listed words" {
  position = maps.read("BrookCatOakBook@")
  expect position.shifts_of(0, 0) == []
  expect position.shifts_of(0, 1).map(shift => (shift.receiver, shift.gap)) == [(1, 2), (3, 1)]
}

test "a word that floats is pushed onto water, and then it's walked on" {
  ford = "..... River Boat. .@..."
  expect after(ford, "u") == "..... Boatr .@... ....."
  expect after(ford, "uur") == "..... Bo@tr ..... ....."
  expect after(ford, "uuu") == ".@... Boatr ..... ....."
  expect after(ford, "urrru") fails Refusal.no_footing(word("RIVER"))
}

test "a step toward open water sails the boat" {
  lake = "....... Stream. Lagoon. Boat... .@....."
  expect after(lake, "uuu") == "....... B@atam. Lagoon. ....... ......."
  expect after(lake, "uurrr") == "....... Stream. LBoa@n. ....... ......."
  expect after("Sea. Lake Boat ..@.", "uuud") == "Sea. Bo@t .... ...."
  expect after("SeaOak Stream Boat.. @.....", "uuu") fails Refusal.clash(word("BOAT"), word("OAK"))
}

test "a boat on water can't turn into something that sinks" {
  afloat = maps.read("River Boat. @.... Cat..").after("u")
  shift = Shift { giver: 1, offset: 1, receiver: 2, gap: 1 }
  expect afloat.shift(shift) fails Refusal.clash(word("BAT"), word("RIVER"))
}

test "a boat whose water has gone is pushed again" {
  afloat = maps.read("........ Brook... ....Boat ....@... Cat.....").after("u")
  expect picture(afloat.after("u")) == "........ Broo@oat ........ ........ Cat....."

  aground = afloat.shift(Shift { giver: 0, offset: 1, receiver: 2, gap: 2 })
  expect picture(aground.after("u")) == "....Boat Book@... ........ ........ Cart...."
}

test "the squares beside a fire are too hot, but its corners aren't" {
  camp = "@..... .Fire. ......"
  expect after(camp, each("r", "d")) fails Refusal.too_hot(word("FIRE"))
  expect after("...... Fire.@", "l") fails Refusal.too_hot(word("FIRE"))
  expect after("...... Fire.@", "ul") == "....@. Fire.."
}

test "fire spreads along a chain of dry words, in whatever order they're listed" {
  expect after("@.HayHedge .......Hay ......Fire", "r") fails Refusal.too_hot(word("HAY"))
  expect after("@.HayHedge .......Oak ......Fire", "r") == ".@HayHedge .......Oak ......Fire"
  expect after("@.Hay.... .....Fire", "r") == ".@Hay.... .....Fire"
}

test "a fire goes out with its spelling, and can't be lit beside the traveler" {
  there = Shift { giver: 0, offset: 3, receiver: 2, gap: 3 }
  doused = maps.read("FireHay.. Pin.....@").shift(there).after("ll")
  expect picture(doused) == "Fir.Hay.. Pine..@.."

  back = Shift { giver: 2, offset: 3, receiver: 0, gap: 3 }
  expect doused.shift(back) fails Refusal.too_hot(word("HAY"))
}
