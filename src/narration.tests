import ./helpers { word }

test "a clash with water is about floating, whichever word came first" {
  expect refusal(:clash(word("BAT"), word("SEA"))) == "The BAT wouldn't float on the SEA."
  expect refusal(:clash(word("SEA"), word("BAT"))) == "The BAT wouldn't float on the SEA."
  expect refusal(:clash(word("BOOK"), word("OAK"))) == "The BOOK and the OAK can't share a square."
}

test refusal {
  :off_board(word("BOOK"))           => "The BOOK would go over the edge."
  :edge                              => "That's the edge of the world."
  :no_footing(word("FIRE"))          => "I can't stand in the FIRE."
  :no_footing(word("OAK"))           => "The OAK is solid. I can't stand there."
  :too_hot(word("HEDGE"))            => "It's too hot to stand beside the burning HEDGE."
  :traveler_in_the_way(word("CART")) => "There's no room for CART: I'm standing in the way."
}

fn described(text: Str) -> Text { describe(word(text)) }

// The claims take each word's kind on trust, so this has a word of every family.
test described {
  "ROCK"    => "ROCK won't budge."
  "OAK"     => "OAK won't budge."
  "CAT"     => "CAT won't budge."
  "DESSERT" => "DESSERT won't budge."
  "BOOK"    => "BOOK slides when it's pushed."
  "CART"    => "CART rolls until something stops it."
  "BOAT"    => "BOAT floats."
  "FIRE"    => "FIRE burns."
  "HEDGE"   => "HEDGE catches fire from its neighbors."
  "BROOK"   => "BROOK is too deep to wade."
  "DESERT"  => "DESERT can be walked on."
  "HOME"    => "HOME gives me shelter."
}

test retreat {
  1, none         => "There's no way to shelter from here. Press u to take back 1 move."
  3, :about_count => "There's no way to shelter from here. Press u 3 times to take back 3 moves. I can't tell if fewer would do."
  2, :about_way   => "I can't tell if I can reach shelter from here. Press u 2 times to take back 2 moves, and then I can show the way."
}
