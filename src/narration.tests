import ./helpers { word }

test "a clash with water is about floating, whichever word came first" {
  expect refusal(:clash(word("BAT"), word("SEA"))) == "The BAT wouldn't float on the SEA."
  expect refusal(:clash(word("SEA"), word("BAT"))) == "The BAT wouldn't float on the SEA."
  expect refusal(:clash(word("BOOK"), word("OAK"))) == "The BOOK and the OAK can't share a square."
}
