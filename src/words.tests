fn kind_of(text: Str) -> Kind? { Word.find(text).map(word => word.kind()) }

test kind_of {
  "BROOK"   => :water
  "BOOK"    => :slides
  "CAT"     => :blocks
  "CART"    => :rolls
  "DESSERT" => :blocks
  "DESERT"  => :ground
  "BOAT"    => :floats
  "FIRE"    => :burns
  "BROK"    => none
  "cat"     => none
  ""        => none
  "ZZZ"     => none
}

test "every word is listed once, in capitals, and can be found" {
  for word in Word.all() {
    expect Word.find(word.letters()) == word
    expect word.size() >= 2 and word.letters().all(letter => letter is 'A'..='Z')
  }
}
