fn kind_of(text: Str) -> Kind? { Word.find(text).map(word => word.kind()) }

test kind_of {
  "BROOK"   => :water
  "BOOK"    => :slides
  "CAT"     => :blocks
  "CART"    => :rolls
  "DESSERT" => :blocks
  "DESERT"  => :ground
  "BOAT"    => :floats
  "FIRE"    => :burns
  "BROK"    => none
  "cat"     => none
  ""        => none
  "ZZZ"     => none
}

test "every word is listed once, in capitals, and can be found" {
  for word in Word.all() {
    expect Word.find(word.letters()) == word
    expect word.size() >= 2 and word.letters().all(letter => letter is 'A'..='Z')
  }
}

fn gaps(text: Str, letter: u8) -> List<Size> {
  (Word.find(text) else panic("unlisted")).gaps_for(letter)
}

test gaps {
  "CAT", 'R'    => [2]
  "CAT", 'Z'    => []
  "NAIL", 'S'   => [0]
  "FIR", 'E'    => [3]
  "DESERT", 'S' => [2]
}
