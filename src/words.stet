// The built-in word list, which says how each word behaves.

pub table Kind | is_flat: Bool | is_movable: Bool {
  blocks       | false         | false
  slides       | false         | true
  rolls        | false         | true
  floats       | false         | true
  burns        | false         | false
  kindles      | false         | false
  water        | true          | false
  ground       | true          | false
  shelter      | false         | false
}

// Families of one kind behave alike, and differ only in how they're drawn.
pub table Family | kind: Kind {
  stone          | :blocks
  tree           | :blocks
  creature       | :blocks
  sweet          | :blocks
  goods          | :slides
  roller         | :rolls
  vessel         | :floats
  flame          | :burns
  tinder         | :kindles
  water          | :water
  ground         | :ground
  shelter        | :shelter
}

// A new word may open a shortcut in a scene. The scenes' tests will say so.
table spellings(family: Family) -> Str {
  :stone    => """
    BLUFF BUTTE CAIRN CLIFF CORAL CRAG CRATER DAM FENCE GATE GRATE HILL MESA MOUNTAIN PEAK POST
    RAIL RANGE RIDGE ROCK SINK SPIRE STAR STONE TOR TOWER WALL WELL
    """
  :tree     => "ASPEN BIRCH CACTUS CEDAR ELM FIR FOREST GROVE OAK PALM PINE PLANT TREE WILLOW YEW"
  :creature => """
    ANT APE BARON BAT BEAR BOAR BRIDE CAT COW CRAB CROW DIVER DRIVER EEL GOAT HORSE MICE OWL RAM
    RAT ROOK SEAL SNAIL TEAM WAITER
    """
  :sweet    => "CAKE DESSERT PIE TART"
  :goods    => """
    BADGE BAIT BAR BARK BED BELL BLAZER BOOK BOOT BOWL BREAD BROOM CAN CANE CAP CAPE CARD CHAIR
    CLAMP CLOAK CLOCK CLOG COAT COT CRATE FLAKE FRIDGE HAT HEART HEEL HELM HOE HOSE INK LACE LOCK
    MAT NAIL OAR OAT PAN PEAR PIN PLAN POD POT RACK RAG RICE ROD RUM SEAT SHOE SPEAR STEM TABLE
    TACK TEA TIE WEDGE
    """
  :roller   => """
    BALL BARREL BEAD BOULDER BUS CAB CAR CART DICE DRUM GRAPE ORANGE PEA PEARL PLANE PLANET REEL
    SPOOL TIRE TRAIN TRAM VAN WAGON WHEEL
    """
  :vessel   => "ARK BARGE BOARD BOAT CANOE CORK CRAFT ICE LOG PLANK RAFT SCOW SHIP"
  :flame    => "BLAZE COAL EMBER FIRE FLAME HEARTH HEAT LAMP LAVA OVEN SPARK STEAM STOVE TORCH"
  :tinder   => "BRUSH BUSH GORSE HAY HEATH HEDGE REED STRAW THORN WHEAT"
  :water    => "BAY BROOK CANAL CREEK LAGOON LAKE MOAT OCEAN POND POOL RAIN RIVER SEA STREAM WATER"
  :ground   => """
    BEACH BRIDGE COAST DESERT EARTH EDGE LANE LAWN LEDGE MEADOW PARK PATCH PATH PIER PLACE PLAIN
    ROAD SAND STAIR TRACK TRAIL
    """
  :shelter  => "BARN CABIN CAMP CASTLE CAVE HOME HOUSE HUT INN PALACE SHACK STABLE TENT"
}

type Entry { text: Text, family: Family } where text.size > 0

fn sorted_entries() -> List<Entry> {
  var all = List<Entry>()
  for family in Family.all {
    for text in spellings(family).words() { all.push(Entry { text, family }) }
  }

  all.sorted_by(entry => entry.text[..])
}

// The build fails if a word is listed twice.
type Entries = List<Entry>
  where every j in 0..it.size {
    every i in 0..j { it[i].text.bytes < it[j].text.bytes }
  }

const entries: Entries = sorted_entries()

// A word is nothing but a place in the list. So it can't be unlisted, and it has no behavior of its
// own that could fall out of step with its spelling.
pub type Word { index: Size } where index < entries.size

Word is Equal

pub fn Word.find(letters: [u8]) -> Word? {
  claim if result is some(word) { word.letters() == letters }
  claim every word: Word {
    if word.letters() == letters { result == word }
  }

  index = entries.partition_point(entry => entry.text.bytes < letters)
  if index < entries.size and entries[index].text.bytes == letters { Word { index } } else { none }
}

// Returns every word, in alphabetical order.
pub fn Word.all() -> List<Word> { List.filled_by(entries.size, index => Word { index }) }

pub fn Word.text(self) -> Str { entries[@index].text }
pub fn Word.letters(self) -> [u8] { @text().bytes }
pub fn Word.size(self) -> Size { @letters().size }
pub fn Word.family(self) -> Family { entries[@index].family }
pub fn Word.kind(self) -> Kind { @family().kind }

pub fn Word.without(self, offset: Size) -> List<u8> {
  var letters = copy @letters()
  _ = letters.remove(offset)
  letters
}

pub fn Word.with_letter(self, letter: u8, gap: Size) -> List<u8> {
  var letters = copy @letters()
  letters.insert(gap, letter)
  letters
}

// Returns a gap for each listed word that this letter could make. Both sides of a letter that's the
// same make the same word, so only the first counts.
pub fn Word.gaps_for(self, letter: u8) -> List<Size> {
  claim every gap in result { gap <= @size() }
  claim every gap in 0..=@size() {
    every longer: Word {
      if has_inserted(longer, self, letter, gap) {
        any first in result { has_inserted(longer, self, letter, first) }
      }
    }
  }

  var gaps = List<Size>()
  for gap in 0..=@size() {
    is_repeat = gap > 0 and @letters()[gap - 1] == letter
    if not is_repeat and Word.find(@with_letter(letter, gap)) is not none { gaps.push(gap) }
  }

  gaps
}

pub spec fn has_inserted(longer: Word, word: Word, letter: u8, gap: Int) -> Bool {
  0 <= gap <= word.size()
    and longer.letters() == word.letters()[..gap] + [letter] + word.letters()[gap..]
}
