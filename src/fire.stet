// Fire isn't stored anywhere. It's worked out from what the words spell and where they are, so it
// uses up no letters, and it goes out as soon as its source is respelled.
import ./grid { Square }
import ./things { Thing }

// Returns the words that burn, and those that kindle from them through any chain of neighbors.
pub fn burning(things: [Thing]) -> List<Thing> {
  claim every thing in things {
    if thing.kind() is :burns { result.has(thing) }
  }

  var alight = things.filter(thing => thing.kind() is :burns), done = 0
  while done < alight.size {
    source = alight[done]
    for thing in things {
      if thing.kind() is :kindles and thing.touches(source) { alight.push_unique(thing) }
    }

    done += 1
  }

  alight
}

// Returns the fire that makes this square too hot to stand on, if there is one.
pub fn heating(alight: [Thing], square: Square) -> Thing? {
  alight.first_where(thing => thing.is_beside(square))
}
