// Fire isn't stored anywhere. It's worked out from what the words spell and where they are, so it
// uses up no letters, and it goes out as soon as its source is respelled.
import ./grid { Square }
import ./rules { Links, adjoins, fire_reaches, is_on_fire }
import ./things { Thing }

// Returns the words that burn, and those that kindle from them through any chain of neighbors.
pub fn burning(things: [Thing]) -> List<Thing> {
  claim every thing: Thing { result.has(thing) == is_on_fire(things, thing) }

  var alight = things.filter(thing => thing.kind() is :burns), done = 0
  while done < alight.size {
    // Nothing is lit without a cause. The proof is slow if it has to find this for itself.
    invariant every thing in alight { is_on_fire(things, thing) }

    // The words that are done have lit all their dry neighbors.
    invariant every i in 0..done { has_spread(things, alight[i], alight) }

    source = alight[done]
    for at, thing in things {
      // The source stays in the list while its neighbors are lit, one at a time.
      invariant done < alight.size
        and alight[done] == source
        and has_spread(things[..at], source, alight)
      invariant every each in things {
        if each.kind() is :burns { alight.has(each) }
      }

      invariant every each in alight { is_on_fire(things, each) }
      invariant every i in 0..done { has_spread(things, alight[i], alight) }

      proof catches(things, thing, source)
      if thing.kind() is :kindles and thing.touches(source) { alight.push_unique(thing) }
    }

    done += 1
  }

  prove every thing: Thing {
    every links: Links {
      if fire_reaches(things, thing, links.count) { alight.has(thing) }
    }
  } by {
    reaches_no_further(things, alight, thing, links.count)
  }

  alight
}

spec fn has_spread(things: [Thing], source: Thing, alight: [Thing]) -> Bool {
  every thing in things {
    if thing.kind() is :kindles and adjoins(thing, source) { alight.has(thing) }
  }
}

proof fn catches(things: [Thing], thing: Thing, source: Thing) {
  require things.has(thing) and is_on_fire(things, source)

  claim if thing.kind() is :kindles and adjoins(thing, source) { is_on_fire(things, thing) }

  if thing.kind() is :kindles and adjoins(thing, source) {
    prove every links: Links {
      if fire_reaches(things, source, links.count) { is_on_fire(things, thing) }
    } by {
      spec more = Links { count: max(links.count, 0) + 1 }
      prove fire_reaches(things, source, max(links.count, 0))
      prove fire_reaches(things, thing, more.count)
    }
  }
}

proof fn reaches_no_further(things: [Thing], alight: [Thing], thing: Thing, links: Int) {
  require every each in things {
    if each.kind() is :burns { alight.has(each) }
  }

  require every source in alight { has_spread(things, source, alight) }
  decreases links

  claim if fire_reaches(things, thing, links) { alight.has(thing) }

  if links > 0 {
    prove every source in things {
      if fire_reaches(things, source, links - 1) { alight.has(source) }
    } by {
      reaches_no_further(things, alight, source, links - 1)
    }
  }
}

// Returns the fire that makes this square too hot to stand on, if there is one.
pub fn heating(alight: [Thing], square: Square) -> Thing? {
  alight.first_where(thing => thing.is_beside(square))
}
