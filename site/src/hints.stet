// A hint anchors one upwelling in a place where one sat yesterday.
import ./geometry { Spot }
import ./upwellings { Upwelling, Upwellings }

data Pairing { index: Int, home: Spot }

// Returns which upwelling it anchored, or none if none is loose.
pub fn give_hint(edit upwellings: Upwellings, yesterday: Upwellings) -> Int? {
  claim upwellings.all.size == old upwellings.all.size
  claim every i, was in old upwellings.all {
    if result != i or was.is_anchored { upwellings.all[i] == was }
  }

  claim if result is some(chosen) {
    0 <= chosen < upwellings.all.size
      and not (old upwellings).all[chosen].is_anchored
      and upwellings.all[chosen].is_anchored
      and yesterday.spots().has(upwellings.all[chosen].spot)
  }

  // The last pairing is the one that's most wrong. Its home has room, since an upwelling that
  // crowded it would have been paired with it sooner.
  Pairing { index, home } = try pair_with_homes(upwellings, yesterday).last()
  if upwellings.place(index, Upwelling { spot: home, is_anchored: true }) { index } else { none }
}

// Gives each loose upwelling a home that no anchor has taken, from the nearest pair to the
// farthest.
fn pair_with_homes(upwellings: Upwellings, yesterday: Upwellings) -> List<Pairing> {
  claim every pair in result { yesterday.spots().has(pair.home) }

  homes =
    yesterday.spots().filter(spot => not upwellings.all.has(Upwelling { spot, is_anchored: true }))
  var candidates = List<Pairing>()
  for index, upwelling in upwellings.all {
    if not upwelling.is_anchored {
      candidates.append(homes.map(home => Pairing { index, home }))
    }
  }

  candidates.sort_by(pair => upwellings.all[pair.index].spot.squared_distance(pair.home))
  var pairs = List<Pairing>()
  for pair in candidates {
    if pairs.all(other => other.index != pair.index and other.home != pair.home) {
      pairs.push(pair)
    }
  }

  pairs
}
