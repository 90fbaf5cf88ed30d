// What the tests of the rules share.
import ./geometry { Spot }
import ./upwellings { Upwelling, Upwellings }

pub fn loose(x: Int, y: Int) -> Upwelling { Upwelling { spot: Spot { x, y } } }

pub fn loose_at(places: [(Int, Int)]) -> Upwellings {
  Upwellings.of(places.map(((x, y)) => loose(x, y))) else panic("these upwellings don't fit")
}

pub type Offset = Int where -430 <= it <= 430

// One upwelling in the center, and one at each of these places for which there's room.
pub fn crowd(places: [(Offset, Offset)]) -> Upwellings {
  var upwellings = loose_at([(0, 0)])
  for (x, y) in places {
    if Upwellings.of(upwellings.all + [loose(x, y)]) is some(more) { upwellings = more }
  }

  upwellings
}
