// What the tests of the rules share.
import ./geometry { Spot }
import ./upwellings { Upwelling, Upwellings }

pub fn loose(x: Int, y: Int) -> Upwelling { Upwelling { spot: Spot { x, y } } }

pub fn loose_at(places: [(Int, Int)]) -> Upwellings {
  Upwellings.of(places.map(((x, y)) => loose(x, y))) else panic("these upwellings don't fit")
}
