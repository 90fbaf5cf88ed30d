// Where the upwellings are, where they may go, and which of them a bit of crust belongs to.
import json { Json }
import ./geometry { Spot }

// How far from the lake's center an upwelling may go, which keeps all of it clear of the shore.
pub const reach = 430

// How close two upwellings may come. Two at one spot would have to share a plate.
pub const min_gap = 44

pub const max_count = 16

// An anchored upwelling can't be moved.
pub data Upwelling { spot: Spot, is_anchored: Bool = false }
pub Upwelling is Json

pub type Upwellings { pub readonly all: List<Upwelling> }
  claim 1 <= @all.size <= max_count
  claim every upwelling in @all { is_in_reach(upwelling.spot) }
  // allow(slow-guard): The first claim keeps the list short.
  claim every i, a in @all {
    every j, b in @all { i == j or are_apart(a.spot, b.spot) }
  }

pub Upwellings is Json

fn is_in_reach(spot: Spot) -> Bool { spot.x * spot.x + spot.y * spot.y <= reach * reach }

fn are_apart(a: Spot, b: Spot) -> Bool { a.squared_distance(b) >= min_gap * min_gap }

// The type's claims lean on the constants and helpers above, so this spells them out.
pub proof fn upwellings_keep_their_distance(upwellings: Upwellings, i: Int, j: Int) {
  require 0 <= i < upwellings.all.size, 0 <= j < upwellings.all.size

  spec a = upwellings.all[i].spot
  spec b = upwellings.all[j].spot
  claim a.x * a.x + a.y * a.y <= 430 * 430
  claim i == j or (a.x - b.x) * (a.x - b.x) + (a.y - b.y) * (a.y - b.y) >= 44 * 44
}

// Returns none if there are too few or too many, or if one is out of reach or crowds another.
pub fn Upwellings.of(list: [Upwelling]) -> Upwellings? {
  claim if result is some(upwellings) { upwellings.all == list }
  claim (result is not none)
    == (1 <= list.size <= max_count and every i, each in list { has_room(list, i, each.spot) })

  if not (1 <= list.size <= max_count) { return none }
  for i, upwelling in list {
    if not has_room(list, i, upwelling.spot) { return none }
  }

  Upwellings { all: list }
}

// Whether the upwelling at `index` could sit at `spot`, with the others where they are.
fn has_room(list: [Upwelling], index: Int, spot: Spot) -> Bool {
  claim result
    == (is_in_reach(spot) and every i, other in list { i == index or are_apart(spot, other.spot) })

  for i, other in list {
    if i != index and not are_apart(spot, other.spot) { return false }
  }

  is_in_reach(spot)
}

pub fn Upwellings.count(self) -> Int { @all.size }

pub fn Upwellings.spots(self) -> List<Spot> { @all.map(upwelling => upwelling.spot) }

// Puts a loose upwelling in a new state, and returns false if it's anchored or there's no room.
pub fn Upwellings.place(edit self, index: Int, placed: Upwelling) -> Bool {
  require 0 <= index < @all.size
  claim result == (not old @all[index].is_anchored and has_room(old @all, index, placed.spot))
  claim @all.size == old @all.size
  claim every i, was in old @all {
    @all[i] == if result and i == index { placed } else { was }
  }

  if @all[index].is_anchored or not has_room(@all, index, placed.spot) { return false }
  @all[index] = placed
  true
}

// The upwelling that the crust at `spot` belongs to. That's the nearest, or the first if several
// are equally near, so every spot has exactly one owner.
pub fn Upwellings.owner(self, spot: Spot) -> Int {
  claim 0 <= result < @all.size
  claim every i, other in @all {
    (own, rival) = (spot.squared_distance(@all[result].spot), spot.squared_distance(other.spot))
    if i < result { own < rival } else { own <= rival }
  }

  // No upwelling is ever left without a plate, since it owns the crust right above it.
  claim every i, upwelling in @all {
    if upwelling.spot == spot { result == i }
  }

  var nearest = 0
  for i, upwelling in @all {
    if spot.squared_distance(upwelling.spot) < spot.squared_distance(@all[nearest].spot) {
      nearest = i
    }
  }

  nearest
}
