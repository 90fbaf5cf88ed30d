// How an upwelling follows a drag. It slides along the shore and around its neighbors.
import ./geometry { Point, Spot, distance }
import ./upwellings { Upwelling, Upwellings, min_gap, reach }

// This covers the rounding to a whole spot.
const margin = 1.0

// Moves an upwelling as near to `goal` as there's room for. In a tight corner, it stays put.
pub fn slide(edit upwellings: Upwellings, index: Int, goal: Point) {
  require 0 <= index < upwellings.all.size
  claim upwellings.all.size == old upwellings.all.size
  claim every i, was in old upwellings.all {
    if i != index or was.is_anchored { upwellings.all[i] == was }
  }

  claim upwellings.all[index].is_anchored == (old upwellings).all[index].is_anchored

  _ = upwellings.place(index, Upwelling { spot: Spot.near(roomy_point(upwellings, index, goal)) })
}

// Stepping clear of one obstacle may step into another, so this takes a few rounds.
fn roomy_point(upwellings: Upwellings, index: Int, goal: Point) -> Point {
  (gap, limit) = (F64(min_gap) + margin, F64(reach) - margin)
  var point = goal
  for _ in 0..8 {
    if point.length() > limit { point = point.normalize_or_zero() * limit }
    for i, other in upwellings.all {
      center = other.spot.point()
      if i != index and distance(point, center) < gap {
        point = center + (point - center).normalize_or_zero() * gap
      }
    }
  }

  point
}
