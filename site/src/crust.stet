// The plates, cracks and junctions that a set of upwellings makes.
import ./border
import ./geometry { Point, Segment, Spot, distance, lake_radius, whole_lake }
import ./upwellings { Upwellings, reach }

// These stand in for upwellings on every side, so that each plate is a closed shape. They're too
// far away to own any of the lake.
const sentinels = [
  Spot { x: 1500, y: 0 },
  Spot { x: 0, y: 1500 },
  Spot { x: -1500, y: 0 },
  Spot { x: 0, y: -1500 },
]

pub proof fn no_sentinel_owns_any_lake(spot: Spot, upwelling: Spot) {
  require spot.x * spot.x + spot.y * spot.y <= lake_radius * lake_radius
  require upwelling.x * upwelling.x + upwelling.y * upwelling.y <= reach * reach
  claim every sentinel in sentinels {
    spot.squared_distance(upwelling) < spot.squared_distance(sentinel)
  }
}

// The ends of cracks are the same junction if they're this close.
const junction_width = 0.5

// The corners go clockwise. A plate at the shore runs on underneath it.
pub data Plate { upwelling: Spot, corners: List<Point> }

// A junction is where three or more cracks meet. It and the cracks are all inside the lake.
pub data Crust { plates: List<Plate>, cracks: List<Segment>, junctions: List<Point> }

// One side of a plate. `neighbor` counts the upwellings first, and then the sentinels.
data Side { neighbor: Int, line: Segment }

pub fn Crust.over(upwellings: Upwellings) -> Crust {
  claim result.plates.size == upwellings.all.size
  claim every i, plate in result.plates { plate.upwelling == upwellings.all[i].spot }

  spots = upwellings.spots() + sentinels
  var plates = List<Plate>(), borders = List<Segment>()
  for i, upwelling in upwellings.all {
    sides = sides_around(upwelling.spot, spots)
    plates.push(Plate { upwelling: upwelling.spot, corners: sides.map(side => side.line.from) })

    // Two plates share each border, so it's taken from the earlier one.
    for side in sides {
      if i < side.neighbor < upwellings.count() { borders.push(side.line) }
    }
  }

  cracks = borders.filter_map(line => line.part_inside(whole_lake))
  Crust { plates, cracks, junctions: junctions_of(borders) }
}

// The sides of the plate that belongs to `own`, in clockwise order.
fn sides_around(own: Spot, spots: [Spot]) -> List<Side> {
  var sides = List<Side>()
  for neighbor, other in spots {
    if other == own { continue }
    ticks = border.shared_ticks(own, other, spots)
    if ticks.first >= ticks.last { continue }
    from = border.point_at(own, other, ticks.first)
    to = border.point_at(own, other, ticks.last)
    sides.push(Side { neighbor, line: Segment { from, to } })
  }

  sides.sorted_by(side => bearing(own, spots[side.neighbor]))
}

fn bearing(from: Spot, to: Spot) -> F64 { F64(to.y - from.y).atan2(F64(to.x - from.x)) }

fn junctions_of(borders: [Segment]) -> List<Point> {
  var junctions = List<Point>()
  for line in borders {
    for end in [line.from, line.to] {
      is_known = junctions.any(junction => distance(junction, end) < junction_width)
      if whole_lake.contains(end) and not is_known { junctions.push(end) }
    }
  }

  junctions
}
