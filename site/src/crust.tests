import random
import vectors { vec2 }
import ./helpers { Offset, crowd, loose_at }

// How far inside a plate's outline a point is. It's negative outside.
fn depth(plate: Plate, point: Point) -> F64 {
  var least = F64.infinity()
  for i, corner in plate.corners {
    side = plate.corners[(i + 1) % plate.corners.size] - corner

    // Rounding leaves the direction of a very short side uncertain.
    if side.length() > 1.0 {
      least = min(least, side.cross(point - corner) / side.length())
    }
  }

  least
}

// Each spot of a grid over the lake is inside its owner's outline, and inside no other.
fn expect_tiling(upwellings: Upwellings) {
  crust = Crust.over(upwellings)
  for x in -460..=460 by 23 {
    for y in -460..=460 by 23 {
      spot = Spot { x, y }
      if not whole_lake.contains(spot.point()) { continue }
      owner = upwellings.owner(spot)
      for i, plate in crust.plates {
        inside = depth(plate, spot.point())
        expect if i == owner { inside > -0.5 } else { inside < 0.5 }
      }
    }
  }
}

// How many upwellings are the nearest to a point, give or take the rounding.
fn nearest_count(upwellings: Upwellings, point: Point) -> Int {
  distances = upwellings.spots().map(spot => distance(spot.point(), point)).sorted()
  distances.count(each => each < distances[0] + 0.1)
}

fn expect_true_cracks(upwellings: Upwellings) {
  crust = Crust.over(upwellings)
  for junction in crust.junctions { expect nearest_count(upwellings, junction) >= 3 }
  for crack in crust.cracks {
    expect nearest_count(upwellings, crack.at(0.5)) >= 2
    for end in [crack.from, crack.to] {
      is_at_shore = end.length().is_near(460.0, 0.1)
      expect is_at_shore or crust.junctions.any(junction => distance(junction, end) < 0.5)
    }
  }
}

test "any upwellings tile the lake, with cracks between them" (places: [(Offset, Offset)]) {
  expect_tiling(crowd(places))
  expect_true_cracks(crowd(places))
}

test "so do upwellings that are scattered all over it" {
  for seed in 0..40 {
    var rng = random.new(seed)
    places = List.filled_by(seed, _ => (rng.between(-430, 430), rng.between(-430, 430)))
    upwellings = crowd(places.map(((x, y)) => (Offset(x), Offset(y))))
    expect_tiling(upwellings)
    expect_true_cracks(upwellings)

    // By Euler's formula, no crack is missing or there twice.
    crust = Crust.over(upwellings)
    expect crust.cracks.size == crust.plates.size + crust.junctions.size - 1
  }
}

test "upwellings that huddle at the shore still cover the far side" {
  expect_tiling(loose_at([(304, 304), (335, 269), (269, 335)]))
  expect_tiling(loose_at([(430, 0)]))
}

test "two upwellings make one crack, from shore to shore" {
  crust = Crust.over(loose_at([(176, 0), (376, 0)]))
  [crack] = crust.cracks else panic("there should be one crack")
  expect distance(crack.from, vec2(276.0, -368.0)) < 0.01
  expect distance(crack.to, vec2(276.0, 368.0)) < 0.01
  expect crust.junctions.is_empty()
}

test "upwellings in a row make cracks that never meet" {
  crust = Crust.over(loose_at([(-200, 0), (200, 0), (0, 0)]))
  expect (crust.cracks.size, crust.junctions.size) == (2, 0)
}

test "upwellings in a square make four cracks and one junction" {
  upwellings = loose_at([(-99, -99), (99, -99), (99, 99), (-99, 99)])
  crust = Crust.over(upwellings)
  expect (crust.cracks.size, crust.junctions.size) == (4, 1)
  expect_tiling(upwellings)
}
