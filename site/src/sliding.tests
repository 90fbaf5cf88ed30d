import vectors { vec2 }
import ./helpers { loose_at }

// Where the first of two upwellings ends up. The second is at (200, 0).
fn after_slide(x: F64, y: F64) -> Spot {
  var upwellings = loose_at([(0, 0), (200, 0)])
  slide(edit upwellings, 0, vec2(x, y))
  upwellings.all[0].spot
}

test "an upwelling goes where it's sent, if there's room" {
  expect after_slide(-120.4, 99.6) == Spot { x: -120, y: 100 }
}

test "it stops short of the shore and of a neighbor" {
  expect after_slide(0.0, -9000.0) == Spot { x: 0, y: -429 }
  expect after_slide(200.0, 10.0) == Spot { x: 200, y: 45 }
}

test "it stays put if it's sent to the very spot of a neighbor" {
  expect after_slide(200.0, 0.0) == Spot { x: 0, y: 0 }
}
