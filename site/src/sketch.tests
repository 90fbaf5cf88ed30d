import vectors { vec2 }
import ./helpers { Offset, expect_true_strokes, loose_at, thirds }

fn crust_of(places: [(Int, Int)]) -> Crust { Crust.over(loose_at(places)) }

// Its one crack runs straight down the middle.
fn halves() -> Crust { crust_of([(-100, 0), (100, 0)]) }

test "any mirrored pair matches a crack, in either order" {
  sketch = Sketch.of_cracks(halves(), [])
  expect sketch.is_matched(halves())
  expect sketch.is_matched(crust_of([(300, -250), (-300, -250)]))
}

test "a crack has to stay within the tolerance from end to end" {
  sketch = Sketch.of_cracks(halves(), [])
  expect sketch.is_matched(crust_of([(-100, 0), (138, 0)]))
  expect not sketch.is_matched(crust_of([(-100, 0), (142, 0)]))

  // This one is right at the top of the lake, and 46 off at the bottom.
  expect not sketch.is_matched(crust_of([(-97, -405), (103, -395)]))
}

test "a crack that stops short doesn't match" {
  expect not Sketch.of_cracks(halves(), []).is_matched(thirds())
}

test "each crack is counted by itself" {
  sketch = Sketch.of_cracks(thirds(), [])
  expect sketch.matched_count(thirds()) == 3
  expect sketch.matched_count(halves()) == 1
  expect not sketch.is_matched(halves())
}

test "steam cuts a stroke in two" {
  sketch = Sketch.of_cracks(halves(), [Disc { center: vec2(60.0, 50.0), radius: 100.0 }])
  [:stroke(north), :stroke(south)] = sketch.clues else panic("there should be two strokes")
  expect north.length().is_near(430.0, 0.01) and south.length().is_near(330.0, 0.01)
}

test "what the steam hides doesn't count" {
  sketch = Sketch.of_cracks(halves(), [Disc { center: vec2(0.0, 300.0), radius: 230.0 }])
  expect sketch.is_matched(thirds())
}

test "every cloud hides its part, and not only the last" {
  north = Disc { center: vec2(0.0, -400.0), radius: 100.0 }
  south = Disc { center: vec2(0.0, 300.0), radius: 230.0 }
  for steam in [[north, south], [south, north]] {
    sketch = Sketch.of_cracks(halves(), steam)
    [:stroke(line)] = sketch.clues else panic("there should be one stroke")
    expect line.from.y.is_near(-300.0, 0.01) and line.to.y.is_near(70.0, 0.01)
    expect sketch.is_matched(thirds())
  }
}

test "any steam leaves just the cracks that it doesn't cover" (clouds: [(Offset, Offset, u8)]) {
  crust = crust_of([(-200, 0), (200, 30), (0, -100), (20, 100)])
  steam = clouds.map(((x, y, radius)) => Disc { center: vec2(F64(x), F64(y)), radius: F64(radius) })
  expect_true_strokes(Sketch.of_cracks(crust, steam), crust)
}

test "a junction is matched by any three cracks that meet there, and not by one that passes" {
  sketch = Sketch.of_junctions(thirds())
  expect sketch.is_matched(crust_of([(200, 75), (-200, 75), (0, -125)]))
  expect sketch.is_matched(crust_of([(200, 94), (-200, 94), (0, -106)]))
  expect not sketch.is_matched(crust_of([(200, 96), (-200, 96), (0, -104)]))
  expect not sketch.is_matched(halves())
}

test "a cloud that just reaches the shore leaves no sliver of a stroke there" {
  crust = Crust.over(loose_at([(0, -200), (-180, 100), (180, 100)]))
  expect Sketch.of_cracks(crust, [Disc { center: vec2(0.0, 335.0), radius: 125.0 }]).clues.size == 3
}
