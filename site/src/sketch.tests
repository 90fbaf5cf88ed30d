import vectors { vec2 }
import ./helpers { loose_at }

fn crust_of(places: [(Int, Int)]) -> Crust { Crust.over(loose_at(places)) }

// Its one crack runs straight down the middle.
fn halves() -> Crust { crust_of([(-100, 0), (100, 0)]) }

// Its three cracks meet at (0, 75).
fn thirds() -> Crust { crust_of([(-100, 0), (100, 0), (0, 200)]) }

test "any mirrored pair matches a crack, in either order" {
  sketch = Sketch.of_cracks(halves(), [])
  expect sketch.is_matched(halves())
  expect sketch.is_matched(crust_of([(300, -250), (-300, -250)]))
}

test "a crack has to stay within the tolerance from end to end" {
  sketch = Sketch.of_cracks(halves(), [])
  expect sketch.is_matched(crust_of([(-100, 0), (138, 0)]))
  expect not sketch.is_matched(crust_of([(-100, 0), (142, 0)]))

  // This one is right at the top of the lake, and 46 off at the bottom.
  expect not sketch.is_matched(crust_of([(-97, -405), (103, -395)]))
}

test "a crack that stops short doesn't match" {
  expect not Sketch.of_cracks(halves(), []).is_matched(thirds())
}

test "each crack is counted by itself" {
  sketch = Sketch.of_cracks(thirds(), [])
  expect sketch.matched_count(thirds()) == 3
  expect sketch.matched_count(halves()) == 1
  expect not sketch.is_matched(halves())
}

test "steam cuts a stroke in two" {
  sketch = Sketch.of_cracks(halves(), [Disc { center: vec2(60.0, 50.0), radius: 100.0 }])
  [:stroke(north), :stroke(south)] = sketch.clues else panic("there should be two strokes")
  expect north.length().is_near(430.0, 0.01) and south.length().is_near(330.0, 0.01)
}

test "what the steam hides doesn't count" {
  sketch = Sketch.of_cracks(halves(), [Disc { center: vec2(0.0, 300.0), radius: 230.0 }])
  expect sketch.is_matched(thirds())
}

test "a junction is matched by any three cracks that meet there, and not by one that passes" {
  sketch = Sketch.of_junctions(thirds())
  expect sketch.is_matched(crust_of([(200, 75), (-200, 75), (0, -125)]))
  expect sketch.is_matched(crust_of([(200, 94), (-200, 94), (0, -106)]))
  expect not sketch.is_matched(crust_of([(200, 96), (-200, 96), (0, -104)]))
  expect not sketch.is_matched(halves())
}
