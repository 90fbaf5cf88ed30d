import vectors { vec2 }
import ./helpers { loose_at }

fn huddle() -> Upwellings { loose_at([(300, 250), (250, 300), (330, 200), (200, 330)]) }

// The upwellings make a diamond, and the crack between its top and bottom shrinks to nothing as
// `height` nears 200.
fn wide_diamond(height: Int) -> Upwellings {
  loose_at([(-200, 0), (200, 0), (0, -height), (0, height)])
}

fn is_kept(yesterday: Upwellings, sketch: Sketch) -> Bool {
  if_worth_keeping(yesterday, sketch, huddle()) is not none
}

test "a pattern with a short crack is discarded, even if the sketch shows only junctions" {
  // The crack is (200² - height²) / 200 long, which is 62.2 and then 58.9.
  for (height, is_long_enough) in [(166, true), (168, false)] {
    crust = Crust.over(wide_diamond(height))
    expect is_kept(wide_diamond(height), Sketch.of_cracks(crust, [])) == is_long_enough
    expect is_kept(wide_diamond(height), Sketch.of_junctions(crust)) == is_long_enough
  }
}

test "a pattern is discarded if the steam leaves a stub" {
  // The middle crack runs from x = -75 to 75.
  crust = Crust.over(wide_diamond(100))
  for (radius, is_long_enough) in [(85.0, true), (95.0, false)] {
    sketch = Sketch.of_cracks(crust, [Disc { center: vec2(75.0, 0.0), radius }])
    expect is_kept(wide_diamond(100), sketch) == is_long_enough
  }
}

test "a pattern is discarded if the steam hides a whole plate" {
  steam = Disc { center: vec2(400.0, 0.0), radius: 400.0 }
  expect not is_kept(wide_diamond(100), Sketch.of_cracks(Crust.over(wide_diamond(100)), [steam]))
}

test "a lake that starts out matched is discarded" {
  sketch = Sketch.of_cracks(Crust.over(wide_diamond(100)), [])
  expect if_worth_keeping(wide_diamond(100), sketch, wide_diamond(100)) is none
}
