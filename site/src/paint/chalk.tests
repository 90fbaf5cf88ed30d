// The player can only go by what's painted, so it has to be what's judged.
import test_tabs { BrowserTab }
import ../browsing {
  color_at, hold, home_of, is_chalk, open_lake, open_nearly_won, tally, wait_for_paint,
}
import ../lakes

with test_tabs

// Twelve points that are evenly spaced on a circle.
fn around(center: Point, radius: F64) -> List<Point> {
  List.filled_by(12, hour => {
    angle = tau * F64(hour) / 12.0
    center + vec2(angle.cos(), angle.sin()) * radius
  })
}

fn chalk_count(tab: BrowserTab, points: [Point]) -> Int {
  points.count(point => is_chalk(color_at(tab, point)))
}

fn expect_ring(tab: BrowserTab, center: Point, is_solid: Bool) {
  on_ring = chalk_count(tab, around(center, 20.0))
  expect if is_solid { on_ring == 12 } else { 3 <= on_ring < 12 }
  for radius in [24.0, 40.0] { expect chalk_count(tab, around(center, radius)) == 0 }

  // A solid ring is filled in.
  if not is_solid { expect chalk_count(tab, around(center, 16.0)) == 0 }
}

test "a ring shows just the 20 units that are judged, and turns solid when it's matched" {
  set_time_limit(120s)
  offset = vec2(0.0, 100.0)
  tab = open_nearly_won(9, 2, offset)
  center = lakes.lake(9).sketch.clues[0].middle()
  wait_for_paint()
  expect_ring(tab, center, is_solid: false)
  hold(tab, home_of(9, 2) + offset, home_of(9, 2))
  wait_for_paint()
  expect_ring(tab, center, is_solid: true)
}

// The points that are these many units along a line.
fn along(line: Segment, units: [F64]) -> List<Point> {
  units.map(each => line.at(each / line.length()))
}

test "a stroke is painted up to both of its ends, and not on under the steam" {
  set_time_limit(120s)
  tab = open_lake(6)
  wait_for_paint()
  for clue in lakes.lake(6).sketch.clues {
    :stroke(line) = clue else panic("this lake has only strokes")
    for way in [line, Segment { from: line.to, to: line.from }] {
      expect chalk_count(tab, along(way, [2.0, 7.0, 12.0])) > 0
      if lakes.lake(6).sketch.steam.any(cloud => cloud.contains(way.at(-0.01))) {
        expect chalk_count(tab, along(way, [-5.0, -10.0, -15.0])) == 0
      }
    }
  }
}

test "the solid strokes are just the matched ones" {
  // Only the first and last strokes border the plate of the upwelling that's out of place.
  tab = open_nearly_won(2, 2, vec2(-110.0, 0.0))
  expect tally(tab) == "1 of 3 strokes matched"
  wait_for_paint()
  are_solid = lakes.lake(2).sketch.clues.map(clue => {
    clue is :stroke(line) and chalk_count(tab, along(line, [40.0, 43.0, 46.0, 49.0, 52.0])) == 5
  })

  expect are_solid == [false, true, false]
}

test "a cloud is painted as wide as what it hid" {
  tab = open_lake(5)
  wait_for_paint()
  [cloud] = lakes.lake(5).sketch.steam else panic("there should be one cloud")

  // The median passes over the cracks and strokes that cross the cloud's edge.
  [inside, outside] = [0.8, 1.2].map(share => {
    around(cloud.center, cloud.radius * share).map(point => color_at(tab, point).b).sorted()[6]
  }) else panic("there should be two")

  expect inside > 45 and outside < 25
}
