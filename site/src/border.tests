import ./geometry { distance }

const west = Spot { x: -100, y: 0 }
const east = Spot { x: 100, y: 0 }

test "a border ends where a third upwelling is just as near" {
  // (0, 75) is 125 from all three.
  ticks = shared_ticks(west, east, [west, east, Spot { x: 0, y: 200 }])
  expect distance(point_at(west, east, ticks.last), vec2(0.0, 75.0)) < 0.01
  expect point_at(west, east, ticks.first).y < -5000.0
}

test "two plates don't meet if another lies between them" {
  ticks = shared_ticks(west, east, [Spot { x: 0, y: 0 }])
  expect ticks.first > ticks.last
}
