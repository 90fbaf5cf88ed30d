import ./helpers { Offset }

type Place = (Offset, Offset)

fn point_of(place: Place) -> Point { vec2(F64(place.0), F64(place.1)) }

fn line_of(from: Place, to: Place) -> Segment { Segment { from: point_of(from), to: point_of(to) } }

// Points from end to end, under one unit apart. This shares no code with what it checks.
fn walk(line: Segment) -> List<Point> {
  List.filled_by(1301, step => line.from + (line.to - line.from) * (F64(step) / 1300.0))
}

fn gap(a: Point, b: Point) -> F64 { (a.x - b.x).hypot(a.y - b.y) }

test "a segment is measured from its side, or from its end if the point lies beyond that" {
  line = line_of((0, 0), (100, 0))
  expect line.distance_to(vec2(50.0, -7.0)) == 7.0
  expect line.distance_to(vec2(-3.0, 4.0)) == 5.0
  expect line.distance_to(vec2(112.0, 5.0)) == 13.0
  expect line_of((1, 1), (1, 1)).distance_to(vec2(4.0, 5.0)) == 5.0
}

test "a segment is as far away as its nearest point" (from: Place, to: Place, place: Place) {
  (line, point) = (line_of(from, to), point_of(place))
  nearest = walk(line).map(each => gap(each, point)).min() else panic("a walk has points")
  expect nearest - 0.5 <= line.distance_to(point) <= nearest + 1e-9
}

test "a disc parts a segment at its edge" (from: Place, to: Place, center: Place, radius: u8) {
  if from == to { return }
  (line, disc) = (line_of(from, to), Disc { center: point_of(center), radius: 2.0 * F64(radius) })
  (inside, outside) = (line.part_inside(disc), line.parts_outside(disc))
  for point in walk(line) {
    depth = disc.radius - gap(point, disc.center)
    if depth.abs() < 0.001 { continue }
    expect (inside is some(part) and part.distance_to(point) < 1e-6) == (depth > 0.0)
    expect outside.any(part => part.distance_to(point) < 1e-6) == (depth < 0.0)
  }
}
