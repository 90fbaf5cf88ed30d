// Places and lines on the lake. The lake's center is (0, 0), and y points down.
import json { Json }
import vectors { Vec2, vec2 }

pub const lake_radius = 460

pub type Point = Vec2<F64>

// The range leaves room for the sentinels in crust.stet, which stand far outside the lake.
pub type Coordinate = Int where -1500 <= it <= 1500

// A place in whole units. Upwellings sit on these, so that the rules about them are exact.
pub data Spot { x: Coordinate, y: Coordinate }
pub Spot is Json

pub fn Spot.near(point: Point) -> Spot {
  Spot {
    x: point.x.round().to_int_clamped(-1500, 1500),
    y: point.y.round().to_int_clamped(-1500, 1500),
  }
}

pub fn Spot.point(self) -> Point { vec2(F64(@x), F64(@y)) }

pub fn Spot.squared_distance(self, other: Spot) -> Int {
  claim result == (Int(@x) - other.x).pow(2) + (Int(@y) - other.y).pow(2)

  (@x - other.x) * (@x - other.x) + (@y - other.y) * (@y - other.y)
}

pub fn distance(a: Point, b: Point) -> F64 { (a - b).length() }

pub data Disc { center: Point, radius: F64 }

pub const whole_lake = Disc { center: vec2(0.0, 0.0), radius: F64(lake_radius) }

pub fn Disc.contains(self, point: Point) -> Bool { distance(@center, point) <= @radius }

pub data Segment { from: Point, to: Point }

pub fn Segment.length(self) -> F64 { distance(@from, @to) }

// The point that's this share of the way along.
pub fn Segment.at(self, share: F64) -> Point { @from.mix(@to, share) }

fn Segment.between(self, start: F64, end: F64) -> Segment {
  Segment { from: @at(start), to: @at(end) }
}

// The share of the way along at which the segment's line passes closest to `point`.
fn Segment.closest_share(self, point: Point) -> F64 {
  along = @to - @from
  if @from == @to { 0.0 } else { (point - @from).dot(along) / along.length_squared() }
}

// The shares at which the segment enters and leaves a disc, or none if it stays outside.
fn Segment.passage(self, disc: Disc) -> (F64, F64)? {
  middle = @closest_share(disc.center)
  miss = distance(@at(middle), disc.center)
  if miss >= disc.radius or @from == @to { return none }
  half = (disc.radius * disc.radius - miss * miss).sqrt() / @length()
  (start, end) = (max(middle - half, 0.0), min(middle + half, 1.0))
  if start < end { (start, end) } else { none }
}

pub fn Segment.part_inside(self, disc: Disc) -> Segment? {
  (start, end) = try @passage(disc)
  @between(start, end)
}

// Where a segment ends right on a disc's edge, rounding can leave a part as long as this.
const sliver = 1e-6

pub fn Segment.parts_outside(self, disc: Disc) -> List<Segment> {
  (start, end) = @passage(disc) else return [self]
  [@between(0.0, start), @between(end, 1.0)].filter(part => part.length() > sliver)
}

pub fn Segment.distance_to(self, point: Point) -> F64 {
  distance(@at(@closest_share(point).clamp(0.0, 1.0)), point)
}

// The mirror image of `point` in the segment's line.
pub fn Segment.reflect(self, point: Point) -> Point { @at(@closest_share(point)) * 2.0 - point }

pub fn Segment.has_on_right(self, point: Point) -> Bool { (@to - @from).cross(point - @from) > 0.0 }

pub fn Segment.crosses(self, other: Segment) -> Bool {
  // Rounding can put the ends of two segments that are in line on any side, however far apart.
  are_in_range = distance(@at(0.5), other.at(0.5)) <= (@length() + other.length()) / 2.0
  are_in_range
    and @has_on_right(other.from) != @has_on_right(other.to)
    and other.has_on_right(@from) != other.has_on_right(@to)
}
