// Places and lines on the lake. The lake's center is (0, 0), and y points down.
import json { Json }
import vectors { Vec2, vec2 }

pub const lake_radius = 460

pub type Point = Vec2<F64>

// The range leaves room for the sentinels in crust.stet, which stand far outside the lake.
pub type Coordinate = Int where -1500 <= it <= 1500

// A place in whole units. Upwellings sit on these, so that the rules about them are exact.
pub data Spot { x: Coordinate, y: Coordinate }
pub Spot is Json

pub fn Spot.near(point: Point) -> Spot {
  Spot {
    x: point.x.round().to_int_clamped(-1500, 1500),
    y: point.y.round().to_int_clamped(-1500, 1500),
  }
}

pub fn Spot.point(self) -> Point { vec2(F64(@x), F64(@y)) }

pub fn Spot.squared_distance(self, other: Spot) -> Int {
  (@x - other.x) * (@x - other.x) + (@y - other.y) * (@y - other.y)
}

pub fn distance(a: Point, b: Point) -> F64 { (a - b).length() }
