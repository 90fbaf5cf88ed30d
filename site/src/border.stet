// The border between two plates, worked out in whole numbers so that it can be proved.
//
// A border lies on the line halfway between two upwellings, `a` and `b`. A place on that line is
// counted in ticks from their midpoint, clockwise around `a` as the screen shows it.
import vectors { vec2 }
import ./geometry { Point, Spot, lake_radius }
import ./upwellings { min_gap, reach }

// The distance from `a` to `b` is twice this many ticks, so a tick is far less than a pixel.
const fineness = 65_536

// Even for the closest two upwellings, this many ticks lead far beyond the shore.
const last_tick = 128 * fineness

pub data Ticks { first: Int, last: Int }

// The way from `spot` to a tick, scaled up by `2 * fineness` to make it whole numbers.
spec fn offset(a: Spot, b: Spot, tick: Int, spot: Spot) -> (Int, Int) {
  dx = fineness * (a.x + b.x - 2 * spot.x) - tick * (b.y - a.y)
  dy = fineness * (a.y + b.y - 2 * spot.y) + tick * (b.x - a.x)
  (dx, dy)
}

// The squared distance from a tick to `spot`, on the same scale.
spec fn remoteness(a: Spot, b: Spot, tick: Int, spot: Spot) -> Int {
  (dx, dy) = offset(a, b, tick, spot)
  dx * dx + dy * dy
}

// This is the game's trick: wherever a crack runs, it's as far from one upwelling as the other.
pub proof fn neighbors_are_mirror_images(a: Spot, b: Spot, tick: Int) {
  claim remoteness(a, b, tick, a) == remoteness(a, b, tick, b)
}

// The ticks leave out none of a border. They're under 0.03 units apart, and the last one each way
// is ashore.
pub proof fn ticks_span_the_lake(a: Spot, b: Spot) {
  require -reach <= a.x <= reach, -reach <= a.y <= reach
  require a.squared_distance(b) >= min_gap * min_gap

  claim 100 * 100 * a.squared_distance(b) < (3 * 2 * fineness) * (3 * 2 * fineness)
  claim is_ashore(a, b, last_tick) and is_ashore(a, b, -last_tick)

  prove (b.x - a.x).abs() >= 31 or (b.y - a.y).abs() >= 31
}

// Whether a tick is outside the square that holds the lake.
spec fn is_ashore(a: Spot, b: Spot, tick: Int) -> Bool {
  (x, y) = offset(a, b, tick, Spot { x: 0, y: 0 })
  max(x.abs(), y.abs()) > 2 * fineness * lake_radius
}

// The ticks at which none of `spots` is nearer than `a` and `b`. If the two plates don't meet,
// `first` comes after `last`.
pub fn shared_ticks(a: Spot, b: Spot, spots: [Spot]) -> Ticks {
  claim every tick in -last_tick..=last_tick {
    (result.first <= tick <= result.last)
      == every rival in spots { remoteness(a, b, tick, a) <= remoteness(a, b, tick, rival) }
  }

  claim -last_tick <= result.first and result.last <= last_tick

  var ticks = Ticks { first: -last_tick, last: last_tick }
  for rival in spots {
    spared = ticks_spared_by(a, b, rival)
    ticks = Ticks { first: max(ticks.first, spared.first), last: min(ticks.last, spared.last) }
  }

  ticks
}

// The ticks at which `rival` is no nearer than `a` and `b`.
fn ticks_spared_by(a: Spot, b: Spot, rival: Spot) -> Ticks {
  claim every tick in -last_tick..=last_tick {
    (result.first <= tick <= result.last)
      == (remoteness(a, b, tick, a) <= remoteness(a, b, tick, rival))
  }

  // The squares cancel when the two distances are compared, which leaves `tick * slope <= limit`.
  slope = (b.x - a.x) * (rival.y - a.y) - (b.y - a.y) * (rival.x - a.x)
  limit = fineness * ((rival.x - a.x) * (rival.x - b.x) + (rival.y - a.y) * (rival.y - b.y))
  if slope > 0 {
    return Ticks { first: -last_tick, last: limit.floor_div(slope) }
  }

  if slope < 0 {
    return Ticks { first: -limit.floor_div(-slope), last: last_tick }
  }

  if limit >= 0 {
    Ticks { first: -last_tick, last: last_tick }
  } else {
    Ticks { first: 1, last: 0 }
  }
}

// Where a tick is on the lake.
pub fn point_at(a: Spot, b: Spot, tick: Int) -> Point {
  along = vec2(F64(a.y - b.y), F64(b.x - a.x))
  (a.point() + b.point() + along * (F64(tick) / F64(fineness))) / 2.0
}
