// The border between two plates, worked out in whole numbers so that it can be proved.
//
// A border lies on the line halfway between two upwellings, `a` and `b`. A place on that line is
// counted in ticks from their midpoint, clockwise around `a` as the screen shows it.
import vectors { vec2 }
import ./geometry { Point, Spot }

// The distance from `a` to `b` is twice this many ticks, so a tick is far less than a pixel.
const fineness = 65_536

// Even for the closest two upwellings, this many ticks lead far beyond the shore.
const last_tick = 128 * fineness

pub data Ticks { first: Int, last: Int }

// The squared distance from a tick to `spot`, scaled up to make it a whole number.
spec fn remoteness(a: Spot, b: Spot, tick: Int, spot: Spot) -> Int {
  dx = fineness * (a.x + b.x - 2 * spot.x) - tick * (b.y - a.y)
  dy = fineness * (a.y + b.y - 2 * spot.y) + tick * (b.x - a.x)
  dx * dx + dy * dy
}

// This is the game's trick: wherever a crack runs, it's as far from one upwelling as the other.
pub proof fn neighbors_are_mirror_images(a: Spot, b: Spot, tick: Int) {
  claim remoteness(a, b, tick, a) == remoteness(a, b, tick, b)
}

// The ticks at which none of `spots` is nearer than `a` and `b`. If the two plates don't meet,
// `first` comes after `last`.
pub fn shared_ticks(a: Spot, b: Spot, spots: [Spot]) -> Ticks {
  claim every tick in -last_tick..=last_tick {
    (result.first <= tick <= result.last)
      == every rival in spots { remoteness(a, b, tick, a) <= remoteness(a, b, tick, rival) }
  }

  claim -last_tick <= result.first and result.last <= last_tick

  var ticks = Ticks { first: -last_tick, last: last_tick }
  for rival in spots {
    spared = ticks_spared_by(a, b, rival)
    ticks = Ticks { first: max(ticks.first, spared.first), last: min(ticks.last, spared.last) }
  }

  ticks
}

// The ticks at which `rival` is no nearer than `a` and `b`.
fn ticks_spared_by(a: Spot, b: Spot, rival: Spot) -> Ticks {
  claim every tick in -last_tick..=last_tick {
    (result.first <= tick <= result.last)
      == (remoteness(a, b, tick, a) <= remoteness(a, b, tick, rival))
  }

  // The squares cancel when the two distances are compared, which leaves `tick * slope <= limit`.
  slope = (b.x - a.x) * (rival.y - a.y) - (b.y - a.y) * (rival.x - a.x)
  limit = fineness * ((rival.x - a.x) * (rival.x - b.x) + (rival.y - a.y) * (rival.y - b.y))
  if slope > 0 {
    return Ticks { first: -last_tick, last: limit.floor_div(slope) }
  }

  if slope < 0 {
    return Ticks { first: -limit.floor_div(-slope), last: last_tick }
  }

  if limit >= 0 {
    Ticks { first: -last_tick, last: last_tick }
  } else {
    Ticks { first: 1, last: 0 }
  }
}

// Where a tick is on the lake.
pub fn point_at(a: Spot, b: Spot, tick: Int) -> Point {
  along = vec2(F64(a.y - b.y), F64(b.x - a.x))
  (a.point() + b.point() + along * (F64(tick) / F64(fineness))) / 2.0
}
