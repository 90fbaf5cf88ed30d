// What the tests of the rules share.
import vectors { vec2 }
import ./crust { Crust }
import ./draft { Draft, Pattern }
import ./geometry { Spot, distance }
import ./lake { Lake }
import ./lake_id { LakeId }
import ./links { code_of }
import ./sketch { Sketch }
import ./upwellings { Upwelling, Upwellings }

pub fn loose(x: Int, y: Int) -> Upwelling { Upwelling { spot: Spot { x, y } } }

pub fn loose_at(places: [(Int, Int)]) -> Upwellings {
  Upwellings.of(places.map(((x, y)) => loose(x, y))) else panic("these upwellings don't fit")
}

pub type Offset = Int where -430 <= it <= 430

// One upwelling in the center, and one at each of these places for which there's room.
pub fn crowd(places: [(Offset, Offset)]) -> Upwellings {
  var upwellings = loose_at([(0, 0)])
  for (x, y) in places {
    if Upwellings.of(upwellings.all + [loose(x, y)]) is some(more) { upwellings = more }
  }

  upwellings
}

// Its three cracks meet at (0, 75), and one runs straight up from there.
pub fn thirds() -> Crust { Crust.over(loose_at([(-100, 0), (100, 0), (0, 200)])) }

// Each upwelling is in yesterday's place, and the lake's own anchors are still anchored.
pub fn as_yesterday(lake: Lake) -> Upwellings {
  var list = copy lake.start.all
  for i, home in lake.yesterday.spots() { list[i].spot = home }
  Upwellings.of(list) else panic("yesterday's places have room")
}

// Walks along each crack, which has to be drawn once in clear air and never under the steam, and
// then along each stroke, which has to lie on a crack.
pub fn expect_true_strokes(sketch: Sketch, crust: Crust) {
  strokes = sketch.clues.filter_map(clue => if clue is :stroke(line) { some(line) } else { none })
  for crack in crust.cracks {
    for step in 1..40 {
      point = crack.at(F64(step) / 40.0)
      depth =
        sketch.steam.map(cloud => cloud.radius - distance(cloud.center, point)).max() else -1.0
      drawn = strokes.count(stroke => stroke.distance_to(point) < 1e-6)
      if depth.abs() > 0.001 {
        expect drawn == if depth > 0.0 { 0 } else { 1 }
      }
    }
  }

  for stroke in strokes {
    expect crust.cracks.any(crack => {
      crack.distance_to(stroke.from) < 1e-6 and crack.distance_to(stroke.to) < 1e-6
    })

    expect sketch.steam.all(cloud => stroke.distance_to(cloud.center) > cloud.radius - 0.001)
  }
}

pub fn anchor(x: Int, y: Int) -> Upwelling { Upwelling { spot: Spot { x, y }, is_anchored: true } }

pub fn pattern_of(list: [Upwelling], clouds: [(Int, Int)] = []) -> Pattern {
  Pattern.of(list, clouds.map(((x, y)) => Spot { x, y }), false) else panic("this breaks a limit")
}

// Its junction is at (0, 4).
pub fn triangle(clouds: [(Int, Int)] = []) -> Pattern {
  pattern_of([anchor(0, -200), loose(-180, 100), loose(180, 100)], clouds: clouds)
}

// Where its loose upwellings belong.
pub const triangle_homes = [vec2(-180.0, 100.0), vec2(180.0, 100.0)]

// The crack in its middle is too short at a height of 182, and long enough at 183.
pub fn diamond(height: Int, clouds: [(Int, Int)] = []) -> Pattern {
  pattern_of(loose_at([(-150, 0), (150, 0), (0, -height), (0, height)]).all, clouds: clouds)
}

// A fair pattern with all the upwellings and clouds that one can have.
pub fn fullest() -> Pattern {
  upwellings = loose_at([
    (-390, -10), (30, 230), (-220, -10), (190, 40), (-40, 70), (360, -80), (90, -280), (-40, -150),
    (-110, -370), (-270, 230), (320, 180), (-270, -280),
  ])

  pattern_of(upwellings.all, clouds: [(-30, -270), (120, -120), (170, 190)])
}

pub fn made(name: Str, pattern: Pattern = triangle()) -> LakeId {
  :made(code_of(Draft { name, pattern }))
}

pub fn lake_of(id: LakeId) -> Lake { id.lake() else panic("this lake isn't fair") }
