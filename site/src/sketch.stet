// The sketch of yesterday's cracks, and what it takes to match it.
//
// A sketch holds only what the player can see. It doesn't know where yesterday's upwellings sat, so
// a win can't depend on that.
import ./crust { Crust }
import ./geometry { Disc, Point, Segment, distance }

// How far a crack or a junction may be from a clue, and still match it.
pub const tolerance = 20.0

pub const cloud_radius = 125.0

// How much of yesterday's pattern the sketch shows.
pub type Style = cracks | steam(clouds: Int) | junctions

// A stroke is a crack, or what the steam left of one.
pub type Clue = stroke(Segment) | junction(Point)

pub fn Clue.middle(self) -> Point {
  match self {
    :stroke(stroke) => stroke.at(0.5)
    :junction(point) => point
  }
}

// Nothing was drawn where there was `steam`.
pub data Sketch { clues: List<Clue>, steam: List<Disc> = [] }

pub fn Sketch.strokes(self) -> List<Segment> {
  @clues.filter_map(clue => if clue is :stroke(line) { some(line) } else { none })
}

// The centers of the rings that mark its junctions.
pub fn Sketch.rings(self) -> List<Point> {
  @clues.filter_map(clue => if clue is :junction(point) { some(point) } else { none })
}

// What's left of some cracks once every cloud has been cut out of them.
spec fn uncovered(cracks: [Segment], steam: [Disc]) -> [Segment] {
  cloud = steam.last() else return cracks
  uncovered(cracks, steam[..steam.size - 1]).flat_map(stroke => stroke.parts_outside(cloud))
}

pub fn Sketch.of_cracks(crust: Crust, steam: [Disc]) -> Sketch {
  claim identical(result.clues, uncovered(crust.cracks, steam).map(stroke => Clue.stroke(stroke)))
  claim identical(result.steam, steam)

  var strokes = crust.cracks
  for cloud in steam {
    strokes = strokes.flat_map(stroke => stroke.parts_outside(cloud))
  }

  Sketch { clues: strokes.map(stroke => Clue.stroke(stroke)), steam }
}

pub fn Sketch.of_junctions(crust: Crust) -> Sketch {
  Sketch { clues: crust.junctions.map(junction => Clue.junction(junction)) }
}

// Both are straight, so a crack that's near both ends of a stroke is near all of it.
fn follows(crack: Segment, stroke: Segment) -> Bool {
  crack.distance_to(stroke.from) <= tolerance and crack.distance_to(stroke.to) <= tolerance
}

pub fn Clue.is_matched(self, crust: Crust) -> Bool {
  match self {
    :stroke(stroke) => crust.cracks.any(crack => follows(crack, stroke))
    :junction(point) => crust.junctions.any(junction => distance(junction, point) <= tolerance)
  }
}

pub fn Sketch.matched_count(self, crust: Crust) -> Int {
  @clues.count(clue => clue.is_matched(crust))
}

pub fn Sketch.is_matched(self, crust: Crust) -> Bool {
  // This spells out `follows` and the tolerance, so that a slip in either can't change the rule
  // too.
  claim result == every clue in @clues {
    match clue {
      :stroke(stroke) => any crack in crust.cracks {
        crack.distance_to(stroke.from) <= 20.0 and crack.distance_to(stroke.to) <= 20.0
      }
      :junction(point) => any near in crust.junctions { distance(near, point) <= 20.0 }
    }
  }

  // The tally that the player sees never disagrees with the verdict.
  claim result == (@matched_count(crust) == @clues.size)

  @clues.all(clue => clue.is_matched(crust))
}

// Two crusts with the same cracks and junctions get the same verdict, wherever their upwellings
// sit.
pub proof fn only_the_cracks_count(sketch: Sketch, a: Crust, b: Crust) {
  claim if identical(a.cracks, b.cracks) and identical(a.junctions, b.junctions) {
    sketch.is_matched(a) == sketch.is_matched(b)
  }
}
