// The lines that a player would draw with a ruler and a compass.
//
// They come from the sketch and from today's upwellings, so they give away nothing that's hidden.
import ./geometry { Disc, Point, Segment, Spot, distance }
import ./sketch { Clue, Sketch }
import ./upwellings { Upwellings }

// A reflection leads from an upwelling to its mirror image in a stroke. A tie joins two upwellings
// across a stroke. A circle is centered on a junction.
pub type Guide = reflection(Segment) | tie(Segment) | circle(Disc)

// Where each clue that's beside one upwelling would have it go, if its neighbors stayed put.
pub fn for_upwelling(sketch: Sketch, upwellings: Upwellings, index: Int) -> List<Guide> {
  held = upwellings.all[index].spot
  own = held.point()
  sketch.clues.filter_map(clue => {
    keepers = keepers_of(clue, sketch, upwellings, held)
    if not keepers.has(own) { return none }
    neighbor = try keepers.first_where(keeper => keeper != own)
    match clue {
      :stroke(line) => Guide.reflection(Segment { from: neighbor, to: line.reflect(neighbor) })
      :junction(center) => Guide.circle(Disc { center, radius: distance(center, neighbor) })
    }
  })
}

// Shows why a matched lake works.
pub fn for_whole_lake(sketch: Sketch, upwellings: Upwellings) -> List<Guide> {
  sketch.clues.filter_map(clue => {
    [from, to, ..] = keepers_of(clue, sketch, upwellings, none) else return none
    match clue {
      :stroke(_) => Guide.tie(Segment { from, to })
      :junction(center) => Guide.circle(Disc { center, radius: distance(center, to) })
    }
  })
}

// The upwellings that are best placed to make a clue. That's one on each side of a stroke, or the
// nearest three to a junction, in order.
fn keepers_of(clue: Clue, sketch: Sketch, upwellings: Upwellings, held: Spot?) -> List<Point> {
  middle = clue.middle()
  by_distance = upwellings.all.sorted_by(each => distance(each.spot.point(), middle))
  :stroke(line) =
    clue else return by_distance[..min(3, by_distance.size)].map(each => each.spot.point())

  // One that's in plain view of the stroke is surely in the right plate of the sketch. If several
  // are, the one that's held comes first, and then an anchor.
  ranked = by_distance.sorted_by(each => match view_of(line, each.spot.point(), sketch) {
    :clear => if each.spot == held { 0 } else if each.is_anchored { 1 } else { 2 }
    :misty | :blocked => 3
  })

  points = ranked.map(each => each.spot.point()).filter(it => view_of(line, it, sketch) != :blocked)
  [true, false].filter_map(side => points.first_where(it => line.has_on_right(it) == side))
}

type View = clear | misty | blocked

// What lies between a point and the middle of a stroke: nothing, steam or another stroke.
fn view_of(line: Segment, point: Point, sketch: Sketch) -> View {
  sight = Segment { from: point, to: line.at(0.5) }
  if sketch.clues.any(clue => clue is :stroke(other) and other != line and blocks(other, sight)) {
    return :blocked
  }

  if sketch.steam.any(cloud => sight.part_inside(cloud) is not none) { :misty } else { :clear }
}

// Rounding leaves a hairline gap where strokes meet, so one blocks a sight that grazes its end too.
fn blocks(stroke: Segment, sight: Segment) -> Bool {
  stroke.crosses(sight) or [stroke.from, stroke.to].any(end => sight.distance_to(end) < 0.1)
}
