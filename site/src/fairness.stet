// Whether a player's pattern makes a fair lake, and if it doesn't, why and where.
import random
import ./crust { Crust, Plate }
import ./draft { Pattern }
import ./geometry { Point, Segment, Spot, distance }
import ./lake { Lake, has_clue, ring_spacing, shortest_crack, upwelling_spacing }
import ./maker { scatter }
import ./sketch { Sketch }
import ./upwellings { Upwellings }

// Two things that are too close are given by the line between them.
pub type Flaw =
  | short_crack(Segment)
  | short_stroke(Segment)
  | close_rings(Segment)
  | close_upwellings(Segment)
  | no_clue(Plate)
  | nothing_loose(anchors: List<Spot>)
  | no_start(loose: List<Spot>)

pub type Verdict = fair(Lake) | unfair(List<Flaw>)

// The rules of fairness, with their numbers spelled out.
pub spec fn is_fair(upwellings: Upwellings, sketch: Sketch) -> Bool {
  (every crack in Crust.over(upwellings).cracks { not (crack.length() < 60.0) })
    and (every stroke in sketch.strokes() { not (stroke.length() < 60.0) })
    and (every i, ring in sketch.rings() {
      every j in 0..i { not (distance(sketch.rings()[j], ring) < 60.0) }
    })
    and (every i, each in upwellings.all {
      every j in 0..i {
        each.spot.squared_distance(upwellings.all[j].spot) >= 160 * 160
      }
    })
    and (every each in upwellings.all { has_clue(each.spot, upwellings, sketch) })
    and (any each in upwellings.all { not each.is_anchored })
}

// The lake has the pattern's answer and sketch, and starts with just its anchors, in their places.
pub spec fn is_made_from(lake: Lake, pattern: Pattern) -> Bool {
  identical(lake.yesterday, pattern.upwellings)
    and identical(lake.sketch, pattern.sketch())
    and (every each in pattern.upwellings.all { not each.is_anchored or lake.start.all.has(each) })
    and (every each in lake.start.all { not each.is_anchored or pattern.upwellings.all.has(each) })
}

// A start is more crowded than the maker's, so that there's room for one among eleven anchors.
const start_gap = 80

// Rounding may depend on the order of the pieces, so the workshop and a link both judge them
// sorted.
pub fn judge(pattern: Pattern, start_tries: Int = 400) -> Verdict {
  spec meant = pattern.sorted()
  claim match result {
    :fair(lake) => is_fair(lake.yesterday, lake.sketch) and is_made_from(lake, meant)
    :unfair(flaws) => not flaws.is_empty()
      and (flaws is [:no_start(_)] or not is_fair(meant.upwellings, meant.sketch()))
  }

  sorted = pattern.sorted()
  flaws = flaws_of(sorted)
  if not flaws.is_empty() { return :unfair(flaws) }
  if with_start(sorted, start_tries) is some(lake) { return :fair(lake) }
  loose = sorted.upwellings.all.filter(each => not each.is_anchored)
  :unfair([Flaw.no_start(loose.map(each => each.spot))])
}

fn flaws_of(pattern: Pattern) -> List<Flaw> {
  claim result.is_empty() == is_fair(pattern.upwellings, pattern.sketch())

  (upwellings, sketch) = (pattern.upwellings, pattern.sketch())
  short_lines(Crust.over(upwellings).cracks, sketch.strokes())
    + close_rings(sketch.rings())
    + close_upwellings(upwellings)
    + bare_plates(upwellings, sketch)
    + lack_of_play(upwellings)
}

fn short_lines(cracks: [Segment], strokes: [Segment]) -> List<Flaw> {
  claim result.is_empty()
    == ((every crack in cracks { not (crack.length() < 60.0) })
      and (every stroke in strokes { not (stroke.length() < 60.0) }))

  short = cracks.filter(crack => crack.length() < shortest_crack)

  // A stroke that's the whole of a short crack needn't be reported twice.
  stubs = strokes.filter(stroke => stroke.length() < shortest_crack and not short.has(stroke))
  short.map(crack => Flaw.short_crack(crack)) + stubs.map(stroke => Flaw.short_stroke(stroke))
}

fn close_rings(rings: [Point]) -> List<Flaw> {
  claim result.is_empty() == every i, ring in rings {
    every j in 0..i { not (distance(rings[j], ring) < 60.0) }
  }

  var flaws = List<Flaw>()
  for i, to in rings {
    for from in rings[..i] {
      if distance(from, to) < ring_spacing { flaws.push(:close_rings(Segment { from, to })) }
    }
  }

  flaws
}

fn close_upwellings(upwellings: Upwellings) -> List<Flaw> {
  claim result.is_empty() == every i, each in upwellings.all {
    every j in 0..i {
      each.spot.squared_distance(upwellings.all[j].spot) >= 160 * 160
    }
  }

  var flaws = List<Flaw>()
  for i, each in upwellings.all {
    for other in upwellings.all[..i] {
      if each.spot.squared_distance(other.spot) < upwelling_spacing * upwelling_spacing {
        flaws.push(:close_upwellings(Segment { from: other.spot.point(), to: each.spot.point() }))
      }
    }
  }

  flaws
}

fn bare_plates(upwellings: Upwellings, sketch: Sketch) -> List<Flaw> {
  claim result.is_empty()
    == every each in upwellings.all { has_clue(each.spot, upwellings, sketch) }

  bare =
    Crust.over(upwellings).plates.filter(plate => not has_clue(plate.upwelling, upwellings, sketch))
  bare.map(plate => Flaw.no_clue(plate))
}

fn lack_of_play(upwellings: Upwellings) -> List<Flaw> {
  if upwellings.all.any(each => not each.is_anchored) {
    []
  } else {
    [Flaw.nothing_loose(upwellings.spots())]
  }
}

// The seed comes from the pattern, so everyone gets the same start. Links that have been sent rely
// on this never changing.
fn with_start(pattern: Pattern, tries: Int) -> Lake? {
  claim if result is some(lake) { is_made_from(lake, pattern) }

  (yesterday, sketch) = (pattern.upwellings, pattern.sketch())
  anchors = yesterday.all.filter(each => each.is_anchored)
  var rng = random.new(yesterday.spots().sum(spot => 1009 * spot.x + spot.y * spot.y))
  for _ in 0..tries {
    start = scatter(anchors, yesterday.count(), start_gap, edit rng) else continue
    if Lake.of(yesterday, sketch, start) is some(lake) { return lake }
  }

  none
}
