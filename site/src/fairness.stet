// Whether a player's pattern makes a fair lake, and if it doesn't, why and where.
import random
import ./crust { Crust, Plate }
import ./draft { Pattern }
import ./geometry { Point, Segment, Spot, distance }
import ./maker { Lake, has_clue, scatter, shortest_crack, spacing }

// Two things that are too close are given by the line between them.
pub type Flaw =
  | short_crack(Segment)
  | short_stroke(Segment)
  | close_rings(Segment)
  | close_upwellings(Segment)
  | no_clue(Plate)
  | nothing_loose(anchors: List<Spot>)
  | no_start(loose: List<Spot>)

pub type Verdict = fair(Lake) | unfair(List<Flaw>)

// A start is more crowded than the maker's, so that there's room for one among eleven anchors.
const start_gap = 80

// Rounding may depend on the order of the pieces, so the workshop and a link both judge them
// sorted.
pub fn judge(pattern: Pattern, start_tries: Int = 400) -> Verdict {
  sorted = pattern.sorted()
  flaws = flaws_of(sorted)
  if not flaws.is_empty() { return :unfair(flaws) }
  if with_start(sorted, start_tries) is some(lake) { return :fair(lake) }
  loose = sorted.upwellings.all.filter(each => not each.is_anchored)
  :unfair([Flaw.no_start(loose.map(each => each.spot))])
}

fn flaws_of(pattern: Pattern) -> List<Flaw> {
  (crust, sketch) = (Crust.over(pattern.upwellings), pattern.sketch())
  spots = pattern.upwellings.spots()
  var flaws = List<Flaw>()
  for crack in crust.cracks {
    if crack.length() < shortest_crack { flaws.push(:short_crack(crack)) }
  }

  // A stroke that's a whole crack has been reported already.
  for stroke in sketch.strokes() {
    if stroke.length() < shortest_crack and not crust.cracks.has(stroke) {
      flaws.push(:short_stroke(stroke))
    }
  }

  for gap in gaps_under(shortest_crack, sketch.rings()) { flaws.push(:close_rings(gap)) }
  for i, spot in spots {
    for other in spots[..i] {
      if spot.squared_distance(other) < spacing * spacing {
        flaws.push(:close_upwellings(Segment { from: other.point(), to: spot.point() }))
      }
    }
  }

  for plate in crust.plates {
    if not has_clue(plate.upwelling, pattern.upwellings, sketch) { flaws.push(:no_clue(plate)) }
  }

  if pattern.upwellings.all.all(each => each.is_anchored) { flaws.push(:nothing_loose(spots)) }
  flaws
}

fn gaps_under(limit: F64, points: [Point]) -> List<Segment> {
  var gaps = List<Segment>()
  for i, to in points {
    for from in points[..i] {
      if distance(from, to) < limit { gaps.push(Segment { from, to }) }
    }
  }

  gaps
}

// The seed comes from the pattern, so everyone gets the same start. Links that have been sent rely
// on this never changing.
fn with_start(pattern: Pattern, tries: Int) -> Lake? {
  (yesterday, sketch) = (pattern.upwellings, pattern.sketch())
  anchors = yesterday.all.filter(each => each.is_anchored)
  var rng = random.new(yesterday.spots().sum(spot => 1009 * spot.x + spot.y * spot.y))
  for _ in 0..tries {
    start = scatter(anchors, yesterday.count(), start_gap, edit rng) else continue
    if Lake.of(yesterday, sketch, start) is some(lake) { return lake }
  }

  none
}
