// A puzzle, whether it was drawn at random or made by hand, and the limits that both kinds keep to.
import ./crust { Crust }
import ./geometry { Spot, distance }
import ./sketch { Sketch, tolerance }
import ./upwellings { Upwellings }

// A crack or a stroke that's shorter than this is hard to see, and hard to tell from a junction.
pub const shortest_crack = 3.0 * tolerance

// Rings whose centers are this far apart have clear space between them.
pub const ring_spacing = 3.0 * tolerance

// Upwellings that are close together swing their crack wildly, so a pattern keeps them apart.
pub const upwelling_spacing = 160

pub type Lake {
  pub readonly yesterday: Upwellings,
  pub readonly sketch: Sketch,
  pub readonly start: Upwellings,
}
  // The length is spelled out, so that it can't shrink along with `shortest_crack`.
  claim every crack in Crust.over(@yesterday).cracks { crack.length() >= 60.0 }
  claim every clue in @sketch.clues {
    if clue is :stroke(line) { line.length() >= 60.0 }
  }
  // Some layout of as many upwellings as the player has wins it, and the first layout doesn't.
  claim @sketch.is_matched(Crust.over(@yesterday)) and @start.all.size == @yesterday.all.size
  claim not @sketch.is_matched(Crust.over(@start))

pub fn Lake.is_won_by(self, upwellings: Upwellings) -> Bool {
  claim result == every clue in @sketch.clues { clue.is_matched(Crust.over(upwellings)) }

  @sketch.is_matched(Crust.over(upwellings))
}

// Returns none if the lake would break one of its claims.
pub fn Lake.of(yesterday: Upwellings, sketch: Sketch, start: Upwellings) -> Lake? {
  crust = Crust.over(yesterday)
  is_sound = crust.cracks.all(crack => crack.length() >= shortest_crack)
    and sketch.strokes().all(stroke => stroke.length() >= shortest_crack)
    and sketch.is_matched(crust)
    and start.count() == yesterday.count()
    and not sketch.is_matched(Crust.over(start))
  if is_sound { Lake { yesterday, sketch, start } } else { none }
}

// Whether some clue lies on the edge of the plate that belongs to `spot`. The slack covers
// the rounding of a border to its ticks.
pub fn has_clue(spot: Spot, upwellings: Upwellings, sketch: Sketch) -> Bool {
  sketch.clues.any(clue => {
    point = clue.middle()
    own = distance(spot.point(), point)
    upwellings.all.all(other => distance(other.spot.point(), point) > own - 0.1)
  })
}
