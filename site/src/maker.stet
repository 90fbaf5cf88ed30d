// The maker of lakes. It draws patterns at random, and discards them until one is fair.
import random { Rng }
import ./crust { Crust }
import ./geometry { Disc, Point, Spot, distance }
import ./sketch { Sketch, tolerance }
import ./upwellings { Upwelling, Upwellings }

// A crack that's shorter than this is hard to see, and hard to tell from a junction.
pub const shortest_crack = 3.0 * tolerance

// Upwellings that are close together swing their crack wildly, so a pattern keeps them apart.
pub const spacing = 160
const scatter_radius = 380
pub const cloud_radius = 125.0

// Every recipe in lakes.stet takes far fewer tries than this.
const max_tries = 20_000

// How much of yesterday's pattern the sketch shows.
pub type Style = cracks | steam(clouds: Int) | junctions

// `anchors` of the upwellings start in yesterday's places, and stay there.
pub data Recipe { plates: Int, anchors: Int, style: Style }

pub type Lake {
  pub readonly yesterday: Upwellings,
  pub readonly sketch: Sketch,
  pub readonly start: Upwellings,
}
  // The length is spelled out, so that it can't shrink along with the maker's own limit.
  claim every crack in Crust.over(@yesterday).cracks { crack.length() >= 60.0 }
  claim every clue in @sketch.clues {
    if clue is :stroke(line) { line.length() >= 60.0 }
  }
  // Some layout of as many upwellings as the player has wins it, and the first layout doesn't.
  claim @sketch.is_matched(Crust.over(@yesterday)) and @start.all.size == @yesterday.all.size
  claim not @sketch.is_matched(Crust.over(@start))

pub fn Lake.is_won_by(self, upwellings: Upwellings) -> Bool {
  claim result == every clue in @sketch.clues { clue.is_matched(Crust.over(upwellings)) }

  @sketch.is_matched(Crust.over(upwellings))
}

// The same recipe and seed always make the same lake.
pub fn make(recipe: Recipe, seed: Int) -> Lake {
  var rng = random.new(seed)
  for _ in 0..max_tries {
    if attempt(recipe, edit rng) is some(lake) { return lake }
  }

  panic("no fair lake fits this recipe")
}

fn attempt(recipe: Recipe, edit rng: Rng) -> Lake? {
  yesterday = try scatter([], recipe.plates, spacing, edit rng)
  crust = Crust.over(yesterday)

  // With fewer junctions than this, a pattern is mostly stripes.
  if crust.junctions.size < recipe.plates - 2 { return none }
  sketch = draw_sketch(crust, recipe.style, edit rng)
  anchors = yesterday.all[..recipe.anchors].map(each => Upwelling { ..each, is_anchored: true })
  Lake.if_fair(yesterday, sketch, try scatter(anchors, recipe.plates, spacing, edit rng))
}

// The maker asks more of a lake than a Lake's claims do.
fn Lake.if_fair(yesterday: Upwellings, sketch: Sketch, start: Upwellings) -> Lake? {
  lake = try Lake.of(yesterday, sketch, start)
  is_fair = sketch.rings().all(ring => stands_clear(ring, sketch))
    and yesterday.all.all(each => has_clue(each.spot, yesterday, sketch))
    and sketch.matched_count(Crust.over(start)) == 0
  if is_fair { lake } else { none }
}

// Returns none if the lake would break one of its claims.
pub fn Lake.of(yesterday: Upwellings, sketch: Sketch, start: Upwellings) -> Lake? {
  crust = Crust.over(yesterday)
  is_sound = crust.cracks.all(crack => crack.length() >= shortest_crack)
    and sketch.strokes().all(stroke => stroke.length() >= shortest_crack)
    and sketch.is_matched(crust)
    and start.count() == yesterday.count()
    and not sketch.is_matched(Crust.over(start))
  if is_sound { Lake { yesterday, sketch, start } } else { none }
}

fn stands_clear(ring: Point, sketch: Sketch) -> Bool {
  sketch.rings().count(other => distance(other, ring) < shortest_crack) == 1
}

// Whether some clue lies on the edge of the plate that belongs to `spot`. The slack covers
// the rounding of a border to its ticks.
pub fn has_clue(spot: Spot, upwellings: Upwellings, sketch: Sketch) -> Bool {
  sketch.clues.any(clue => {
    point = clue.middle()
    own = distance(spot.point(), point)
    upwellings.all.all(other => distance(other.spot.point(), point) > own - 0.1)
  })
}

// Adds loose upwellings to `given` until there are `count`, each at least `gap` from the rest.
// Returns none if it runs out of room.
pub fn scatter(given: [Upwelling], count: Int, gap: Int, edit rng: Rng) -> Upwellings? {
  claim if result is some(scattered) {
    (every each in given { scattered.all.has(each) })
      and (every each in scattered.all { not each.is_anchored or given.has(each) })
  }

  var placed: List<Upwelling> = given
  for _ in 0..30 * count {
    if placed.size == count { return Upwellings.of(placed) }
    x = rng.between(-scatter_radius, scatter_radius)
    y = rng.between(-scatter_radius, scatter_radius)
    spot = Spot { x, y }
    is_clear = placed.all(other => other.spot.squared_distance(spot) >= gap * gap)
    if is_clear and x * x + y * y <= scatter_radius * scatter_radius {
      placed.push(Upwelling { spot })
    }
  }

  none
}

fn draw_sketch(crust: Crust, style: Style, edit rng: Rng) -> Sketch {
  match style {
    :cracks => Sketch.of_cracks(crust, [])
    :junctions => Sketch.of_junctions(crust)
    :steam(clouds) => {
      // Steam rises where cracks meet, so each cloud is sure to hide something that matters.
      vents = rng.sample(crust.junctions, clouds)
      Sketch.of_cracks(crust, vents.map(center => Disc { center, radius: cloud_radius }))
    }
  }
}
