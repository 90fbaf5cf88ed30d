// The maker of numbered lakes. It draws patterns at random, and discards them until one is worth
// keeping.
import random { Rng }
import ./crust { Crust }
import ./geometry { Disc, Point, Spot, distance }
import ./lake { Lake, has_clue, ring_spacing, upwelling_spacing }
import ./sketch { Sketch, Style, cloud_radius }
import ./upwellings { Upwelling, Upwellings }

const scatter_radius = 380

// Every recipe in lakes.stet takes far fewer tries than this.
const max_tries = 20_000

// `anchors` of the upwellings start in yesterday's places, and stay there.
pub data Recipe { plates: Int, anchors: Int, style: Style }

// The same recipe and seed always make the same lake.
pub fn make(recipe: Recipe, seed: Int) -> Lake {
  var rng = random.new(seed)
  for _ in 0..max_tries {
    if attempt(recipe, edit rng) is some(lake) { return lake }
  }

  panic("no pattern for this recipe was worth keeping")
}

fn attempt(recipe: Recipe, edit rng: Rng) -> Lake? {
  yesterday = try scatter([], recipe.plates, upwelling_spacing, edit rng)
  crust = Crust.over(yesterday)

  // With fewer junctions than this, a pattern is mostly stripes.
  if crust.junctions.size < recipe.plates - 2 { return none }
  sketch = draw_sketch(crust, recipe.style, edit rng)
  anchors = yesterday.all[..recipe.anchors].map(each => Upwelling { ..each, is_anchored: true })
  start = try scatter(anchors, recipe.plates, upwelling_spacing, edit rng)
  if_worth_keeping(yesterday, sketch, start)
}

// Beyond a Lake's claims, its rings stand clear, each plate has a clue, and no clue starts matched.
// A player's draft is held to fairness.stet instead, which lets some clues start matched.
fn if_worth_keeping(yesterday: Upwellings, sketch: Sketch, start: Upwellings) -> Lake? {
  lake = try Lake.of(yesterday, sketch, start)
  is_worth_keeping = sketch.rings().all(ring => stands_clear(ring, sketch))
    and yesterday.all.all(each => has_clue(each.spot, yesterday, sketch))
    and sketch.matched_count(Crust.over(start)) == 0
  if is_worth_keeping { lake } else { none }
}

fn stands_clear(ring: Point, sketch: Sketch) -> Bool {
  sketch.rings().count(other => distance(other, ring) < ring_spacing) == 1
}

// Adds loose upwellings to `given` until there are `count`, each at least `gap` from the rest.
// Returns none if it runs out of room.
pub fn scatter(given: [Upwelling], count: Int, gap: Int, edit rng: Rng) -> Upwellings? {
  claim if result is some(scattered) {
    (every each in given { scattered.all.has(each) })
      and (every each in scattered.all { not each.is_anchored or given.has(each) })
  }

  var placed: List<Upwelling> = given
  for _ in 0..30 * count {
    if placed.size == count { return Upwellings.of(placed) }
    x = rng.between(-scatter_radius, scatter_radius)
    y = rng.between(-scatter_radius, scatter_radius)
    spot = Spot { x, y }
    is_clear = placed.all(other => other.spot.squared_distance(spot) >= gap * gap)
    if is_clear and x * x + y * y <= scatter_radius * scatter_radius {
      placed.push(Upwelling { spot })
    }
  }

  none
}

fn draw_sketch(crust: Crust, style: Style, edit rng: Rng) -> Sketch {
  match style {
    :cracks => Sketch.of_cracks(crust, [])
    :junctions => Sketch.of_junctions(crust)
    :steam(clouds) => {
      // Steam rises where cracks meet, so each cloud is sure to hide something that matters.
      vents = rng.sample(crust.junctions, clouds)
      Sketch.of_cracks(crust, vents.map(center => Disc { center, radius: cloud_radius }))
    }
  }
}
