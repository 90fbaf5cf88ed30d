// Paints the plates.
import browser
import math { tau }
import vectors { vec2 }
import extra/perlin { Noise }
import ../crust { Plate }
import ../geometry { Point, whole_lake }
import ./shapes { Pen, add_polygon, extent, fill, fill_glow, stroke, trace_circle }

// The lava runs on a little way under the shore's boulders.
const basin_radius = whole_lake.radius + 20.0

const swell = Noise { grid_spacing: 70.0, octaves: 2, seed: 5 }

// Crust spreads from an upwelling in wrinkled rings, which are the same on every plate.
const wrinkles = List.filled_by(8, ring => wrinkle(34.0 + 27.0 * F64(ring)))

// `heat` is 1 as a rule, and more while the lake flares.
pub fn paint_plates(pen: Pen, plates: [Plate], rock: CanvasPattern, heat: F64) {
  paint_depths(pen)
  for plate in plates { paint_plate(pen, plate, rock, heat) }

  // Trimming the plates to the basin afterward is much quicker than clipping each one to it.
  pen.global_composite_operation = :destination_in
  trace_circle(pen, whole_lake.center, basin_radius)
  fill(pen, "black")
  pen.global_composite_operation = :source_over
}

fn paint_depths(pen: Pen) {
  stops = [(0.0, "#2a0704"), (0.88, "#2a0704"), (0.955, "#a82205"), (1.0, "#ff7a1a")]
  fill_glow(pen, whole_lake.center, basin_radius, stops)
}

// Heat soaks into a plate from each of its sides, and is gone by `reach`.
fn paint_hot_sides(pen: Pen, plate: Plate, reach: F64, strength: F64) {
  for i, from in plate.corners {
    to = plate.corners[(i + 1) % plate.corners.size]
    along = (to - from).normalize_or_zero() * reach
    inward = along.perpendicular()
    gradient = pen.create_linear_gradient(from.x, from.y, from.x + inward.x, from.y + inward.y)
    for (share, left) in [(0.0, 1.0), (0.2, 0.62), (0.55, 0.2), (1.0, 0.0)] {
      gradient.add_color_stop(share, "rgb(255 66 8 / {strength * left})")
    }

    (start, end) = (from - along * 3.0, to + along * 3.0)
    pen.begin_path()
    add_polygon(pen, [start, end, end + inward, start + inward])
    pen.fill_style = gradient
    pen.fill()
  }
}

fn paint_plate(pen: Pen, plate: Plate, rock: CanvasPattern, heat: F64) {
  center = plate.upwelling.point()
  pen.save()
  pen.begin_path()
  add_polygon(pen, plate.corners)
  pen.clip()
  stops = [(0.0, "#ff9a2a"), (0.25, "rgb(240 60 8 / 0.7)"), (1.0, "rgb(160 20 0 / 0)")]
  fill_glow(pen, center, 135.0, stops)
  paint_hot_sides(pen, plate, 125.0 * heat, 1.0)
  paint_rock(pen, plate, rock)
  paint_hot_sides(pen, plate, 26.0 * heat, 0.7)
  pen.restore()
}

// The rock is laid from the upwelling, so that it slides along with a drag.
fn paint_rock(pen: Pen, plate: Plate, rock: CanvasPattern) {
  center = plate.upwelling.point()
  pen.save()
  pen.translate(center.x, center.y)
  pen.fill_style = rock
  pen.fill_rect(-center.x - extent, -center.y - extent, 2.0 * extent, 2.0 * extent)
  for ring, corners in wrinkles {
    freshness = 1.0 - F64(ring) / F64(wrinkles.size)
    pen.begin_path()
    add_polygon(pen, corners)
    stroke(pen, "rgb(0 0 0 / {0.26 * freshness})", 5.0)
  }

  pen.restore()
}

fn wrinkle(radius: F64) -> List<Point> {
  List.filled_by(48, step => {
    angle = tau * F64(step) / 48.0
    outward = vec2(angle.cos(), angle.sin())
    bulge = swell.sample(outward.x * 70.0 + radius * 0.3, outward.y * 70.0)
    outward * radius * (1.0 + 0.07 * bulge)
  })
}
