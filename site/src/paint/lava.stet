// Paints the plates and the cracks between them.
import browser
import math { tau }
import vectors { vec2 }
import extra/perlin { Noise }
import ../crust { Crust, Plate }
import ../geometry { Point, Segment, whole_lake }
import ./shapes { Pen, add_polygon, fill, fill_glow, stroke, trace_circle }

// The lava runs on a little way under the shore's boulders.
const basin_radius = whole_lake.radius + 20.0

const wander = Noise { grid_spacing: 34.0, octaves: 2, seed: 4 }
const swell = Noise { grid_spacing: 70.0, octaves: 2, seed: 5 }

// `heat` is 1 as a rule, and more while the lake flares.
pub fn paint(pen: Pen, crust: Crust, rock: CanvasPattern, seconds: F64, heat: F64) {
  pen.save()
  trace_circle(pen, whole_lake.center, basin_radius)
  pen.clip()
  paint_depths(pen)
  for plate in crust.plates { paint_plate(pen, plate, rock, seconds, heat) }
  paint_cracks(pen, crust.cracks, seconds, heat)
  pen.restore()
}

fn paint_depths(pen: Pen) {
  stops = [(0.0, "#2a0704"), (0.88, "#2a0704"), (0.955, "#a82205"), (1.0, "#ff7a1a")]
  fill_glow(pen, whole_lake.center, basin_radius, stops)
}

// Heat soaks into a plate from each of its sides, and is gone by `reach`.
fn paint_hot_sides(pen: Pen, plate: Plate, reach: F64, strength: F64) {
  for i, from in plate.corners {
    to = plate.corners[(i + 1) % plate.corners.size]
    along = (to - from).normalize_or_zero() * reach
    inward = along.perpendicular()
    gradient = pen.create_linear_gradient(from.x, from.y, from.x + inward.x, from.y + inward.y)
    for (share, left) in [(0.0, 1.0), (0.2, 0.62), (0.55, 0.2), (1.0, 0.0)] {
      gradient.add_color_stop(share, "rgb(255 66 8 / {strength * left})")
    }

    (start, end) = (from - along * 3.0, to + along * 3.0)
    pen.begin_path()
    add_polygon(pen, [start, end, end + inward, start + inward])
    pen.fill_style = gradient
    pen.fill()
  }
}

fn paint_plate(pen: Pen, plate: Plate, rock: CanvasPattern, seconds: F64, heat: F64) {
  center = plate.upwelling.point()
  pen.save()
  pen.begin_path()
  add_polygon(pen, plate.corners)
  pen.clip()
  stops = [(0.0, "#ff9a2a"), (0.25, "rgb(240 60 8 / 0.7)"), (1.0, "rgb(160 20 0 / 0)")]
  fill_glow(pen, center, 135.0, stops)
  paint_hot_sides(pen, plate, 125.0 * heat, 1.0)
  paint_rock(pen, center, rock, seconds)
  paint_hot_sides(pen, plate, 26.0 * heat, 0.7)
  pen.restore()
}

// The rock is laid from the upwelling, so that it slides along with a drag.
fn paint_rock(pen: Pen, center: Point, rock: CanvasPattern, seconds: F64) {
  pen.save()
  trace_circle(pen, whole_lake.center, basin_radius)
  pen.translate(center.x, center.y)
  pen.fill_style = rock
  pen.fill()
  paint_ripples(pen, seconds)
  pen.restore()
}

// New crust spreads from the upwelling in wrinkled rings, which fade as they cool.
fn paint_ripples(pen: Pen, seconds: F64) {
  for ring in 0..9 {
    age = (F64(ring) + (seconds / 5.0).floor_mod(1.0)) / 9.0
    radius = 16.0 + 250.0 * age
    corners = List.filled_by(56, step => {
      angle = tau * F64(step) / 56.0
      outward = vec2(angle.cos(), angle.sin())
      outward * radius
        * (1.0 + 0.07 * swell.sample(outward.x * 70.0 + radius * 0.3, outward.y * 70.0))
    })

    pen.begin_path()
    add_polygon(pen, corners)
    stroke(pen, "rgb(0 0 0 / {0.3 * (1.0 - age)})", 6.0)
    stroke(pen, "rgb(255 96 24 / {0.42 * (1.0 - age).powi(3)})", 1.4)
  }
}

fn paint_cracks(pen: Pen, cracks: [Segment], seconds: F64, heat: F64) {
  for (color, width) in [("#f2470c", 5.2), ("#ffa22e", 3.1), ("#fff2c2", 1.3)] {
    pen.begin_path()
    for crack in cracks {
      add_polygon(pen, ragged_outline(crack, width * heat, seconds))
    }

    fill(pen, color)
  }
}

// A crack's outline wanders by a few units, far less than the tolerance, and pulses in width.
fn ragged_outline(crack: Segment, half_width: F64, seconds: F64) -> List<Point> {
  line = Segment { from: to_basin(crack.from, crack.to), to: to_basin(crack.to, crack.from) }
  across = (line.to - line.from).normalize_or_zero().perpendicular()
  steps = (line.length() / 7.0).to_int_clamped(1, 200)
  var left = List<Point>(), right = List<Point>()
  for step in 0..=steps {
    point = line.at(F64(step) / F64(steps))
    middle = point + vec2(wander.sample(point.x, point.y), wander.sample(point.y, -point.x)) * 2.6
    width = half_width * (1.0 + 0.7 * swell.sample_3d(point.x, point.y, seconds * 22.0))
    left.push(middle + across * width)
    right.push(middle - across * width)
  }

  left + right.reversed()
}

// Carries an end that's at the shore on under the boulders.
fn to_basin(end: Point, other_end: Point) -> Point {
  if end.length() < whole_lake.radius - 0.5 { return end }
  end + (end - other_end).normalize_or_zero() * 30.0
}
