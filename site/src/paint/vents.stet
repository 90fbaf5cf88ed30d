// Paints the upwellings.
import browser
import math { tau }
import vectors { vec2 }
import ../geometry { Point }
import ../upwellings { Upwellings }
import ./shapes { Pen, add_polygon, fill, fill_glow, stroke, trace_circle }

pub fn paint(pen: Pen, upwellings: Upwellings, chosen: Int?, seconds: F64) {
  for i, upwelling in upwellings.all {
    // Each one keeps its own time, so that they don't throb together.
    own_time = seconds + F64(i) * 7.3
    center = upwelling.spot.point()
    if upwelling.is_anchored {
      paint_anchored(pen, center)
    } else {
      paint_loose(pen, center, own_time)
    }

    if chosen == i {
      trace_circle(pen, center, 31.0)
      stroke(pen, "rgb(255 244 214 / 0.85)", 2.5)
    }
  }
}

fn paint_loose(pen: Pen, center: Point, seconds: F64) {
  pen.global_composite_operation = :lighter
  glow = [
    (0.0, "rgb(255 130 30 / 0.9)"),
    (0.4, "rgb(255 70 10 / 0.35)"),
    (1.0, "rgb(255 40 0 / 0)"),
  ]
  fill_glow(pen, center, 62.0 + 5.0 * (seconds * 1.7).sin(), glow)
  paint_sparks(pen, center, seconds)
  pen.global_composite_operation = :source_over
  for (color, radius) in [("#ff8a1e", 19.0), ("#ffcf56", 14.5), ("#fffbe6", 8.5)] {
    trace_blob(pen, center, radius, seconds + radius)
    fill(pen, color)
  }
}

fn trace_blob(pen: Pen, center: Point, radius: F64, seconds: F64) {
  corners = List.filled_by(24, step => {
    angle = tau * F64(step) / 24.0
    wobble = (3.0 * angle + seconds * 1.9).sin() + (4.0 * angle - seconds * 2.6).sin()
    center + heading(angle) * (radius * (1.0 + 0.04 * wobble))
  })

  pen.begin_path()
  add_polygon(pen, corners)
}

// Each spark is thrown out again as it dies, in a new direction.
fn paint_sparks(pen: Pen, center: Point, seconds: F64) {
  for spark in 0..5 {
    flights = seconds * 0.55 + F64(spark) * 3.2
    age = flights.floor_mod(1.0)
    place = center + heading(flights.floor() * 2.4) * (14.0 + 44.0 * age.sqrt())
    trace_circle(pen, place, 2.4 * (1.0 - age))
    fill(pen, "#ffc45e")
  }
}

// An anchored upwelling glows dully inside a collar of cold rock.
fn paint_anchored(pen: Pen, center: Point) {
  for block in 0..7 {
    angle = tau * F64(block) / 7.0
    corners = [(0.0, 12.0), (0.0, 24.0), (0.4, 28.0), (0.8, 24.0), (0.8, 12.0)]
    pen.begin_path()
    add_polygon(pen, corners.map(((turn, radius)) => center + heading(angle + turn) * radius))
    fill(pen, "hsl(250 7% {40.0 - 13.0 * (angle + 0.4).sin()}%)")
    stroke(pen, "#120c0d", 2.0)
  }

  fill_glow(pen, center, 12.0, [(0.0, "#ffd98a"), (0.55, "#ff7a1a"), (1.0, "#a82205")])
}

fn heading(angle: F64) -> Point { vec2(angle.cos(), angle.sin()) }
