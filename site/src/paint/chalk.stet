// Paints the sketch, in a cool color that can't be taken for lava.
import browser
import math { tau }
import vectors { vec2 }
import ../crust { Crust }
import ../geometry { Disc, Point, Segment }
import ../sketch { Sketch, tolerance }
import ./shapes { Pen, fill, fill_glow, stroke, trace_circle, trace_line }

pub fn paint_clues(pen: Pen, sketch: Sketch, crust: Crust) {
  for clue in sketch.clues {
    match clue {
      :stroke(line) => paint_stroke(pen, line, clue.is_matched(crust))
      :junction(point) => paint_ring(pen, point, clue.is_matched(crust))
    }
  }
}

// A stroke is dashed until it's matched, so that the difference isn't only in its color.
fn paint_stroke(pen: Pen, line: Segment, is_matched: Bool) {
  trace_line(pen, line)
  if is_matched {
    stroke(pen, "rgb(70 220 255 / 0.2)", 17.0)
    stroke(pen, "#b8f6ff", 4.0)
  } else {
    stroke(pen, "rgb(150 205 255 / 0.09)", 22.0)
    stroke_dashed(pen, "rgb(176 216 245 / 0.8)", 3.0)
  }
}

// The ring is as wide as the tolerance, so a junction matches just when it's inside.
fn paint_ring(pen: Pen, center: Point, is_matched: Bool) {
  fill_glow(pen, center, 2.4 * tolerance, [
    (0.0, "rgb(120 200 255 / 0.3)"),
    (1.0, "rgb(120 200 255 / 0)"),
  ])
  trace_circle(pen, center, tolerance)
  if is_matched {
    fill(pen, "rgb(70 220 255 / 0.35)")
    stroke(pen, "#b8f6ff", 5.0)
  } else {
    stroke_dashed(pen, "rgb(176 216 245 / 0.9)", 3.0)
    trace_circle(pen, center, 3.0)
    fill(pen, "#b0d8f5")
  }
}

pub fn stroke_dashed(pen: Pen, color: Str, width: F64) {
  pen.set_line_dash([2.5 * width, 2.75 * width])
  stroke(pen, color, width)
  pen.set_line_dash(List<F64>())
}

// Puffs circle slowly inside the cloud. They're thin enough to show today's cracks beneath.
pub fn paint_cloud(pen: Pen, cloud: Disc, seconds: F64) {
  stops = [
    (0.0, "rgb(205 210 225 / 0.2)"),
    (0.6, "rgb(205 210 225 / 0.11)"),
    (1.0, "rgb(205 210 225 / 0)"),
  ]
  fill_glow(pen, cloud.center, cloud.radius * 1.1, stops)
  for puff in 0..11 {
    turn = F64(puff)
    angle = tau * turn / 11.0 + seconds * 0.07
    orbit = 0.52 + 0.13 * (turn * 2.4 + seconds * 0.4).sin()
    size = 0.44 + 0.1 * (turn * 1.7 + seconds * 0.3).cos()
    center = cloud.center + vec2(angle.cos(), angle.sin()) * (cloud.radius * orbit)
    fill_glow(pen, center, cloud.radius * size, stops)
  }
}

// A cloud that's chosen has a white circle, as an upwelling does. It's just where strokes are cut.
pub fn outline_cloud(pen: Pen, cloud: Disc) {
  trace_circle(pen, cloud.center, cloud.radius)
  stroke(pen, "rgb(255 244 214 / 0.85)", 2.5)
}
