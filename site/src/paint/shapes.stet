// Shapes and glows, in the lake's units.
import browser
import math { tau }
import ../geometry { Point, Segment }

pub type Pen = CanvasRenderingContext2D

// The canvas shows this far from the lake's center, in each direction.
pub const extent = 540.0

// Returns true if the size has changed, which wipes the canvas.
pub fn resize(canvas: HTMLCanvasElement, size: Int) -> ignorable Bool {
  if canvas.width == size and canvas.height == size { return false }
  canvas.width = size
  canvas.height = size
  true
}

// Wipes the canvas, and makes the pen draw in the lake's units.
pub fn clear(pen: Pen) {
  middle = F64(pen.canvas.width) / 2.0
  pen.set_transform(middle / extent, 0, 0, middle / extent, middle, middle)
  pen.clear_rect(-extent, -extent, 2.0 * extent, 2.0 * extent)
  pen.line_cap = :round
  pen.line_join = :round
}

pub fn trace_circle(pen: Pen, center: Point, radius: F64) {
  pen.begin_path()
  pen.arc(center.x, center.y, radius, 0, tau)
}

pub fn trace_line(pen: Pen, line: Segment) {
  pen.begin_path()
  pen.move_to(line.from.x, line.from.y)
  pen.line_to(line.to.x, line.to.y)
}

// Adds a closed shape to the path that's being traced.
pub fn add_polygon(pen: Pen, corners: [Point]) {
  for i, corner in corners {
    if i == 0 { pen.move_to(corner.x, corner.y) } else { pen.line_to(corner.x, corner.y) }
  }

  pen.close_path()
}

pub fn stroke(pen: Pen, color: Str, width: F64) {
  pen.stroke_style = color
  pen.line_width = width
  pen.stroke()
}

pub fn fill(pen: Pen, color: Str) {
  pen.fill_style = color
  pen.fill()
}

// Fills a disc with colors that run from its center, at 0, to its edge, at 1.
pub fn fill_glow(pen: Pen, center: Point, radius: F64, stops: [(F64, Str)]) {
  gradient = pen.create_radial_gradient(center.x, center.y, 0, center.x, center.y, radius)
  for (share, color) in stops { gradient.add_color_stop(share, color) }
  trace_circle(pen, center, radius)
  pen.fill_style = gradient
  pen.fill()
}
