// Paints the guides.
import browser
import ../geometry { Segment, whole_lake }
import ../guides { Guide }
import ./shapes { Pen, add_polygon, fill, stroke, trace_circle, trace_line }

const ink = "rgb(214 190 255 / 0.95)"
const faint_ink = "rgb(214 190 255 / 0.62)"

pub fn paint(pen: Pen, guides: [Guide]) {
  pen.save()
  trace_circle(pen, whole_lake.center, whole_lake.radius)
  pen.clip()
  for guide in guides {
    match guide {
      :tie(line) => paint_tie(pen, line)
      :reflection(line) => {
        paint_tie(pen, line)
        trace_circle(pen, line.to, 11.0)
        fill(pen, "rgb(150 100 255 / 0.35)")
        stroke(pen, ink, 3.0)
      }
      :circle(disc) => {
        trace_circle(pen, disc.center, disc.radius)
        stroke(pen, faint_ink, 2.4)
      }
    }
  }

  pen.restore()
}

// A small square at the middle marks the right angle with the crack, as in a geometry book.
fn paint_tie(pen: Pen, line: Segment) {
  (middle, along) = (line.at(0.5), (line.to - line.from).normalize_or_zero() * 18.0)
  across = along.perpendicular()
  trace_line(pen, Segment { from: line.from + along, to: line.to - along })
  stroke(pen, faint_ink, 2.0)
  pen.begin_path()
  add_polygon(pen, [middle, middle + along, middle + along + across, middle + across])
  stroke(pen, faint_ink, 2.0)
}
