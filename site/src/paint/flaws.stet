// Marks where a draft is unfair, in a color that's neither lava's nor the sketch's.
import browser
import vectors { vec2 }
import ../crust { Plate }
import ../geometry { Point, Segment, Spot, whole_lake }
import ../reasons { Reason }
import ./shapes { Pen, add_polygon, fill, stroke, trace_circle, trace_line }

const ink = "#ff5ce1"
const shade = "#1a0416"
const badge_radius = 24.0

// Each mark has a badge, with its reason's number in the list beside the lake.
pub fn paint(pen: Pen, reasons: [Reason]) {
  var badges = List<(Point, Int)>()
  for i, reason in reasons {
    for flaw in reason.flaws {
      places: List<Point> = match flaw {
        :short_crack(line) | :short_stroke(line) | :close_rings(line) | :close_upwellings(line) => [
          mark_line(pen, line, i),
        ]
        :no_clue(plate) => [mark_plate(pen, plate, i)]
        :nothing_loose(spots) | :no_start(spots) => spots.map(spot => mark_spot(pen, spot, i))
      }

      badges.append(places.map(place => (place, i + 1)))
    }
  }

  for (place, number) in badges { paint_badge(pen, place, number) }
}

// Each of these three returns the place for its badge.
fn mark_line(pen: Pen, line: Segment, turn: Int) -> Point {
  radius = line.length() / 2.0 + 26.0
  trace_line(pen, line)
  outline(pen)
  trace_circle(pen, line.at(0.5), radius)
  outline(pen)
  beside(line.at(0.5), radius, turn)
}

fn mark_plate(pen: Pen, plate: Plate, turn: Int) -> Point {
  pen.save()
  trace_circle(pen, whole_lake.center, whole_lake.radius)
  pen.clip()
  pen.begin_path()
  add_polygon(pen, plate.corners)
  fill(pen, "rgb(255 92 225 / 0.26)")
  pen.restore()
  beside(plate.upwelling.point(), 42.0, turn)
}

fn mark_spot(pen: Pen, spot: Spot, turn: Int) -> Point {
  trace_circle(pen, spot.point(), 42.0)
  outline(pen)
  beside(spot.point(), 42.0, turn)
}

fn outline(pen: Pen) {
  stroke(pen, shade, 10.0)
  stroke(pen, ink, 6.0)
}

// Two reasons often lie in one place, so each takes its own turn around it.
fn beside(center: Point, radius: F64, turn: Int) -> Point {
  angle = F64(turn) - 0.8
  place = center + vec2(angle.cos(), angle.sin()) * (radius + badge_radius - 6.0)
  if whole_lake.contains(place) { place } else { center * 2.0 - place }
}

fn paint_badge(pen: Pen, center: Point, number: Int) {
  trace_circle(pen, center, badge_radius)
  fill(pen, ink)
  stroke(pen, shade, 3.0)
  pen.font = "bold 36px sans-serif"
  pen.text_align = :center
  pen.text_baseline = :middle
  pen.fill_style = shade
  pen.fill_text("{number}", center.x, center.y + 2.0)
}
