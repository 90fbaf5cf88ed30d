// Paints the cracks between the plates.
import browser
import vectors { vec2 }
import extra/perlin { Noise }
import ../geometry { Point, Segment, whole_lake }
import ./shapes { Pen, add_polygon, fill }

const wander = Noise { grid_spacing: 34.0, octaves: 2, seed: 4 }
const pulse = Noise { grid_spacing: 70.0, octaves: 2, seed: 5 }

// How far a crack runs on past the shore, as it thins to nothing.
const overrun = 14.0

// A point on a crack, and the way from there to the crack's edge.
data Rib { middle: Point, across: Point }

pub fn paint(pen: Pen, cracks: [Segment], seconds: F64, heat: F64) {
  spines = cracks.map(crack => ribs_of(crack, seconds))
  for (color, half_width) in [("#f2470c", 5.2), ("#ffa22e", 3.1), ("#fff2c2", 1.3)] {
    pen.begin_path()
    for ribs in spines { add_polygon(pen, outline(ribs, half_width * heat)) }
    fill(pen, color)
  }
}

// A crack wanders by a few units, far less than the tolerance, and pulses in width.
fn ribs_of(crack: Segment, seconds: F64) -> List<Rib> {
  line = Segment { from: to_boulders(crack.from, crack.to), to: to_boulders(crack.to, crack.from) }
  across = (line.to - line.from).normalize_or_zero().perpendicular()
  steps = (line.length() / 7.0).to_int_clamped(1, 200)
  List.filled_by(steps + 1, step => {
    point = line.at(F64(step) / F64(steps))
    drift = vec2(wander.sample(point.x, point.y), wander.sample(point.y, -point.x))
    width = 1.0 + 0.7 * pulse.sample_3d(point.x, point.y, seconds * 22.0)
    taper = ((whole_lake.radius + overrun - point.length()) / 20.0).clamp(0.0, 1.0)
    Rib { middle: point + drift * 2.6, across: across * (width * taper) }
  })
}

fn outline(ribs: [Rib], half_width: F64) -> List<Point> {
  ribs.map(rib => rib.middle + rib.across * half_width)
    + ribs.reversed().map(rib => rib.middle - rib.across * half_width)
}

// Carries an end that's at the shore on into the boulders.
fn to_boulders(end: Point, other_end: Point) -> Point {
  if end.length() < whole_lake.radius - 0.5 { return end }
  end + (end - other_end).normalize_or_zero() * overrun
}
