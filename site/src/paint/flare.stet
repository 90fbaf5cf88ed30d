// The lake's celebration of a win. An `age` is the number of seconds since then.
import browser
import random
import vectors { vec2 }
import ../geometry { Segment }
import ./shapes { Pen, stroke, trace_line }

pub const duration = 3.5

// The cracks surge, and settle a little hotter than they were.
pub fn heat(age: F64) -> F64 {
  rise = min(age / 0.35, 1.0)
  1.0 + rise * (0.3 + 1.1 * (1.0 - min(age / duration, 1.0)).powi(3))
}

// The seed is the same in each frame, so each ember follows its own arc and needs no state.
pub fn paint_embers(pen: Pen, cracks: [Segment], age: F64) {
  if age >= duration or cracks.is_empty() { return }
  var rng = random.new(0)
  for ember in 0..260 {
    start = cracks[ember % cracks.size].at(rng.float())
    velocity = vec2(rng.normal() * 32.0, -50.0 - 110.0 * rng.float())
    (delay, lifetime) = (1.5 * rng.float().powi(2), 0.9 + rng.float())
    flight = age - delay
    if not (0.0 < flight < lifetime) { continue }
    place = start + velocity * flight + vec2(0.0, 38.0 * flight * flight)
    glow = 1.0 - flight / lifetime
    trace_line(pen, Segment {
      from: place,
      to: place - (velocity + vec2(0.0, 76.0 * flight)) * 0.07,
    })

    stroke(
      pen,
      "hsl({15.0 + 35.0 * glow} 100% {50.0 + 35.0 * glow}% / {glow.sqrt()})",
      1.0 + 3.5 * glow,
    )
  }
}
