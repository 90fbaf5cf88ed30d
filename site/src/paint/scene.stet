// Paints one frame of the lake.
import browser
import ../crust { Crust }
import ../guides { Guide }
import ../sketch { Sketch }
import ../upwellings { Upwellings }
import ./chalk
import ./flare
import ./lava
import ./shapes { Pen, extent, fit }
import ./rock
import ./ruler
import ./vents

// All that a frame shows.
pub data Scene {
  upwellings: Upwellings,
  crust: Crust,
  sketch: Sketch,
  chosen: Int?,
  guides: List<Guide>,
}

pub type Painter { pen: Pen, rock: CanvasPattern, shore: OffscreenCanvas }

// Returns none if the browser won't draw on this canvas.
pub fn Painter.on(canvas: HTMLCanvasElement) -> Painter? {
  pen = try canvas.get_context("2d")
  Painter { pen, rock: try pen.create_pattern(rock.crust_tile(), "repeat"), shore: rock.shore() }
}

// `seconds` drives the lava's own motion, and `since_win` the flare that follows a win.
pub fn Painter.paint(self, scene: Scene, seconds: F64, since_win: F64?) {
  fit(@pen)
  @pen.clear_rect(-extent, -extent, 2.0 * extent, 2.0 * extent)
  lava.paint(@pen, scene.crust, @rock, seconds, since_win.map(flare.heat) else 1.0)
  @pen.draw_image(@shore, -extent, -extent, 2.0 * extent, 2.0 * extent)

  // Once the sketch is matched, it and its steam fade away and leave the lake to be admired.
  sketch_opacity = 1.0 - (since_win else 0.0).clamp(0.0, 1.0)
  @pen.global_alpha = sketch_opacity
  for cloud in scene.sketch.steam { chalk.paint_cloud(@pen, cloud, seconds) }
  @pen.global_alpha = 1.0
  vents.paint(@pen, scene.upwellings, scene.chosen, seconds)
  ruler.paint(@pen, scene.guides)
  if since_win is some(age) { flare.paint_embers(@pen, scene.crust.cracks, age) }

  // The clues go on top, so that nothing can hide one.
  @pen.global_alpha = sketch_opacity
  chalk.paint_clues(@pen, scene.sketch, scene.crust)
  @pen.global_alpha = 1.0
}
