// Paints one frame of the lake.
import browser
import ../crust { Crust }
import ../guides { Guide }
import ../sketch { Sketch }
import ../upwellings { Upwellings }
import ./chalk
import ./lava
import ./shapes { Pen, extent, fit }
import ./rock
import ./ruler
import ./vents

// All that a frame shows.
pub data Scene {
  upwellings: Upwellings,
  crust: Crust,
  sketch: Sketch,
  chosen: Int?,
  guides: List<Guide>,
}

pub type Painter { pen: Pen, rock: CanvasPattern, shore: OffscreenCanvas }

// Returns none if the browser won't draw on this canvas.
pub fn Painter.on(canvas: HTMLCanvasElement) -> Painter? {
  pen = try canvas.get_context("2d")
  Painter { pen, rock: try pen.create_pattern(rock.crust_tile(), "repeat"), shore: rock.shore() }
}

pub fn Painter.paint(self, scene: Scene, seconds: F64) {
  fit(@pen)
  @pen.clear_rect(-extent, -extent, 2.0 * extent, 2.0 * extent)
  lava.paint(@pen, scene.crust, @rock, seconds, 1.0)
  @pen.draw_image(@shore, -extent, -extent, 2.0 * extent, 2.0 * extent)
  for cloud in scene.sketch.steam { chalk.paint_cloud(@pen, cloud, seconds) }
  vents.paint(@pen, scene.upwellings, scene.chosen, seconds)
  ruler.paint(@pen, scene.guides)

  // The clues go on top, so that nothing can hide one.
  chalk.paint_clues(@pen, scene.sketch, scene.crust)
}
