// Paints one frame of the lake.
import browser
import ../crust { Crust, Plate }
import ../guides { Guide }
import ../reasons { Reason }
import ../sketch { Sketch }
import ../upwellings { Upwellings }
import ./chalk
import ./cracks
import ./flare
import ./flaws
import ./lava
import ./shapes { Pen, clear, extent, resize }
import ./rock { Picture }
import ./ruler
import ./vents

// All that a frame shows.
pub data Scene {
  upwellings: Upwellings,
  crust: Crust,
  sketch: Sketch,
  chosen: Int?,
  chosen_cloud: Int? = none,
  guides: List<Guide> = [],
  reasons: List<Reason> = [],
}

// The plates and the shore cost the most to paint and seldom change, so they're kept in `bed`.
pub type Painter {
  pen: Pen,
  bed: Pen,
  bed_shows: Bed? = none,
  tile: Picture,
  rock: CanvasPattern,
  shore: Picture,
}

data Bed { plates: List<Plate>, heat: F64, size: Int }

// Returns none if the browser won't draw on this canvas.
pub fn Painter.on(canvas: HTMLCanvasElement) -> Painter? {
  pen = try canvas.get_context("2d")
  bed = try document.create_element("canvas").get_context("2d")
  (tile, shore) = (rock.crust_tile(), rock.shore())
  Painter { pen, bed, tile, shore, rock: try repeated(tile, bed) }
}

// A browser that restarts its graphics wipes every canvas, and gives them back one at a time.
pub fn Painter.on_restored(self, handler: later nonblocking fn()) {
  for canvas in [@pen.canvas, @bed.canvas] { canvas.on_contextrestored(_ => handler()) }
  for canvas in [@tile.canvas, @shore.canvas] { canvas.on_contextrestored(_ => handler()) }
}

// Replaces all that the painter keeps from one frame to the next.
pub fn Painter.recover(edit self) {
  // Chromium shades a canvas that it has given back a little differently, until that's resized.
  resize(@bed.canvas, 1)
  @bed_shows = none
  @tile.redraw()
  @shore.redraw()
  @rock = repeated(@tile, @bed) else return
}

fn repeated(tile: Picture, pen: Pen) -> CanvasPattern? { pen.create_pattern(tile.canvas, "repeat") }

fn Painter.make_bed(edit self, wanted: Bed) {
  if @bed_shows == wanted { return }
  resize(@bed.canvas, wanted.size)
  clear(@bed)
  lava.paint_plates(@bed, wanted.plates, @rock, wanted.heat)
  @bed.draw_image(@shore.canvas, -extent, -extent, 2.0 * extent, 2.0 * extent)
  @bed_shows = wanted
}

// `seconds` drives the lava's own motion, and `since_win` the flare that follows a win.
pub fn Painter.paint(edit self, scene: Scene, seconds: F64, since_win: F64?) {
  heat = since_win.map(flare.heat) else 1.0
  @make_bed(Bed { plates: scene.crust.plates, heat, size: @pen.canvas.width })
  clear(@pen)
  @pen.draw_image(@bed.canvas, -extent, -extent, 2.0 * extent, 2.0 * extent)
  cracks.paint(@pen, scene.crust.cracks, seconds, heat)

  // Once the sketch is matched, it and its steam fade away and leave the lake to be admired.
  sketch_opacity = 1.0 - (since_win else 0.0).clamp(0.0, 1.0)
  @pen.global_alpha = sketch_opacity
  for cloud in scene.sketch.steam { chalk.paint_cloud(@pen, cloud, seconds) }
  @pen.global_alpha = 1.0
  if scene.chosen_cloud is some(index) { chalk.outline_cloud(@pen, scene.sketch.steam[index]) }
  vents.paint(@pen, scene.upwellings, scene.chosen, seconds)
  ruler.paint(@pen, scene.guides)
  if since_win is some(age) { flare.paint_embers(@pen, scene.crust.cracks, age) }

  // The clues go on top, so that nothing can hide one.
  @pen.global_alpha = sketch_opacity
  chalk.paint_clues(@pen, scene.sketch, scene.crust)
  @pen.global_alpha = 1.0
  flaws.paint(@pen, scene.reasons)
}
