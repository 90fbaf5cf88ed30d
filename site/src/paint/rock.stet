// Pictures of rock, which are worked out a pixel at a time when the page opens.
import browser
import vectors { Vec3, vec2, vec3 }
import extra/perlin { CellularNoise, Noise }
import ../geometry { Point, whole_lake }
import ./shapes { extent }

const tile_size = 384
const shore_size = 1080

// The color's parts and the opacity each run from 0 to 1.
data Pixel { color: Vec3<F64> = vec3(0.0, 0.0, 0.0), opacity: F64 = 0.0 }

// The browser may wipe any canvas, so the pixels are kept beside it.
pub type Picture { pub readonly canvas: OffscreenCanvas, pixels: ImageData }

pub fn Picture.redraw(self) {
  pen = @canvas.get_context("2d") else panic("this canvas has only a 2D context")
  pen.put_image_data(@pixels, 0, 0)
}

const lumps = Noise { grid_spacing: 48.0, kind: :tiled(8), octaves: 4, gain: 0.62 }
const veins = Noise { grid_spacing: 32.0, kind: :tiled(12), octaves: 3, seed: 1 }
const boulders = CellularNoise { grid_spacing: 34.0, seed: 2 }
const crags = Noise { grid_spacing: 46.0, octaves: 4, gain: 0.55, seed: 3 }

// A tile of dark crust that repeats without a seam. Its veins let the heat beneath show through.
pub fn crust_tile() -> Picture {
  heights = sample_square(tile_size, (x, y) => lumps.sample(x, y))
  picture(tile_size, (x, y) => {
    height = heights[y * tile_size + x]
    slope = heights[(y + 1) % tile_size * tile_size + (x + 1) % tile_size] - height
    vein = max(1.0 - veins.sample(F64(x), F64(y)).abs() * 26.0, 0.0)
    hollow = (0.45 - height * 3.0).clamp(0.0, 1.0)
    Pixel {
      color: vec3(0.105, 0.088, 0.1) * max(1.0 + slope * 9.0, 0.2),
      opacity: 0.8 - 0.26 * hollow - 0.6 * vein * hollow,
    }
  })
}

// The ring of boulders around the lake, lit from within. It leaves all of the lake uncovered.
pub fn shore() -> Picture {
  heights = sample_square(shore_size, (x, y) => shore_height(vec2(x, y) - extent))
  picture(shore_size, (x, y) => {
    point = vec2(F64(x), F64(y)) - extent
    if not is_ashore(point) { return Pixel {} }
    at = y * shore_size + x
    slope = vec2(heights[at + 1] - heights[at], heights[at + shore_size] - heights[at])
    shore_pixel(point, heights[at], slope)
  })
}

fn is_ashore(point: Point) -> Bool { whole_lake.radius < point.length() < extent - 2.0 }

fn shore_height(point: Point) -> F64 {
  if not is_ashore(point) { return 0.0 }
  rough = crags.sample(point.x, point.y)
  cell = boulders.sample(point.x + rough * 9.0, point.y - rough * 9.0)
  (cell.second_distance - cell.distance).sqrt() * 2.2 + rough * 6.0 + 3.0
}

fn shore_pixel(point: Point, height: F64, slope: Point) -> Pixel {
  inland = point.length() - whole_lake.radius
  facing = (0.25 + slope.dot(point.normalize_or_zero()) * 0.9).clamp(0.0, 1.2)
  firelight = vec3(1.0, 0.36, 0.1) * (facing * (-inland / 24.0).exp())
  stone = vec3(0.1, 0.085, 0.1) * (height / 9.0 + slope.y * 0.5).clamp(0.1, 1.6)

  // The lava laps at the low places, and the far side fades into the night.
  dry = ((inland - 13.0 + height) / 2.0).clamp(0.0, 1.0)
  near = ((extent - 2.0 - point.length()) / 48.0).clamp(0.0, 1.0)
  Pixel { color: stone + firelight, opacity: if inland < 20.0 { dry } else { near * near } }
}

fn sample_square(size: Int, height_at: fn(F64, F64) -> F64) -> List<F64> {
  List.filled_by(size * size, at => height_at(F64(at % size), F64(at / size)))
}

fn picture(size: Int, pixel_at: fn(Int, Int) -> Pixel) -> Picture {
  var bytes = List<u8>()
  for y in 0..size {
    for x in 0..size {
      pixel = pixel_at(x, y)
      for part in [pixel.color.x, pixel.color.y, pixel.color.z, pixel.opacity] {
        bytes.push(u8((part * 255.0).to_int_clamped(0, 255)))
      }
    }
  }

  drawn = Picture { canvas: OffscreenCanvas(size, size), pixels: ImageData(bytes, size, size) }
  drawn.redraw()
  drawn
}
