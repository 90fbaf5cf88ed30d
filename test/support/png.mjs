// Reads the pictures that Chromium takes, which have 8 bits to a color and aren't interlaced.
import { inflateSync } from "node:zlib"

// Returns its `width`, its `height`, and `at(x, y)`, which gives [red, green, blue].
export function decode(png) {
  const width = png.readUInt32BE(16), height = png.readUInt32BE(20), depth = png[25] == 6 ? 4 : 3
  const chunks = []
  for (let at = 8; at < png.length; at += png.readUInt32BE(at) + 12) {
    const kind = png.toString("ascii", at + 4, at + 8)
    if (kind == "IDAT") chunks.push(png.subarray(at + 8, at + 8 + png.readUInt32BE(at)))
  }

  const bytes = inflateSync(Buffer.concat(chunks)), stride = 1 + width * depth
  const byte = (i, y) => i < 0 || y < 0 ? 0 : bytes[y * stride + 1 + i]
  for (let y = 0; y < height; y++) {
    for (let i = 0; i < width * depth; i++) {
      bytes[y * stride + 1 + i] +=
        predict(bytes[y * stride], byte(i - depth, y), byte(i, y - 1), byte(i - depth, y - 1))
    }
  }

  return { width, height, at: (x, y) => [0, 1, 2].map(part => byte(x * depth + part, y)) }
}

function predict(filter, left, up, corner) {
  if (filter < 4) return [0, left, up, (left + up) >> 1][filter]
  const error = guess => Math.abs(left + up - corner - guess)
  return [up, corner].reduce((best, guess) => error(guess) < error(best) ? guess : best, left)
}
