// Reads the pictures that Chromium takes, which have 8 bits to a color and aren't interlaced.
import { inflateSync } from "node:zlib"

// Returns the rows, in which each pixel is [red, green, blue].
export function decode(png) {
  const width = png.readUInt32BE(16), height = png.readUInt32BE(20), depth = png[25] == 6 ? 4 : 3
  const chunks = []
  for (let at = 8; at < png.length; at += png.readUInt32BE(at) + 12) {
    const kind = png.toString("ascii", at + 4, at + 8)
    if (kind == "IDAT") chunks.push(png.subarray(at + 8, at + 8 + png.readUInt32BE(at)))
  }

  const bytes = inflateSync(Buffer.concat(chunks)), stride = 1 + width * depth
  let above = []
  return Array.from({ length: height }, (_, y) => {
    const filter = bytes[y * stride], row = bytes.subarray(y * stride + 1, (y + 1) * stride)
    for (let i = 0; i < row.length; i++) {
      row[i] += predict(filter, row[i - depth] ?? 0, above[i] ?? 0, above[i - depth] ?? 0)
    }

    above = row
    return Array.from({ length: width }, (_, x) => [0, 1, 2].map(part => row[x * depth + part]))
  })
}

function predict(filter, left, up, corner) {
  if (filter < 4) return [0, left, up, (left + up) >> 1][filter]
  const error = guess => Math.abs(left + up - corner - guess)
  return [up, corner].reduce((best, guess) => error(guess) < error(best) ? guess : best, left)
}
