// Reads the PNGs that Chromium takes, which have 8 bits to a channel and no interlacing.
import { inflateSync } from "node:zlib"

function paeth(left, above, corner) {
  const [from_left, from_above] = [Math.abs(above - corner), Math.abs(left - corner)]
  const from_corner = Math.abs(left + above - 2 * corner)
  if (from_left <= from_above && from_left <= from_corner) return left
  return from_above <= from_corner ? above : corner
}

const predictors = [
  () => 0, left => left, (_, above) => above, (left, above) => (left + above) >> 1, paeth,
]

// Gives its size, and a function for the red, green, blue and opacity at a point.
export function read_png(png) {
  const [width, height, channels] = [png.readUInt32BE(16), png.readUInt32BE(20), png[25] === 6 ? 4 : 3]
  const chunks = []
  for (let at = 8; at < png.length; at += png.readUInt32BE(at) + 12) {
    const body = png.subarray(at + 8, at + 8 + png.readUInt32BE(at))
    if (png.toString("latin1", at + 4, at + 8) === "IDAT") chunks.push(body)
  }

  // Each row starts with a byte that says how the rest were predicted.
  const bytes = inflateSync(Buffer.concat(chunks))
  const row = 1 + width * channels
  for (let y = 0; y < height; y++) {
    const predict = predictors[bytes[y * row]]
    for (let i = 0; i < row - 1; i++) {
      const at = y * row + 1 + i
      const [has_left, has_above] = [i >= channels, y > 0]
      const corner = has_left && has_above ? bytes[at - row - channels] : 0
      bytes[at] += predict(has_left ? bytes[at - channels] : 0, has_above ? bytes[at - row] : 0, corner)
    }
  }

  const color_at = (x, y) => {
    const at = y * row + 1 + x * channels
    return [bytes[at], bytes[at + 1], bytes[at + 2], channels === 4 ? bytes[at + 3] : 255]
  }

  return { width, height, color_at }
}
