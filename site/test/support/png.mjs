// Reads a screenshot's pixels.
import { inflateSync } from "node:zlib";

// This reads only what Chromium writes: 8 bits a channel, RGB or RGBA, and not interlaced.
export function decodePng(png) {
  const [width, height] = [png.readUInt32BE(16), png.readUInt32BE(20)];
  const channels = png[25] === 6 ? 4 : 3, stride = width * channels + 1, chunks = [];
  for (let at = 8; at < png.length; at += png.readUInt32BE(at) + 12) {
    if (png.toString("ascii", at + 4, at + 8) === "IDAT") chunks.push(png.subarray(at + 8, at + 8 + png.readUInt32BE(at)));
  }

  const bytes = inflateSync(Buffer.concat(chunks));
  for (let y = 0; y < height; y++) {
    const filter = bytes[y * stride];
    for (let x = 1, at = y * stride + 1; x < stride; x++, at++) {
      const left = x > channels ? bytes[at - channels] : 0, up = y > 0 ? bytes[at - stride] : 0;
      bytes[at] += predict(filter, left, up, x > channels && y > 0 ? bytes[at - stride - channels] : 0);
    }
  }

  return (x, y) => {
    if (!(0 <= x && x < width && 0 <= y && y < height)) throw new Error(`(${x}, ${y}) is outside the window`);
    return [...bytes.subarray(y * stride + 1 + x * channels).subarray(0, 3)];
  };
}

function predict(filter, left, up, corner) {
  switch (filter) {
    case 0: return 0;
    case 1: return left;
    case 2: return up;
    case 3: return (left + up) >> 1;
  }

  const distance = value => Math.abs(left + up - corner - value);
  return [left, up, corner].reduce((best, value) => distance(value) < distance(best) ? value : best);
}
