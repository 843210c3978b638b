// Reads how light each pixel of a screenshot is.
import { inflateSync } from "node:zlib";

// These two are WCAG's relative luminance and contrast ratio.
function luminance(red, green, blue) {
  const linear = byte => byte <= 10 ? byte / 3294.6 : ((byte / 255 + 0.055) / 1.055) ** 2.4;
  return 0.2126 * linear(red) + 0.7152 * linear(green) + 0.0722 * linear(blue);
}

export const contrast = (a, b) => (Math.max(a, b) + 0.05) / (Math.min(a, b) + 0.05);

function paeth(left, above, corner) {
  const error = byte => Math.abs(left + above - corner - byte);
  return [left, above, corner].reduce((best, byte) => error(byte) < error(best) ? byte : best);
}

// Chromium's PNGs have a byte for each of three or four channels, and aren't interlaced.
export function readPicture(png) {
  const [width, height, channels] = [png.readUInt32BE(16), png.readUInt32BE(20), png[25] === 6 ? 4 : 3];
  const chunks = [];
  for (let at = 8; at < png.length; at += png.readUInt32BE(at) + 12) {
    const isPixels = png.toString("latin1", at + 4, at + 8) === "IDAT";
    if (isPixels) chunks.push(png.subarray(at + 8, at + 8 + png.readUInt32BE(at)));
  }

  const bytes = inflateSync(Buffer.concat(chunks)), stride = width * channels + 1;
  const byteAt = (i, y) => i < 0 || y < 0 ? 0 : bytes[y * stride + 1 + i];
  for (let y = 0; y < height; y++) {
    const predict = [() => 0, left => left, (_, above) => above, (left, above) => left + above >> 1, paeth][bytes[y * stride]];
    for (let i = 0; i < stride - 1; i++) {
      bytes[y * stride + 1 + i] += predict(byteAt(i - channels, y), byteAt(i, y - 1), byteAt(i - channels, y - 1));
    }
  }

  function shadeAt(x, y) {
    if (x < 0 || x >= width || y < 0 || y >= height) throw new Error(`(${x}, ${y}) is off the screen`);
    return luminance(...[0, 1, 2].map(channel => byteAt(x * channels + channel, y)));
  }

  // The luminances in a box, from the darkest to the lightest.
  return box => {
    const shades = [];
    for (let y = Math.round(box.y); y < Math.round(box.y + box.height); y++) {
      for (let x = Math.round(box.x); x < Math.round(box.x + box.width); x++) shades.push(shadeAt(x, y));
    }

    return shades.sort((a, b) => a - b);
  };
}
