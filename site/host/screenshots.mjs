#!/usr/bin/env node
// Answers the Screenshots port of site/src/testing/seeing.tests. A test can save a screenshot, but
// it can't read one back, since its own disk is a fake.
import { readFileSync } from "node:fs";
import { createInterface } from "node:readline";
import { inflateSync } from "node:zlib";

function nearest(left, above, corner) {
  const distance = (value) => Math.abs(left + above - corner - value);
  return [above, corner].reduce((best, it) => (distance(it) < distance(best) ? it : best), left);
}

// Decodes only the kind of PNG that Chromium saves.
function decode(png) {
  const [width, height] = [png.readUInt32BE(16), png.readUInt32BE(20)];
  if (png[24] !== 8 || png[25] !== 2 || png[28] !== 0) throw new Error("not a plain 8-bit RGB PNG");

  const chunks = [];
  for (let at = 8; at < png.length; at += png.readUInt32BE(at) + 12) {
    if (png.toString("latin1", at + 4, at + 8) !== "IDAT") continue;
    chunks.push(png.subarray(at + 8, at + 8 + png.readUInt32BE(at)));
  }

  const filtered = inflateSync(Buffer.concat(chunks));
  const stride = width * 3;
  const rgb = Buffer.alloc(stride * height);
  const done = (x, y) => (x < 0 || y < 0 ? 0 : rgb[y * stride + x]);
  for (let y = 0; y < height; y++) {
    const line = filtered.subarray(y * (stride + 1));
    for (let x = 0; x < stride; x++) {
      const [left, above, corner] = [done(x - 3, y), done(x, y - 1), done(x - 3, y - 1)];
      const predicted =
        line[0] === 4 ? nearest(left, above, corner) : [0, left, above, (left + above) >> 1][line[0]];
      rgb[y * stride + x] = line[x + 1] + predicted;
    }
  }

  return { width, rgb: rgb.toString("base64") };
}

for await (const line of createInterface({ input: process.stdin })) {
  const call = JSON.parse(line);
  const ok = call.reset ? null : decode(readFileSync(`tmp/screenshots/${call.args[0]}.png`));
  console.log(JSON.stringify({ ok }));
}
