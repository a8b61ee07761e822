#!/usr/bin/env node
// On every screen, at any size, each control has to be within reach, and no words may lie on others.
// Nor may any be cut off.
// A deal that's being played has to fit without a scroll, down to the sizes that README.md gives.
import assert from "node:assert";
import { insecureHost, withChromium } from "./helpers/chromium.mjs";
import { inspect } from "./helpers/inspect.mjs";
import { seed, tours } from "./helpers/screens.mjs";

// These are phones and tablets, the smallest windows that each layout gets, and some extremes.
const sizes = [
  [320, 553], [320, 568], [375, 553], [375, 667], [360, 640], [568, 320], [667, 331], [667, 375], [844, 390],
  [1024, 768], [567, 320], [760, 608], [761, 608], [801, 320], [785, 817], [899, 900], [560, 773], [1241, 324],
  [240, 200], [300, 1400], [1920, 320],
];

// Each screen is also tried at this many sizes of its own. Pass a larger number for a longer search.
const drawnSizes = Number(process.argv[2] ?? 4);

// The same sizes are drawn on every run, and most of them are small.
function sizeDrawer(state) {
  const draw = (least, most) => Math.round(least * (most / least) ** ((state = (state * 48271) % 2147483647) / 2147483647));
  return () => [draw(240, 1600), draw(200, 1200)];
}

const shouldFit = (width, height) => (width >= 320 && height >= 553) || (width >= 568 && height >= 320);

const phone = { width: 375, height: 667 };

// `sizeSeed` can be any number, so long as each device and tour gets sizes of its own.
const devices = [
  { name: "a touch screen", sizeSeed: 1400, options: { phone } },
  { name: "a touch screen with no sound", sizeSeed: 2800, options: { phone, host: insecureHost } },
  { name: "a window", sizeSeed: 800, options: {} },
];

async function faultsOn(open, device, tour) {
  const drawSize = sizeDrawer(device.sizeSeed + tours.indexOf(tour));
  const faults = [];
  const page = await open({ seed, ...device.options });
  await page.send("Emulation.setEmulatedMedia", { features: [{ name: "prefers-reduced-motion", value: "reduce" }] });
  for (const [screen, step] of Object.entries(tour)) {
    await page.run(step);
    const isPlaying = await page.run(({ find }) => !!find(".page.playing"));
    for (const [width, height] of [...sizes, ...Array.from({ length: drawnSizes }, drawSize)]) {
      await page.resize({ width, height });
      const found = await page.run(inspect, isPlaying && shouldFit(width, height));
      if (found.length > 0) faults.push(`${screen}, on ${device.name} of ${width} by ${height}: ${found.join(", ")}`);
    }
  }
  return faults;
}

// A browser only gets a few minutes, so each tour has one of its own.
const faults = [];
for (const tour of tours) {
  await withChromium(async ({ open }) => {
    for (const found of await Promise.all(devices.map((device) => faultsOn(open, device, tour)))) faults.push(...found);
  });
}

for (const fault of faults) console.log(fault);
assert.equal(faults.length, 0, `${faults.length} layouts have something wrong`);
